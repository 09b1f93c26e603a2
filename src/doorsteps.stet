// Gathers the entries in a row at one place into a doorstep.
import ./clock_times { ClockTime, earlier_of, later_of }
import ./jobs { Entry, doorstep_number, moves }
import ./units { Count, Name, TooLarge, overflows }

// All the entries in a row at one place, however many parcels they're for.
pub data Doorstep {
  place: Name,
  floors: Count,
  wait_minutes: Count,  // as entered, without any minutes that the rider is early
  not_before: ClockTime? = none,
  not_after: ClockTime? = none,  // may be the earlier of the two, if they're from different entries

  // A rider who arrives sooner waits that much longer in all, for entries that aren't open yet.
  early_until: ClockTime? = none,
}

// Entries in a row at one place are one doorstep: the rider climbs once, to the highest of their
// floors, waits for each of them in turn, and keeps to the times of them all.
pub fn doorsteps_of(entries: [Entry]) -> List<Doorstep> {
  require entries.size > 0

  claim if fails { wait_overflows(entries) }
  claim if succeeds { are_doorsteps_of(result, entries) }

  var doorsteps = List<Doorstep>()
  for at, entry in entries {
    invariant doorsteps.size == if at == 0 { 0 } else { doorstep_number(entries, at - 1) + 1 }
    invariant every i in 0..at { 0 <= doorstep_number(entries, i) < doorsteps.size }
    invariant every number, doorstep in doorsteps { gathers_entries(doorstep, number, entries, at) }
    invariant every number, doorstep in doorsteps {
      has_tightest_times(doorstep, number, entries, at)
    }

    invariant every number, doorstep in doorsteps { has_early_until(doorstep, number, entries, at) }

    if at == 0 or entry.place != entries[at - 1].place {
      doorsteps.push(Doorstep { place: entry.place, floors: 0, wait_minutes: 0 })
    }

    edit doorstep = doorsteps[doorsteps.size - 1]
    doorstep.floors = max(doorstep.floors, entry.floors)
    doorstep.not_before = later_of(doorstep.not_before, entry.not_before)
    doorstep.not_after = earlier_of(doorstep.not_after, entry.not_after)

    // The rider only comes to this entry after the waits of those before it.
    if entry.not_before is some(opens) {
      doorstep.early_until = later_of(doorstep.early_until, opens.minus(doorstep.wait_minutes))
    }

    // The wait so far is part of the whole doorstep's, so it only overflows if that does.
    prove doorstep.wait_minutes + entry.wait_minutes
      == minutes_waited(doorstep_number(entries, at), entries, at + 1)
    prove minutes_waited(doorstep_number(entries, at), entries, at + 1)
      <= minutes_waited(doorstep_number(entries, at), entries, entries.size)
    doorstep.wait_minutes = doorstep.wait_minutes.checked_add(entry.wait_minutes)
      else fail TooLarge {}
  }

  doorsteps
}

// There's a doorstep for each run of entries at one place, in order.
pub spec fn are_doorsteps_of(doorsteps: [Doorstep], entries: [Entry]) -> Bool {
  doorsteps.size == moves(entries).size + 1 and every number, doorstep in doorsteps {
    gathers_entries(doorstep, number, entries, entries.size)
      and has_tightest_times(doorstep, number, entries, entries.size)
      and has_early_until(doorstep, number, entries, entries.size)
  }
}

// The doorstep has the place, the highest floor and the total wait of its entries, among
// those before `end`.
spec fn gathers_entries(doorstep: Doorstep, number: Int, entries: [Entry], end: Int) -> Bool {
  0 <= end <= entries.size
    and (every at in 0..end {
      if doorstep_number(entries, at) == number {
        entries[at].place == doorstep.place and entries[at].floors <= doorstep.floors
      }
    })
    and (any at in 0..end {
      doorstep_number(entries, at) == number and entries[at].floors == doorstep.floors
    })
    and doorstep.wait_minutes == minutes_waited(number, entries, end)
}

// The doorstep has the latest `not_before` and the earliest `not_after` of those entries.
spec fn has_tightest_times(doorstep: Doorstep, number: Int, entries: [Entry], end: Int) -> Bool {
  0 <= end <= entries.size
    and (every at in 0..end {
      if doorstep_number(entries, at) == number { is_as_tight_as(doorstep, entries[at]) }
    })
    and (doorstep.not_before is none or any at in 0..end {
      doorstep_number(entries, at) == number and entries[at].not_before == doorstep.not_before
    })
    and (doorstep.not_after is none or any at in 0..end {
      doorstep_number(entries, at) == number and entries[at].not_after == doorstep.not_after
    })
}

spec fn is_as_tight_as(doorstep: Doorstep, entry: Entry) -> Bool {
  (if entry.not_before is some(time) {
    doorstep.not_before is some(opens) and opens >= time
  } else {
    true
  })
    and (if entry.not_after is some(time) {
      doorstep.not_after is some(due) and due <= time
    } else {
      true
    })
}

// The doorstep has the soonest arrival that finds each of those entries open when its turn comes.
spec fn has_early_until(doorstep: Doorstep, number: Int, entries: [Entry], end: Int) -> Bool {
  soonest = doorstep.early_until?.since_midnight else 0
  0 <= end <= entries.size
    and (every at in 0..end {
      if doorstep_number(entries, at) == number {
        arrival_for_opening(number, entries, at) <= soonest
      }
    })
    and (soonest == 0 or any at in 0..end {
      doorstep_number(entries, at) == number and arrival_for_opening(number, entries, at) == soonest
    })
}

pub proof fn entry_has_doorstep(doorsteps: [Doorstep], entries: [Entry], at: Int) {
  require are_doorsteps_of(doorsteps, entries), 0 <= at < entries.size

  claim doorsteps.get(doorstep_number(entries, at)) is some(doorstep)
    and is_as_tight_as(doorstep, entries[at])
}

// When the entry opens, less the waits that come before it at its doorstep.
spec fn arrival_for_opening(number: Int, entries: [Entry], at: Int) -> Int {
  opens = entries.get(at)?.not_before else return 0
  opens.since_midnight - minutes_waited(number, entries, at)
}

pub spec fn wait_overflows(entries: [Entry]) -> Bool {
  any at in 0..entries.size {
    overflows(minutes_waited(doorstep_number(entries, at), entries, entries.size))
  }
}

spec fn minutes_waited(number: Int, entries: [Entry], end: Int) -> Int {
  range_list(0, end)
    .sum(at => if 0 <= at < entries.size and doorstep_number(entries, at) == number {
      entries[at].wait_minutes
    } else {
      0
    })
}

// Takes a doorstep's entries before `end` in order, waiting at each until it opens and then for its
// own minutes. `arrival` and the result are in minutes since midnight.
pub spec fn end_of_waiting(arrival: Int, number: Int, entries: [Entry], end: Int) -> Int {
  if end <= 0 or end > entries.size { return arrival }
  reached = end_of_waiting(arrival, number, entries, end - 1)
  if doorstep_number(entries, end - 1) != number { return reached }
  opens = entries[end - 1].not_before else return reached + entries[end - 1].wait_minutes
  max(reached, opens.since_midnight) + entries[end - 1].wait_minutes
}

// This many minutes have room for all of a doorstep's waits. Once an entry opens, they still have
// room for its wait and those after it.
pub spec fn is_enough_waiting(minutes: Int, arrival: Int, number: Int, entries: [Entry]) -> Bool {
  entered = minutes_waited(number, entries, entries.size)
  entered <= minutes and every at, entry in entries {
    if doorstep_number(entries, at) == number and entry.not_before is some(opens) {
      opens.since_midnight + entered - minutes_waited(number, entries, at) <= arrival + minutes
    }
  }
}

// The waiting ends as if the rider had come just late enough to find each entry open.
pub proof fn early_minutes_can_come_first(arrival: Int, number: Int, entries: [Entry], end: Int) {
  require 0 <= end <= entries.size

  spec begun = end_of_waiting(arrival, number, entries, end) - minutes_waited(number, entries, end)
  claim begun >= arrival
  claim every at in 0..end {
    if doorstep_number(entries, at) == number {
      arrival_for_opening(number, entries, at) <= max(begun, 0)
    }
  }

  claim begun == arrival or any at in 0..end {
    doorstep_number(entries, at) == number and arrival_for_opening(number, entries, at) == begun
  }

  if end > 0 {
    early_minutes_can_come_first(arrival, number, entries, end - 1)
  }
}
