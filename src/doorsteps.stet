// Gathers the entries in a row at one place into a doorstep.
import ./clock_times { ClockTime, earlier_of, later_of }
import ./jobs { Entry, doorstep_number, moves }
import ./units { Count, Name, TooLarge }
import ./waits { arrival_for_opening, entered_wait, entered_wait_overflows }

// All the entries in a row at one place, however many parcels they're for.
pub data Doorstep {
  place: Name,
  floors: Count,
  wait_minutes: Count,  // the entered wait, without any minutes that the rider is early

  // The latest opening among the entries. This only decides whether an urgency's promise can be
  // kept, and the timetable goes by `early_until`.
  not_before: ClockTime? = none,

  // The earliest deadline among the entries. Another entry may open later than that.
  not_after: ClockTime? = none,

  // The soonest arrival at which the rider finds each entry open when its turn comes. It's 09:40
  // for a wait of 20 minutes and then an entry that opens at 10:00. A rider who arrives sooner
  // waits that much longer.
  early_until: ClockTime? = none,
}

// The rider's time at one doorstep, in a timed job.
pub data Stay {
  arrival: ClockTime,
  departure: ClockTime,
  wait_minutes: Count,  // the full wait: the entered wait, and the minutes that the rider is early
}

// Entries in a row at one place are one doorstep: the rider climbs once, to the highest of their
// floors, waits for each of them in turn, and keeps to the times of them all.
pub fn doorsteps_of(entries: [Entry]) -> List<Doorstep> {
  require entries.size > 0

  claim if fails { entered_wait_overflows(entries) }
  claim if succeeds { are_doorsteps_of(result, entries) }

  var doorsteps = List<Doorstep>()
  for at, entry in entries {
    invariant doorsteps.size == if at == 0 { 0 } else { doorstep_number(entries, at - 1) + 1 }
    invariant every i in 0..at { 0 <= doorstep_number(entries, i) < doorsteps.size }
    invariant every number, doorstep in doorsteps { gathers_entries(doorstep, number, entries, at) }
    invariant every number, doorstep in doorsteps {
      has_tightest_times(doorstep, number, entries, at)
    }

    invariant every number, doorstep in doorsteps { has_early_until(doorstep, number, entries, at) }

    if at == 0 or entry.place != entries[at - 1].place {
      doorsteps.push(Doorstep { place: entry.place, floors: 0, wait_minutes: 0 })
    }

    edit doorstep = doorsteps[doorsteps.size - 1]
    doorstep.floors = max(doorstep.floors, entry.floors)
    doorstep.not_before = later_of(doorstep.not_before, entry.not_before)
    doorstep.not_after = earlier_of(doorstep.not_after, entry.not_after)
    doorstep.early_until = later_of(doorstep.early_until, early_until(entry, doorstep.wait_minutes))

    // The wait so far is part of the whole doorstep's, so it only overflows if that does.
    prove doorstep.wait_minutes + entry.wait_minutes
      == entered_wait(doorstep_number(entries, at), entries, at + 1)
    prove entered_wait(doorstep_number(entries, at), entries, at + 1)
      <= entered_wait(doorstep_number(entries, at), entries, entries.size)
    doorstep.wait_minutes = doorstep.wait_minutes.checked_add(entry.wait_minutes)
      else fail TooLarge {}
  }

  doorsteps
}

// The soonest arrival that finds this entry open, once the rider has sat out the waits before it.
// Returns none if no rider can be early for it. That includes waits so long that they outlast its
// opening even from 00:00, where `minus` has no time to give.
fn early_until(entry: Entry, earlier_waits: Count) -> ClockTime? {
  opens = try entry.not_before
  opens.minus(earlier_waits)
}

// There's a doorstep for each run of entries at one place, in order.
pub spec fn are_doorsteps_of(doorsteps: [Doorstep], entries: [Entry]) -> Bool {
  doorsteps.size == moves(entries).size + 1 and every number, doorstep in doorsteps {
    gathers_entries(doorstep, number, entries, entries.size)
      and has_tightest_times(doorstep, number, entries, entries.size)
      and has_early_until(doorstep, number, entries, entries.size)
  }
}

// The doorstep has the place, the highest floor and the entered wait of its entries, among
// those before `end`.
spec fn gathers_entries(doorstep: Doorstep, number: Int, entries: [Entry], end: Int) -> Bool {
  0 <= end <= entries.size
    and (every at in 0..end {
      if doorstep_number(entries, at) == number {
        entries[at].place == doorstep.place and entries[at].floors <= doorstep.floors
      }
    })
    and (any at in 0..end {
      doorstep_number(entries, at) == number and entries[at].floors == doorstep.floors
    })
    and doorstep.wait_minutes == entered_wait(number, entries, end)
}

// The doorstep has the latest `not_before` and the earliest `not_after` of those entries.
spec fn has_tightest_times(doorstep: Doorstep, number: Int, entries: [Entry], end: Int) -> Bool {
  0 <= end <= entries.size
    and (every at in 0..end {
      if doorstep_number(entries, at) == number { is_as_tight_as(doorstep, entries[at]) }
    })
    and (doorstep.not_before is none or any at in 0..end {
      doorstep_number(entries, at) == number and entries[at].not_before == doorstep.not_before
    })
    and (doorstep.not_after is none or any at in 0..end {
      doorstep_number(entries, at) == number and entries[at].not_after == doorstep.not_after
    })
}

spec fn is_as_tight_as(doorstep: Doorstep, entry: Entry) -> Bool {
  (if entry.not_before is some(time) {
    doorstep.not_before is some(opens) and opens >= time
  } else {
    true
  })
    and (if entry.not_after is some(time) {
      doorstep.not_after is some(due) and due <= time
    } else {
      true
    })
}

// The doorstep has the soonest arrival that finds each of those entries open when its turn comes.
spec fn has_early_until(doorstep: Doorstep, number: Int, entries: [Entry], end: Int) -> Bool {
  soonest = doorstep.early_until?.since_midnight else 0
  0 <= end <= entries.size
    and (every at in 0..end {
      if doorstep_number(entries, at) == number {
        arrival_for_opening(number, entries, at) <= soonest
      }
    })
    and (soonest == 0 or any at in 0..end {
      doorstep_number(entries, at) == number and arrival_for_opening(number, entries, at) == soonest
    })
}

pub proof fn entry_has_doorstep(doorsteps: [Doorstep], entries: [Entry], at: Int) {
  require are_doorsteps_of(doorsteps, entries), 0 <= at < entries.size

  claim doorsteps.get(doorstep_number(entries, at)) is some(doorstep)
    and is_as_tight_as(doorstep, entries[at])
}
