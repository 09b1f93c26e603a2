// How long the rider waits at a doorstep.
//
// Its *entered wait* is the `wait_minutes` of its entries, added up. Its *full wait* also has the
// *early minutes*, in which the rider waits for an entry to open. The full wait is what's charged.
import ./doorsteps { Doorstep, Stay }
import ./jobs { Entry, doorstep_number }
import ./units { Count, overflows }

// A job with no timetable has no stays, and no early minutes.
pub fn full_wait(doorstep: Doorstep, stay: Stay?) -> Count {
  // The claims about each charge use this too, so they wouldn't notice a slip here.
  claim result == if stay is some(timed) { timed.wait_minutes } else { doorstep.wait_minutes }

  stay?.wait_minutes else doorstep.wait_minutes
}

// `arrival` is in minutes since midnight, and is none if the job has no timetable.
pub spec fn full_wait_from(arrival: Int?, doorstep: Doorstep) -> Int {
  if arrival is some(minute) and doorstep.early_until is some(early_until) {
    return max(early_until.since_midnight - minute, 0) + doorstep.wait_minutes
  }

  doorstep.wait_minutes
}

// The entered wait of the entries before `end` that are at the doorstep with this number.
pub spec fn entered_wait(number: Int, entries: [Entry], end: Int) -> Int {
  range_list(0, end)
    .sum(at => if 0 <= at < entries.size and doorstep_number(entries, at) == number {
      entries[at].wait_minutes
    } else {
      0
    })
}

pub spec fn entered_wait_overflows(entries: [Entry]) -> Bool {
  any at in 0..entries.size {
    overflows(entered_wait(doorstep_number(entries, at), entries, entries.size))
  }
}

// The soonest arrival that finds this entry open: its opening, less the entered wait before it.
pub spec fn arrival_for_opening(number: Int, entries: [Entry], at: Int) -> Int {
  opens = entries.get(at)?.not_before else return 0
  opens.since_midnight - entered_wait(number, entries, at)
}

// Takes a doorstep's entries before `end` in order, waiting at each until it opens and then for its
// own minutes. `arrival` and the result are in minutes since midnight.
pub spec fn end_of_full_wait(arrival: Int, number: Int, entries: [Entry], end: Int) -> Int {
  if end <= 0 or end > entries.size { return arrival }
  reached = end_of_full_wait(arrival, number, entries, end - 1)
  if doorstep_number(entries, end - 1) != number { return reached }
  opens = entries[end - 1].not_before else return reached + entries[end - 1].wait_minutes
  max(reached, opens.since_midnight) + entries[end - 1].wait_minutes
}

// This many minutes have room for all of a doorstep's waits. Once an entry opens, they still have
// room for its wait and those after it.
pub spec fn is_enough_waiting(minutes: Int, arrival: Int, number: Int, entries: [Entry]) -> Bool {
  entered = entered_wait(number, entries, entries.size)
  entered <= minutes and every at, entry in entries {
    if doorstep_number(entries, at) == number and entry.not_before is some(opens) {
      opens.since_midnight + entered - entered_wait(number, entries, at) <= arrival + minutes
    }
  }
}

// The waiting ends as if the rider had come just late enough to find each entry open.
pub proof fn early_minutes_can_come_first(arrival: Int, number: Int, entries: [Entry], end: Int) {
  require 0 <= end <= entries.size

  spec begun = end_of_full_wait(arrival, number, entries, end) - entered_wait(number, entries, end)
  claim begun >= arrival
  claim every at in 0..end {
    if doorstep_number(entries, at) == number {
      arrival_for_opening(number, entries, at) <= max(begun, 0)
    }
  }

  claim begun == arrival or any at in 0..end {
    doorstep_number(entries, at) == number and arrival_for_opening(number, entries, at) == begun
  }

  if end > 0 {
    early_minutes_can_come_first(arrival, number, entries, end - 1)
  }
}
