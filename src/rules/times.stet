// What `quote` claims about the rider's times.
import ../doorstep_charges { DoorstepCharge }
import ../doorsteps { Stay, are_doorsteps_of, entry_has_doorstep }
import ../fares { Fare }
import ../jobs { Entry, Job, doorstep_number }
import ../offers { is_on_time, is_stay_of }
import ../timings { Timing }
import ../waits { early_minutes_can_come_first, end_of_full_wait, is_enough_waiting }
import ./choice { route_of }

pub spec fn follows_timetable(fare: Fare, timing: Timing?) -> Bool {
  is_on_time(fare.ride.vehicle, route_of(fare), timing) and every at, charge in fare.doorsteps {
    is_stay_of(charge.stay, fare.ride.vehicle, route_of(fare), timing, at)
  }
}

pub spec fn takes_entries_in_order(charges: [DoorstepCharge], entries: [Entry]) -> Bool {
  every number, charge in charges {
    if charge.stay is some(stay) {
      arrival = stay.arrival.since_midnight
      arrival + stay.wait_minutes == end_of_full_wait(arrival, number, entries, entries.size)
    }
  }
}

pub spec fn has_least_waiting(charges: [DoorstepCharge], entries: [Entry]) -> Bool {
  every number, charge in charges {
    if charge.stay is some(stay) {
      is_enough_waiting(stay.wait_minutes, stay.arrival.since_midnight, number, entries)
        and not is_enough_waiting(
          stay.wait_minutes - 1,
          stay.arrival.since_midnight,
          number,
          entries,
        )
    }
  }
}

pub proof fn timetable_waits_for_each_entry(fare: Fare, entries: [Entry], timing: Timing?) {
  require follows_timetable(fare, timing), are_doorsteps_of(route_of(fare).doorsteps, entries)

  claim takes_entries_in_order(fare.doorsteps, entries)
  claim has_least_waiting(fare.doorsteps, entries)

  prove every number, charge in fare.doorsteps {
    if charge.stay is some(stay) {
      arrival = stay.arrival.since_midnight
      arrival + stay.wait_minutes == end_of_full_wait(arrival, number, entries, entries.size)
    }
  } by {
    early_minutes_can_come_first(
      charge.stay?.arrival.since_midnight else 0,
      number,
      entries,
      entries.size,
    )
  }
}

// This goes by the entries and the quote's own times, and not by how a timetable is worked out.
pub spec fn keeps_each_slot(charges: [DoorstepCharge], entries: [Entry]) -> Bool {
  every at, entry in entries {
    charges.get(doorstep_number(entries, at)) is some(charge) and keeps_slot(charge.stay, entry)
  }
}

spec fn keeps_slot(found: Stay?, entry: Entry) -> Bool {
  stay = found else return entry.not_before is none and entry.not_after is none
  not (entry.not_after is some(due) and stay.arrival > due)
    and not (entry.not_before is some(opens) and stay.departure < opens)
}

pub proof fn timetable_keeps_each_slot(fare: Fare, entries: [Entry], timing: Timing?) {
  require follows_timetable(fare, timing), are_doorsteps_of(route_of(fare).doorsteps, entries)
  require timing is not none
    or every entry in entries { entry.not_before is none and entry.not_after is none }

  claim keeps_each_slot(fare.doorsteps, entries)

  prove every at, entry in entries {
    fare.doorsteps.get(doorstep_number(entries, at)) is some(charge)
      and keeps_slot(charge.stay, entry)
  } by {
    entry_has_doorstep(route_of(fare).doorsteps, entries, at)
  }
}

pub spec fn arrives_within(charges: [DoorstepCharge], job: Job, allowed: Int) -> Bool {
  job.start is some(start)
    and charges.last() is some(charge)
    and charge.stay is some(stay)
    and stay.arrival.since_midnight - start.since_midnight <= allowed
}
