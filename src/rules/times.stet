// What `quote` claims about the rider's times.
import ../doorsteps { Stay, are_doorsteps_of, entry_has_doorstep }
import ../fares { Fare }
import ../jobs { Entry, Job, doorstep_number }
import ../offers { is_on_time, is_stay_of }
import ../rates { Rates, surcharge_of }
import ../timings { Timing, timing_from }
import ../waits { early_minutes_can_come_first, end_of_full_wait, is_enough_waiting }
import ./choice { route_of }

pub spec fn timing_for(job: Job, rates: Rates) -> Timing? {
  timing_from(job.start, surcharge_of(rates, job.urgency).within_minutes, rates.minutes)
}

pub spec fn follows_timetable(fare: Fare, timing: Timing?) -> Bool {
  is_on_time(fare.ride.vehicle, route_of(fare), timing) and every at, charge in fare.doorsteps {
    is_stay_of(charge.stay, fare.ride.vehicle, route_of(fare), timing, at)
  }
}

pub spec fn takes_entries_in_order(fare: Fare, job: Job) -> Bool {
  every number, charge in fare.doorsteps {
    if charge.stay is some(stay) {
      arrival = stay.arrival.since_midnight
      arrival + stay.wait_minutes == end_of_full_wait(arrival, number, job.stops, job.stops.size)
    }
  }
}

pub spec fn has_least_waiting(fare: Fare, job: Job) -> Bool {
  every number, charge in fare.doorsteps {
    if charge.stay is some(stay) {
      arrival = stay.arrival.since_midnight
      is_enough_waiting(stay.wait_minutes, arrival, number, job.stops)
        and not is_enough_waiting(stay.wait_minutes - 1, arrival, number, job.stops)
    }
  }
}

pub proof fn timetable_waits_for_each_entry(fare: Fare, job: Job, timing: Timing?) {
  require follows_timetable(fare, timing), are_doorsteps_of(route_of(fare).doorsteps, job.stops)

  claim takes_entries_in_order(fare, job)
  claim has_least_waiting(fare, job)

  prove every number, charge in fare.doorsteps {
    if charge.stay is some(stay) {
      arrival = stay.arrival.since_midnight
      arrival + stay.wait_minutes == end_of_full_wait(arrival, number, job.stops, job.stops.size)
    }
  } by {
    early_minutes_can_come_first(
      charge.stay?.arrival.since_midnight else 0,
      number,
      job.stops,
      job.stops.size,
    )
  }
}

// This goes by the entries and the quote's own times, and not by how a timetable is worked out.
pub spec fn keeps_each_slot(fare: Fare, job: Job) -> Bool {
  every at, entry in job.stops {
    fare.doorsteps.get(doorstep_number(job.stops, at)) is some(charge)
      and keeps_slot(charge.stay, entry)
  }
}

spec fn keeps_slot(found: Stay?, entry: Entry) -> Bool {
  stay = found else return entry.not_before is none and entry.not_after is none
  not (entry.not_after is some(due) and stay.arrival > due)
    and not (entry.not_before is some(opens) and stay.departure < opens)
}

pub proof fn timetable_keeps_each_slot(fare: Fare, job: Job, timing: Timing?) {
  require follows_timetable(fare, timing), are_doorsteps_of(route_of(fare).doorsteps, job.stops)
  require timing is not none
    or every entry in job.stops { entry.not_before is none and entry.not_after is none }

  claim keeps_each_slot(fare, job)

  prove every at, entry in job.stops {
    fare.doorsteps.get(doorstep_number(job.stops, at)) is some(charge)
      and keeps_slot(charge.stay, entry)
  } by {
    entry_has_doorstep(route_of(fare).doorsteps, job.stops, at)
  }
}

// The rider reaches the last doorstep within the urgency's minutes, if it has any.
pub spec fn keeps_promise(fare: Fare, job: Job, rates: Rates) -> Bool {
  allowed = surcharge_of(rates, job.urgency).within_minutes else return true
  job.start is some(start)
    and fare.doorsteps.last() is some(charge)
    and charge.stay is some(stay)
    and stay.arrival.since_midnight - start.since_midnight <= allowed
}
