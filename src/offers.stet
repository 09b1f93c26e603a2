// Works out each vehicle's offer for a route, and chooses among them.
import ./doorstep_charges { fee_and_stairs_cents, total_of, waiting_cents }
import ./doorsteps { Stay }
import ./fares { Terms, Totals, are_totals_of, fare_cents, totals_for }
import ./jobs { Load }
import ./routes { Route }
import ./timetables {
  Late, arrival_minute, faster_keeps_time, is_stay_at, job_minutes, keeps_time, minutes_taken,
  timetable,
}
import ./timings { Timing }
import ./units { KmPerHour, TooLarge, add, overflows }
import ./vehicles {
  Ride, Vehicle, carries, have_speeds, is_priced_by_rates, price_ride, ride_cents,
}
import ./waits { full_wait_from }

// One vehicle's way of doing the job.
pub data Offer { ride: Ride, stays: List<Stay>, totals: Totals }

pub data NothingCarries { peak: Load }

pub NothingCarries is Shown {
  fn text(self) -> Text { "no bike or trailer carries the peak load of {@peak}" }
}

// Chooses the vehicle with the lowest fare, and of those that tie, the one that's listed first.
pub fn cheapest_offer(fleet: [Vehicle], route: Route, timing: Timing?, terms: Terms) -> Offer {
  proved require timing is none
    or (have_speeds(fleet) and route.doorsteps.size == route.legs.size + 1)

  spec is_carried = any vehicle in fleet { carries(vehicle, route.legs) }
  claim (fails NothingCarries) == not is_carried
  claim (fails Late(_))
    == (is_carried and not any vehicle in fleet { can_do(vehicle, route, timing) })
  claim if fails TooLarge(_) { each_fare_overflows(fleet, route, timing, terms) }
  claim if succeeds { is_worked_out(result, route, timing, terms) }
  claim if succeeds {
    is_cheapest(result.ride.vehicle, fleet, route, timing, terms)
  }

  peak = route.peak_load()
  carriers = fleet.filter(vehicle => has_room(vehicle, peak))
  if carriers.is_empty() { fail NothingCarries { peak } }

  // If the fastest is late then so are the rest, and its timetable gives the reason.
  if timing is some(timed) {
    fastest = carriers.max_by(speed_of) else never
    prove every vehicle in carriers {
      if is_on_time(vehicle, route, timing) { is_on_time(fastest, route, timing) }
    } by {
      faster_keeps_time(route, timed, speed_of(vehicle), speed_of(fastest))
    }

    _ = timetable(route, timed, speed_of(fastest))
  }

  var cheapest: Offer? = none
  for at, vehicle in fleet {
    invariant if cheapest is some(best) {
      is_worked_out(best, route, timing, terms)
        and is_cheapest(best.ride.vehicle, fleet[..at], route, timing, terms)
    } else {
      each_fare_overflows(fleet[..at], route, timing, terms)
    }

    if not has_room(vehicle, peak) { continue }

    // An offer that's too large to price has a higher fare than any that isn't.
    offer = offer_of(vehicle, route, timing, terms) catch Late(_) | TooLarge(_) { continue }
    if cheapest is some(best) and best.totals.fare <= offer.totals.fare { continue }
    cheapest = offer
  }

  cheapest else fail TooLarge {}
}

fn has_room(vehicle: Vehicle, load: Load) -> Bool {
  load.kg <= vehicle.max_kg and load.litres <= vehicle.max_litres
}

fn offer_of(vehicle: Vehicle, route: Route, timing: Timing?, terms: Terms) -> Offer {
  claim (fails Late(_)) == not is_on_time(vehicle, route, timing)
  claim if fails TooLarge(_) { overflows(fare_cents_on(vehicle, route, timing, terms)) }
  claim if succeeds {
    result.ride.vehicle == vehicle and is_worked_out(result, route, timing, terms)
  }

  stays = stays_of(vehicle, route, timing)
  ride = price_ride(vehicle, route.legs)
  work = add(ride.total, total_of(route.doorsteps, stays, terms.doorstep))
  Offer { ride, stays, totals: totals_for(work, minutes_taken(stays), terms) }
}

// Returns no stays for a job that isn't timed, and fails if the vehicle is late.
fn stays_of(vehicle: Vehicle, route: Route, timing: Timing?) -> List<Stay> {
  timed = timing else return []
  timetable(route, timed, speed_of(vehicle))
}

fn speed_of(vehicle: Vehicle) -> KmPerHour {
  vehicle.km_per_hour else panic("a timed job is refused unless each vehicle has a speed")
}

// So a job with no start gets the cheapest ride that carries it, whatever the speeds and the
// minimum.
pub proof fn untimed_choice_goes_by_the_ride(a: Vehicle, b: Vehicle, route: Route, terms: Terms) {
  claim can_do(a, route, none) == carries(a, route.legs)
  claim (fare_cents_on(a, route, none, terms) < fare_cents_on(b, route, none, terms))
    == (ride_cents(a, route.legs) < ride_cents(b, route.legs))
}

pub spec fn is_on_time(vehicle: Vehicle, route: Route, timing: Timing?) -> Bool {
  timed = timing else return true
  vehicle.km_per_hour is some(speed) and keeps_time(route, timed, speed)
}

pub spec fn can_do(vehicle: Vehicle, route: Route, timing: Timing?) -> Bool {
  carries(vehicle, route.legs) and is_on_time(vehicle, route, timing)
}

// It can do the job. No other that can has a lower fare, and none that's listed before it ties.
pub spec fn is_cheapest(
  chosen: Vehicle,
  fleet: [Vehicle],
  route: Route,
  timing: Timing?,
  terms: Terms,
) -> Bool {
  fare = fare_cents_on(chosen, route, timing, terms)
  can_do(chosen, route, timing)
    and (every other in fleet {
      if can_do(other, route, timing) { fare <= fare_cents_on(other, route, timing, terms) }
    })
    and any at, vehicle in fleet {
      vehicle == chosen and every earlier in fleet[..at] {
        if can_do(earlier, route, timing) { fare < fare_cents_on(earlier, route, timing, terms) }
      }
    }
}

spec fn each_fare_overflows(fleet: [Vehicle], route: Route, timing: Timing?, terms: Terms) -> Bool {
  every vehicle in fleet {
    if can_do(vehicle, route, timing) { overflows(fare_cents_on(vehicle, route, timing, terms)) }
  }
}

spec fn is_worked_out(offer: Offer, route: Route, timing: Timing?, terms: Terms) -> Bool {
  work = work_cents(offer.ride.vehicle, route, timing, terms)
  is_priced_by_rates(offer.ride, route.legs)
    and are_stays_of(offer.stays, offer.ride.vehicle, route, timing)
    and are_totals_of(offer.totals, work, covered_minutes(offer.ride.vehicle, route, timing), terms)
}

spec fn are_stays_of(stays: [Stay], vehicle: Vehicle, route: Route, timing: Timing?) -> Bool {
  every at in 0..route.doorsteps.size { is_stay_of(stays.get(at), vehicle, route, timing, at) }
}

pub spec fn is_stay_of(
  found: Stay?,
  vehicle: Vehicle,
  route: Route,
  timing: Timing?,
  at: Int,
) -> Bool {
  timed = timing else return found is none
  found is some(stay)
    and vehicle.km_per_hour is some(speed)
    and is_stay_at(stay, route, timed, speed, at)
}

// The whole fare on this vehicle.
pub spec fn fare_cents_on(vehicle: Vehicle, route: Route, timing: Timing?, terms: Terms) -> Int {
  fare_cents(
    work_cents(vehicle, route, timing, terms),
    covered_minutes(vehicle, route, timing),
    terms,
  )
}

// The minutes that the hourly minimum covers.
pub spec fn covered_minutes(vehicle: Vehicle, route: Route, timing: Timing?) -> Int {
  if timing is some(timed) and vehicle.km_per_hour is some(speed) {
    return job_minutes(route, timed, speed)
  }

  0
}

// The ride and all that's charged at the doorsteps.
pub spec fn work_cents(vehicle: Vehicle, route: Route, timing: Timing?, terms: Terms) -> Int {
  ride_cents(vehicle, route.legs)
    + route.doorsteps.sum(doorstep => fee_and_stairs_cents(doorstep, terms.doorstep))
    + range_list(0, route.doorsteps.size).sum(at => {
      minutes = full_wait_from(arrival_on(vehicle, route, timing, at), route.doorsteps[at])
      waiting_cents(minutes, terms.doorstep)
    })
}

// When this vehicle reaches a doorstep, in minutes since midnight, if the job is timed.
spec fn arrival_on(vehicle: Vehicle, route: Route, timing: Timing?, at: Int) -> Int? {
  arrival_minute(route, try timing, try vehicle.km_per_hour, at)
}
