// The bikes and trailers, what each charges for a ride, and the choice among them.
import ./doorsteps { DoorstepRates, price_all_waiting }
import ./jobs { Load }
import ./routes { Leg, Route }
import ./timetables { Late, Stay, Timing, timetable }
import ./units {
  Euros, Kilograms, KmPerHour, Litres, Name, TooLarge, add, for_distance, overflows, times,
}

// A bike, or a bike together with a trailer.
pub data Vehicle {
  name: Name,
  max_kg: Kilograms,
  max_litres: Litres,
  call_out: Euros,  // charged once for the job
  per_km: Euros,
  per_ferry: Euros,
  km_per_hour: KmPerHour? = none,
}

pub data LegCharge { leg: Leg, distance: Euros, ferries: Euros }

// `total` is the vehicle's call-out fee and the charges for the legs.
pub data Ride { vehicle: Vehicle, legs: List<LegCharge>, total: Euros }

// One vehicle's way of doing the job. `cost` is the ride and the waiting, which are all of the work
// that depends on the vehicle.
pub data Offer { ride: Ride, stays: List<Stay>, cost: Euros }

pub data NothingCarries { peak: Load }

pub NothingCarries is Shown {
  fn text(self) -> Text { "no bike or trailer carries the peak load of {@peak}" }
}

// Of vehicles that cost the same, this chooses the one that's listed first.
pub fn cheapest_offer(
  fleet: [Vehicle],
  route: Route,
  timing: Timing?,
  rates: DoorstepRates,
) -> Offer {
  claim (fails NothingCarries) == not any vehicle in fleet { carries(vehicle, route.legs) }
  claim if fails TooLarge(_) {
    every vehicle in fleet {
      if carries(vehicle, route.legs) { overflows(ride_cents(vehicle, route.legs)) }
    }
  }

  claim if succeeds {
    fleet.has(result.ride.vehicle) and carries(result.ride.vehicle, route.legs)
  }

  claim if succeeds { is_priced_by_rates(result.ride, route.legs) }
  claim if succeeds {
    every other in fleet {
      if carries(other, route.legs) { result.ride.total.units <= ride_cents(other, route.legs) }
    }
  }

  claim if succeeds { is_first_at_its_price(result.ride, fleet, route.legs) }

  peak = route.peak_load()
  carriers = fleet.filter(vehicle => has_room(vehicle, peak))
  if carriers.is_empty() { fail NothingCarries { peak } }

  // If the fastest is late then so are the rest, and its timetable gives the reason.
  if timing is some(timed) {
    fastest = carriers.max_by(speed_of) else never
    _ = timetable(route, timed, speed_of(fastest))
  }

  var cheapest: Offer? = none
  for vehicle in fleet {
    if not has_room(vehicle, peak) { continue }

    // An offer that's too large to price costs more than any that isn't.
    offer = offer_of(vehicle, route, timing, rates) catch Late(_) | TooLarge(_) { continue }
    if cheapest is some(best) and best.cost <= offer.cost { continue }
    cheapest = offer
  }

  cheapest else fail TooLarge {}
}

fn has_room(vehicle: Vehicle, load: Load) -> Bool {
  load.kg <= vehicle.max_kg and load.litres <= vehicle.max_litres
}

fn offer_of(vehicle: Vehicle, route: Route, timing: Timing?, rates: DoorstepRates) -> Offer {
  stays = stays_of(vehicle, route, timing)
  ride = price_ride(vehicle, route.legs)
  cost = add(ride.total, price_all_waiting(route.doorsteps, stays, rates))
  Offer { ride, stays, cost }
}

// Returns no stays for a job that isn't timed, and fails if the vehicle is late.
fn stays_of(vehicle: Vehicle, route: Route, timing: Timing?) -> List<Stay> {
  timed = timing else return []
  timetable(route, timed, speed_of(vehicle))
}

fn speed_of(vehicle: Vehicle) -> KmPerHour {
  vehicle.km_per_hour else panic("a timed job is refused unless each vehicle has a speed")
}

fn price_ride(vehicle: Vehicle, legs: [Leg]) -> Ride {
  claim fails == overflows(ride_cents(vehicle, legs))
  claim if succeeds {
    result.vehicle == vehicle and is_priced_by_rates(result, legs)
  }

  charges = legs.map(leg => LegCharge {
    leg,
    distance: for_distance(vehicle.per_km, leg.way.km),
    ferries: times(vehicle.per_ferry, leg.way.ferries),
  })

  var total = vehicle.call_out
  for charge in charges { total = add(total, add(charge.distance, charge.ferries)) }
  Ride { vehicle, legs: charges, total }
}

pub spec fn Ride.route_legs(self) -> [Leg] { @legs.map(charge => charge.leg) }

pub spec fn carries(vehicle: Vehicle, legs: [Leg]) -> Bool {
  every leg in legs {
    leg.load.kg <= vehicle.max_kg and leg.load.litres <= vehicle.max_litres
  }
}

// Each vehicle that's listed before the ride's is too small, or costs more.
pub spec fn is_first_at_its_price(ride: Ride, fleet: [Vehicle], legs: [Leg]) -> Bool {
  any at, vehicle in fleet {
    vehicle == ride.vehicle and every earlier in fleet[..at] {
      if carries(earlier, legs) { ride.total.units < ride_cents(earlier, legs) }
    }
  }
}

pub spec fn is_priced_by_rates(ride: Ride, legs: [Leg]) -> Bool {
  ride.route_legs() == legs
    and (every charge in ride.legs {
      charge.distance.units == distance_cents(ride.vehicle, charge.leg)
        and charge.ferries.units == ferry_cents(ride.vehicle, charge.leg)
    })
    and ride.total.units == ride_cents(ride.vehicle, legs)
    and ride.total.units
      == ride.vehicle.call_out.units
        + ride.legs.sum(charge => charge.distance.units + charge.ferries.units)
}

pub spec fn ride_cents(vehicle: Vehicle, legs: [Leg]) -> Int {
  vehicle.call_out.units + legs.sum(leg => distance_cents(vehicle, leg) + ferry_cents(vehicle, leg))
}

spec fn distance_cents(vehicle: Vehicle, leg: Leg) -> Int {
  (vehicle.per_km.units * leg.way.km.units + 500) / 1000
}

spec fn ferry_cents(vehicle: Vehicle, leg: Leg) -> Int { vehicle.per_ferry.units * leg.way.ferries }
