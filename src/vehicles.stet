// The bikes and trailers, what each charges for a ride, and the choice among them.
import ./jobs { Load }
import ./routes { Leg, Route }
import ./timetables { Stay, Timing, timetable }
import ./units {
  Euros, Kilograms, KmPerHour, Litres, Name, TooLarge, add, for_distance, overflows, times,
}

// A bike, or a bike together with a trailer.
pub data Vehicle {
  name: Name,
  max_kg: Kilograms,
  max_litres: Litres,
  call_out: Euros,  // charged once for the job
  per_km: Euros,
  per_ferry: Euros,
  km_per_hour: KmPerHour? = none,
}

pub data LegCharge { leg: Leg, distance: Euros, ferries: Euros }

// `total` is the vehicle's call-out fee and the charges for the legs.
pub data Ride { vehicle: Vehicle, legs: List<LegCharge>, total: Euros }

pub data NothingCarries { peak: Load }

pub NothingCarries is Shown {
  fn text(self) -> Text { "no bike or trailer carries the peak load of {@peak}" }
}

// Of vehicles that cost the same, this chooses the one that's listed first.
pub fn cheapest_ride(fleet: [Vehicle], route: Route) -> Ride {
  claim (fails NothingCarries) == not any vehicle in fleet { carries(vehicle, route.legs) }
  claim if fails TooLarge(_) {
    every vehicle in fleet {
      if carries(vehicle, route.legs) { overflows(ride_cents(vehicle, route.legs)) }
    }
  }

  claim if succeeds {
    fleet.has(result.vehicle) and carries(result.vehicle, route.legs)
  }

  claim if succeeds { is_priced_by_rates(result, route.legs) }
  claim if succeeds {
    every other in fleet {
      if carries(other, route.legs) { result.total.units <= ride_cents(other, route.legs) }
    }
  }

  claim if succeeds { is_first_at_its_price(result, fleet, route.legs) }

  peak = route.peak_load()
  var cheapest: Ride? = none, is_carried = false
  for vehicle in fleet {
    // Without this, the proof takes several times as long.
    invariant if cheapest is some(best) {
      fleet.has(best.vehicle) and carries(best.vehicle, route.legs)
    }

    if peak.kg > vehicle.max_kg or peak.litres > vehicle.max_litres { continue }
    is_carried = true

    // A ride that's too large to price costs more than any that isn't.
    ride = price_ride(vehicle, route.legs) catch TooLarge(_) { continue }
    if cheapest is some(best) and best.total <= ride.total { continue }
    cheapest = ride
  }

  if not is_carried { fail NothingCarries { peak } }
  cheapest else fail TooLarge {}
}

// Returns no stays for a job that isn't timed, and fails if the vehicle is late.
pub fn stays_of(vehicle: Vehicle, route: Route, timing: Timing?) -> List<Stay> {
  timed = timing else return []
  timetable(route, timed, vehicle.km_per_hour else panic("a timed job's vehicles have speeds"))
}

fn price_ride(vehicle: Vehicle, legs: [Leg]) -> Ride {
  claim fails == overflows(ride_cents(vehicle, legs))
  claim if succeeds {
    result.vehicle == vehicle and is_priced_by_rates(result, legs)
  }

  charges = legs.map(leg => LegCharge {
    leg,
    distance: for_distance(vehicle.per_km, leg.way.km),
    ferries: times(vehicle.per_ferry, leg.way.ferries),
  })

  var total = vehicle.call_out
  for charge in charges { total = add(total, add(charge.distance, charge.ferries)) }
  Ride { vehicle, legs: charges, total }
}

pub spec fn Ride.route_legs(self) -> [Leg] { @legs.map(charge => charge.leg) }

pub spec fn carries(vehicle: Vehicle, legs: [Leg]) -> Bool {
  every leg in legs {
    leg.load.kg <= vehicle.max_kg and leg.load.litres <= vehicle.max_litres
  }
}

// Each vehicle that's listed before the ride's is too small, or costs more.
pub spec fn is_first_at_its_price(ride: Ride, fleet: [Vehicle], legs: [Leg]) -> Bool {
  any at, vehicle in fleet {
    vehicle == ride.vehicle and every earlier in fleet[..at] {
      if carries(earlier, legs) { ride.total.units < ride_cents(earlier, legs) }
    }
  }
}

pub spec fn is_priced_by_rates(ride: Ride, legs: [Leg]) -> Bool {
  ride.route_legs() == legs
    and (every charge in ride.legs {
      charge.distance.units == distance_cents(ride.vehicle, charge.leg)
        and charge.ferries.units == ferry_cents(ride.vehicle, charge.leg)
    })
    and ride.total.units == ride_cents(ride.vehicle, legs)
    and ride.total.units
      == ride.vehicle.call_out.units
        + ride.legs.sum(charge => charge.distance.units + charge.ferries.units)
}

pub spec fn ride_cents(vehicle: Vehicle, legs: [Leg]) -> Int {
  vehicle.call_out.units + legs.sum(leg => distance_cents(vehicle, leg) + ferry_cents(vehicle, leg))
}

spec fn distance_cents(vehicle: Vehicle, leg: Leg) -> Int {
  (vehicle.per_km.units * leg.way.km.units + 500) / 1000
}

spec fn ferry_cents(vehicle: Vehicle, leg: Leg) -> Int { vehicle.per_ferry.units * leg.way.ferries }
