// The bikes and trailers, and what each charges for a ride.
import ./routes { Leg }
import ./units { Euros, Kilograms, KmPerHour, Litres, Name, add, for_distance, overflows, times }

// A bike, or a bike together with a trailer.
pub data Vehicle {
  name: Name,
  max_kg: Kilograms,
  max_litres: Litres,
  call_out: Euros,  // charged once for the job
  per_km: Euros,
  per_ferry: Euros,
  km_per_hour: KmPerHour? = none,
}

pub data LegCharge { leg: Leg, distance: Euros, ferries: Euros }

// `total` is the vehicle's call-out fee and the charges for the legs.
pub data Ride { vehicle: Vehicle, legs: List<LegCharge>, total: Euros }

pub fn price_ride(vehicle: Vehicle, legs: [Leg]) -> Ride {
  claim fails == overflows(ride_cents(vehicle, legs))
  claim if succeeds {
    result.vehicle == vehicle and is_priced_by_rates(result, legs)
  }

  charges = legs.map(leg => LegCharge {
    leg,
    distance: for_distance(vehicle.per_km, leg.way.km),
    ferries: times(vehicle.per_ferry, leg.way.ferries),
  })

  var total = vehicle.call_out
  for charge in charges { total = add(total, add(charge.distance, charge.ferries)) }
  Ride { vehicle, legs: charges, total }
}

pub spec fn Ride.route_legs(self) -> [Leg] { @legs.map(charge => charge.leg) }

pub spec fn carries(vehicle: Vehicle, legs: [Leg]) -> Bool {
  every leg in legs {
    leg.load.kg <= vehicle.max_kg and leg.load.litres <= vehicle.max_litres
  }
}

pub spec fn have_speeds(fleet: [Vehicle]) -> Bool {
  every vehicle in fleet { vehicle.km_per_hour is not none }
}

pub spec fn is_priced_by_rates(ride: Ride, legs: [Leg]) -> Bool {
  ride.route_legs() == legs
    and (every charge in ride.legs {
      charge.distance.units == distance_cents(ride.vehicle, charge.leg)
        and charge.ferries.units == ferry_cents(ride.vehicle, charge.leg)
    })
    and ride.total.units == ride_cents(ride.vehicle, legs)
    and ride.total.units
      == ride.vehicle.call_out.units
        + ride.legs.sum(charge => charge.distance.units + charge.ferries.units)
}

pub spec fn ride_cents(vehicle: Vehicle, legs: [Leg]) -> Int {
  vehicle.call_out.units + legs.sum(leg => distance_cents(vehicle, leg) + ferry_cents(vehicle, leg))
}

spec fn distance_cents(vehicle: Vehicle, leg: Leg) -> Int {
  (vehicle.per_km.units * leg.way.km.units + 500) / 1000
}

spec fn ferry_cents(vehicle: Vehicle, leg: Leg) -> Int { vehicle.per_ferry.units * leg.way.ferries }
