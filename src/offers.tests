import ./clock_times { ClockTime }
import ./distances { Way }
import ./doorstep_charges { DoorstepRates }
import ./doorsteps { Doorstep }
import ./fares { Surcharge }
import ./routes { Leg }
import ./timings { Minutes }
import ./units { Count, Euros, Kilograms, Kilometres, Litres, Name }

const bike = Vehicle {
  name: "bike",
  max_kg: 10,
  max_litres: 40,
  call_out: 4,
  per_km: 1,
  per_ferry: 1,
}

const bakfiets = Vehicle {
  name: "bakfiets",
  max_kg: 100,
  max_litres: 200,
  call_out: 6,
  per_km: 2,
  per_ferry: 1,
}

const trailer = Vehicle {
  name: "trailer",
  max_kg: 60,
  max_litres: 900,
  call_out: 11,
  per_km: 1.50,
  per_ferry: 4,
}

const all_three = [trailer, bakfiets, bike]

const euro_a_minute = DoorstepRates {
  stop_fee: 0,
  per_floor: 0,
  per_wait_minute: 1,
  free_wait_minutes: 0,
}

fn terms_with(doorstep: DoorstepRates) -> Terms {
  Terms { doorstep, surcharge: Surcharge {}, rider_percent: 70, minimum_per_hour: none }
}

fn leg_with(kg: Kilograms, litres: Litres, km: Kilometres = 1, ferries: Count = 0) -> Leg {
  Leg { leaves: 0, way: Way { from: "A", to: "B", km, ferries }, load: Load { kg, litres } }
}

fn ride_for(legs: [Leg], fleet: [Vehicle] = all_three) -> Ride {
  cheapest_offer(fleet, Route { doorsteps: [], legs }, none, terms_with(euro_a_minute)).ride
}

test "a load that's exactly at the limit fits, and a gram or a millilitre more doesn't" {
  expect ride_for([leg_with(10, 40)]).vehicle == bike
  expect ride_for([leg_with(10.001, 40)]).vehicle == bakfiets
  expect ride_for([leg_with(10, 40.001)]).vehicle == bakfiets
}

test "one vehicle has to carry both the heaviest leg and the bulkiest" {
  expect ride_for([leg_with(90, 10)]).vehicle == bakfiets
  expect ride_for([leg_with(5, 800)]).vehicle == trailer
  expect ride_for([leg_with(90, 10), leg_with(5, 800)]) fails NothingCarries {
    peak: Load { kg: 90, litres: 800 },
  }
}

test "which is cheapest depends on the distance and the ferries" {
  expect ride_for([leg_with(50, 50, km: 9)]).vehicle == bakfiets
  expect ride_for([leg_with(50, 50, km: 11)]).vehicle == trailer
  expect ride_for([leg_with(50, 50, km: 11, ferries: 1)]).vehicle == bakfiets
}

test "a tie goes to the vehicle that's listed first" {
  legs = [leg_with(50, 50, km: 10)]
  expect ride_for(legs, [trailer, bakfiets]).vehicle == trailer
  expect ride_for(legs, [bakfiets, trailer]).vehicle == bakfiets
}

test "a vehicle whose price doesn't fit in 64 bits loses to one whose price does" {
  priceless = Vehicle { ..bakfiets, per_km: Euros.units(Int.max_value()) }
  legs = [leg_with(1, 1, km: 2)]
  expect ride_for(legs, [priceless, bike]).vehicle == bike
  expect ride_for(legs, [bike, priceless]).vehicle == bike
  expect ride_for([leg_with(50, 1, km: 2)], [bike, priceless]) fails TooLarge {}
  expect ride_for([leg_with(500, 1, km: 2)], [bike, priceless]) fails NothingCarries { .. }
}

test "each leg is rounded by itself" {
  ride = ride_for([leg_with(1, 1, km: 1.005), leg_with(0, 0, km: 2.005, ferries: 2)])
  expect ride.legs.map(charge => "{charge.distance} {charge.ferries}") == ["1.01 0.00", "2.01 2.00"]
  expect ride.total == 9.02
}

test "an empty fleet carries nothing" { expect ride_for([], []) fails NothingCarries { .. } }

// The ride is 1 km, from 09:00, to a door that opens at 09:06.
fn choice_for_closed_door(fleet: [Vehicle], rates: DoorstepRates = euro_a_minute) -> Name {
  first = Doorstep { place: "A", floors: 0, wait_minutes: 0 }
  last = Doorstep { ..first, place: "B", early_until: ClockTime(9, 6) }
  minutes = Minutes { per_stop: 0, per_floor: 0, per_ferry: 0 }
  route = Route { doorsteps: [first, last], legs: [leg_with(1, 1)] }
  timing = Timing { start: ClockTime(9, 0), minutes }
  cheapest_offer(fleet, route, timing, terms_with(rates)).ride.vehicle.name
}

// The bike's ride costs 3.00 less, and it waits 3 minutes.
const fast_bike = Vehicle { ..bike, km_per_hour: 20 }
const slow_bakfiets = Vehicle { ..bakfiets, km_per_hour: 10 }

test "a tie that comes of waiting goes to the vehicle that's listed first" {
  expect choice_for_closed_door([fast_bike, slow_bakfiets]) == "bike"
  expect choice_for_closed_door([slow_bakfiets, fast_bike]) == "bakfiets"
}

test "a vehicle whose waiting is too large to price loses to one that doesn't wait" {
  rates = DoorstepRates { ..euro_a_minute, per_wait_minute: Euros.units(Int.max_value()) }
  expect choice_for_closed_door([fast_bike, slow_bakfiets], rates) == "bakfiets"

  // This isn't refused as late, since the bike is on time.
  crawling = Vehicle { ..bakfiets, km_per_hour: 0.001 }
  expect choice_for_closed_door([crawling, fast_bike], rates) fails TooLarge {}
}
