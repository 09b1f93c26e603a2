import ./clock_times { ClockTime }
import ./distances { Way }
import ./doorstep_charges { DoorstepRates }
import ./fares { Surcharge }
import ./jobs { Entry, Load }
import ./rates { UnknownUrgency }
import ./timings { Minutes }
import ./units { KmPerHour, Name }

const bike = Vehicle {
  name: "bike",
  max_kg: 10,
  max_litres: 40,
  call_out: 4,
  per_km: 1,
  per_ferry: 1,
}

fn usual_rates() -> Rates {
  var rates = Rates {
    vehicles: [bike],
    doorstep: DoorstepRates {
      stop_fee: 2.50,
      per_floor: 1,
      per_wait_minute: 0.50,
      free_wait_minutes: 5,
    },
    rider_percent: 70,
  }

  rates.urgencies["rush"] = Surcharge { percent: 50, euros: 3 }
  rates
}

// The ride is 4 + 5 + 1, and the doorsteps are 2.50 and 2.50 + 3 + 2, which makes 20.
fn job_with(names: List<Name>) -> Job {
  Job {
    stops: [
      Entry { place: "A", pick_up: names },
      Entry { place: "B", drop_off: names, floors: 3, wait_minutes: 9 },
    ],
    parcels: Map.of(names, name => (name, Load { kg: 2, litres: 5 })),
  }
}

fn quoted(job: Job) -> Quote {
  quote(job, DistanceTable([Way { from: "A", to: "B", km: 5, ferries: 1 }]), usual_rates())
}

test "the fare is the ride and the doorsteps, and the rider gets a share" {
  priced = quoted(job_with(["cake"]))
  expect priced.fare.urgency == 0 and priced.price == 20 and priced.rider_pay == 14
}

test "three parcels at one doorstep cost the same as one" {
  expect quoted(job_with(["cake", "pie", "tart"])).price == 20
}

test "urgency adds a percentage and then an amount, and the rider shares in it" {
  priced = quoted(Job { ..job_with(["cake"]), urgency: "rush" })
  expect priced.fare.urgency == 13 and priced.price == 33 and priced.rider_pay == 23.10
}

test "a misspelled urgency is refused" {
  expect quoted(Job { ..job_with(["cake"]), urgency: "rash" }) fails UnknownUrgency { name: "rash" }
}

fn discounted(discount: Discount) -> Quote { quoted(Job { ..job_with(["cake"]), discount }) }

test "a discount takes its percentage and then its amount, all from the cooperative" {
  priced = discounted(Discount { percent: 10, euros: 3 })
  expect priced.discount == 5 and priced.price == 15
  expect priced.rider_pay == 14 and priced.cooperative == 1
}

test "the rider is paid in full for a free job" {
  priced = discounted(each(Discount { percent: 100 }, Discount { percent: 50, euros: 500 }))
  expect priced.discount == 20 and priced.price == 0
  expect priced.rider_pay == 14 and priced.cooperative == -14
}

test "the largest fare that fits is quoted, and a cent more is refused" {
  job = Job { ..job_with(["cake"]), urgency: "rush" }
  distance_table = DistanceTable([Way { from: "A", to: "B", km: 5, ferries: 1 }])
  var rates = usual_rates()
  rates.urgencies["rush"] = Surcharge { euros: Euros.units(Int.max_value() - 2000) }
  expect quote(job, distance_table, rates).price.units == Int.max_value()

  rates.urgencies["rush"] = Surcharge { euros: Euros.units(Int.max_value() - 1999) }
  expect quote(job, distance_table, rates) fails TooLarge {}
}

test "waits that are too long to add up are refused" {
  long = Entry { place: "A", wait_minutes: Int.max_value() }
  expect quoted(Job { stops: [long, long], parcels: Map() }) fails TooLarge {}
}

test "a volume that's too large to add up is refused" {
  var job = job_with(["cake", "pie"])
  job.parcels["pie"] = Load { kg: 1, litres: 9_223_372_036_854_775 }
  expect quoted(job) fails TooLarge {}
}

// Each bike waits for 9 minutes and rides 5 km, and 6.00 of its fare is the cooperative's.
fn quoted_at(minimum: Euros, speeds: [KmPerHour]) -> Quote {
  rates = Rates {
    ..usual_rates(),
    vehicles: speeds.map(speed => Vehicle { ..bike, name: "{speed}", km_per_hour: speed }),
    minutes: Minutes { per_stop: 0, per_floor: 0, per_ferry: 21 },
    rider_minimum_per_hour: minimum,
  }

  job = Job { ..job_with(["cake"]), start: ClockTime(9, 0) }
  quote(job, DistanceTable([Way { from: "A", to: "B", km: 5, ferries: 1 }]), rates)
}

test "a vehicle whose top-up is too large loses, and the job is refused only if each one's is" {
  // At 10 km/h the job takes exactly an hour.
  most: Euros = Euros.units(Int.max_value() - 600)
  priced = quoted_at(most, [5, 10])
  expect priced.price.units == Int.max_value() and priced.rider_pay == most
  expect priced.fare.top_up == most - 14

  expect quoted_at(most + 0.01, [5, 10]) fails TooLarge {}
}
