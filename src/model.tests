// Compares whole quotes with a slow model, which works in whole cents and calls none of the
// library's functions. It prices the job with every vehicle, and weighs each leg from scratch.
import random
import ./distances { DistanceTable, Way }
import ./doorsteps { DoorstepRates }
import ./jobs { Discount, Job, Load, Stop }
import ./quotes { Rates, Surcharge, quote }
import ./reports
import ./units { Euros, Kilograms, Kilometres, Litres, Name, Percent, SignedEuros }
import ./vehicles { NothingCarries, Vehicle }

// With so few places, jobs often stay at one or come back to it.
const places: List<Name> = ["A", "B", "C"]

fn cents_below(limit: Size, edit rng: random.Rng) -> Euros { Euros.units(rng.below(limit)) }

fn draw_job(edit rng: random.Rng) -> Job {
  var job = Job { stops: [], parcels: Map() }
  for _ in 0..2 + rng.below(6) {
    job.stops.push(Stop {
      place: places[rng.below(3)],
      floors: rng.below(4),
      wait_minutes: rng.below(9),
    })
  }

  for number in 0..rng.below(7) {
    name = "parcel {number}"
    job.parcels[name] = Load { kg: Kilograms(rng.below(6)), litres: Litres(rng.below(6)) }
    off_at = 1 + rng.below(job.stops.size - 1)
    job.stops[rng.below(off_at)].pick_up.push(name)
    job.stops[off_at].drop_off.push(name)
  }

  if rng.below(2) == 0 { job.urgency = "rush" }
  if rng.below(2) == 0 {
    job.discount = Discount {
      percent: Percent.units(rng.below(10_001)),
      euros: cents_below(2000, edit rng),
    }
  }

  job
}

fn draw_ways(edit rng: random.Rng) -> List<Way> {
  var ways = List<Way>()
  for from in places {
    for to in places {
      if from < to or (from > to and rng.below(2) == 0) {
        ways.push(Way { from, to, km: Kilometres.units(rng.below(9000)), ferries: rng.below(3) })
      }
    }
  }

  ways
}

fn draw_rates(edit rng: random.Rng) -> Rates {
  var rates = Rates {
    vehicles: List.filled_by(4, number => Vehicle {
      name: "bike {number}",
      max_kg: Kilograms(rng.below(16)),
      max_litres: Litres(rng.below(16)),
      call_out: cents_below(900, edit rng),
      per_km: cents_below(200, edit rng),
      per_ferry: cents_below(400, edit rng),
    }),
    doorstep: DoorstepRates {
      stop_fee: cents_below(300, edit rng),
      per_floor: cents_below(100, edit rng),
      per_wait_minute: cents_below(100, edit rng),
      free_wait_minutes: rng.below(8),
    },
    rider_percent: Percent.units(rng.below(10_001)),
  }

  rates.urgencies["rush"] = Surcharge {
    percent: Percent.units(rng.below(20_000)),
    euros: cents_below(500, edit rng),
  }

  rates
}

fn rounded(numerator: Int, denominator: Int) -> Int {
  (2 * numerator + denominator) / (2 * denominator)
}

fn is_overloaded(vehicle: Vehicle, job: Job, stops_done: [Stop]) -> Bool {
  var grams = 0, millilitres = 0
  for name, load in job.parcels {
    if stops_done.any(stop => stop.pick_up.has(name))
        and not stops_done.any(stop => stop.drop_off.has(name)) {
      grams += load.kg.units
      millilitres += load.litres.units
    }
  }

  grams > vehicle.max_kg.units or millilitres > vehicle.max_litres.units
}

data Offer { vehicle: Name, work: Int, price: Int, pay: Int }

fn offer_with(vehicle: Vehicle, job: Job, ways: [Way], rates: Rates) -> Offer? {
  var work = vehicle.call_out.units, done = 0
  for visit in job.stops.chunks_by(stop => stop.place[..]) {
    door = rates.doorstep
    floors = visit.map(stop => stop.floors).max() else panic("a visit has a stop")
    waited = visit.sum(stop => Int(stop.wait_minutes))
    work += door.stop_fee.units + floors * door.per_floor.units
    work += max(waited - door.free_wait_minutes, 0) * door.per_wait_minute.units

    done += visit.size
    next = job.stops.get(done) else break
    if is_overloaded(vehicle, job, job.stops[..done]) { return none }
    there = ways.first_where(row => row.from == visit[0].place and row.to == next.place)
    back = ways.first_where(row => row.to == visit[0].place and row.from == next.place)
    way = (there else back) else panic("the table has every pair")
    work += rounded(way.km.units * vehicle.per_km.units, 1000)
      + way.ferries * vehicle.per_ferry.units
  }

  var full = work
  for name, extra in rates.urgencies {
    if job.urgency == name {
      full += rounded(work * extra.percent.units, 10_000) + extra.euros.units
    }
  }

  off = rounded(full * job.discount.percent.units, 10_000) + job.discount.euros.units
  pay = rounded(full * rates.rider_percent.units, 10_000)
  Offer { vehicle: vehicle.name, work, price: max(full - off, 0), pay }
}

fn last_amount(line: Str) -> SignedEuros {
  word = line.words().last() else panic("the line is blank")
  SignedEuros.read(word) else panic("the line has no amount")
}

test "a quote and its printed lines match the model" (seed: u64) {
  var rng = random.new(seed)
  for _ in 0..20 {
    job = draw_job(edit rng)
    ways = draw_ways(edit rng)
    rates = draw_rates(edit rng)
    offers = rates.vehicles.filter_map(vehicle => offer_with(vehicle, job, ways, rates))
    best = offers.min_by(offer => offer.work) else {
      expect quote(job, DistanceTable(ways), rates) fails NothingCarries(_)
      continue
    }

    priced = quote(job, DistanceTable(ways), rates)
    expect priced.fare.ride.vehicle.name == best.vehicle
    expect priced.price.units == best.price and priced.rider_pay.units == best.pay
    expect offers.all(offer => offer.price >= best.price)

    report = reports.as_text(priced)
    (charges, some(totals)) = report.cut_text("\n\n") else panic("the report has no totals")
    expect charges.lines().sum(line => last_amount(line)) == priced.price
    expect totals.lines().map(line => last_amount(line).units)
      == [best.price, best.pay, best.price - best.pay]
  }
}
