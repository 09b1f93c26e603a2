// Draws random jobs, ways and rates for comparisons.tests, close to where one answer turns into
// another.
import random
import ./clock_times { ClockTime }
import ./distances { Way }
import ./doorstep_charges { DoorstepRates }
import ./fares { Surcharge }
import ./jobs { Discount, Entry, Job, Load }
import ./model {
  Cargo, Sample, calls_with, carriers_of, faults_of, last_opening, minutes_of, offer_with,
  offers_for, peak_of, reason_for_no_offer,
}
import ./rates { Rates }
import ./timings { Minutes }
import ./units { Euros, Kilograms, Kilometres, KmPerHour, Litres, Name, Percent }
import ./vehicles { Vehicle }

// With so few places, jobs often stay at one or come back to it.
const places: List<Name> = ["A", "B", "C"]
const urgencies: List<Name> = ["express", "rush"]

// An untimed job with no faults, though it may be that no vehicle carries it.
pub fn draw_sample(edit rng: random.Rng) -> Sample {
  job = draw_job(edit rng)
  rates = draw_rates(peak_of(job), edit rng)
  Sample { job, ways: draw_ways(edit rng), rates }
}

// Half of the draws are one of five round numbers, from 0 to the limit. Those give equal amounts,
// and amounts that end in exactly half a cent.
fn up_to(limit: Size, edit rng: random.Rng) -> Size {
  if rng.below(2) == 0 { limit * rng.below(5) / 4 } else { rng.below(limit + 1) }
}

pub fn cents_up_to(limit: Size, edit rng: random.Rng) -> Euros {
  Euros.units(up_to(limit, edit rng))
}

fn draw_job(edit rng: random.Rng) -> Job {
  var job = Job { stops: [], parcels: Map() }
  for _ in 0..1 + rng.below(7) {
    job.stops.push(Entry {
      place: places[rng.below(3)],
      floors: rng.below(4),
      wait_minutes: rng.below(9),
    })
  }

  // Each parcel comes on before some arrival at a new place, and comes off then or later.
  var arrivals = List<Int>()
  for at in 1..job.stops.size {
    if job.stops[at - 1].place != job.stops[at].place { arrivals.push(at) }
  }

  for _ in 0..rng.below(7) {
    arrival = rng.choice(arrivals) else break
    on_at = rng.below(arrival)
    off_at = arrival + rng.below(job.stops.size - arrival)
    add_parcel(edit job, on_at, off_at, edit rng)
  }

  if rng.below(2) == 0 { job.urgency = urgencies[rng.below(2)] }
  if rng.below(2) == 0 {
    job.discount = Discount {
      percent: Percent.units(up_to(10_000, edit rng)),
      euros: cents_up_to(2000, edit rng),
    }
  }

  job
}

fn add_parcel(edit job: Job, on_at: Int, off_at: Int, edit rng: random.Rng) {
  name = "parcel {job.parcels.size}"
  job.parcels[name] = Load {
    kg: Kilograms.units(up_to(5000, edit rng)),
    litres: Litres.units(up_to(5000, edit rng)),
  }

  job.stops[on_at].pick_up.push(name)
  job.stops[off_at].drop_off.push(name)
}

fn draw_ways(edit rng: random.Rng) -> List<Way> {
  var ways = List<Way>()
  for from in places {
    for to in places {
      if from < to or (from > to and rng.below(2) == 0) {
        km = Kilometres.units(up_to(9000, edit rng))
        ways.push(Way { from, to, km, ferries: rng.below(3) })
      }
    }
  }

  ways
}

fn draw_rates(peak: Cargo, edit rng: random.Rng) -> Rates {
  var rates = Rates {
    vehicles: draw_vehicles(peak, edit rng),
    doorstep: DoorstepRates {
      stop_fee: cents_up_to(300, edit rng),
      per_floor: cents_up_to(100, edit rng),
      per_wait_minute: cents_up_to(100, edit rng),
      free_wait_minutes: rng.below(8),
    },
    rider_percent: Percent.units(up_to(10_000, edit rng)),
  }

  for name in urgencies {
    rates.urgencies[name] = Surcharge {
      percent: Percent.units(up_to(20_000, edit rng)),
      euros: cents_up_to(500, edit rng),
    }
  }

  rates
}

fn draw_vehicles(peak: Cargo, edit rng: random.Rng) -> List<Vehicle> {
  var vehicles = List<Vehicle>()
  for number in 0..rng.below(7) {
    var vehicle = Vehicle {
      name: "bike {number}",
      max_kg: Kilograms.units(draw_limit(peak.grams, edit rng)),
      max_litres: Litres.units(draw_limit(peak.millilitres, edit rng)),
      call_out: cents_up_to(900, edit rng),
      per_km: cents_up_to(200, edit rng),
      per_ferry: cents_up_to(400, edit rng),
    }

    // It ties with an earlier vehicle, or costs a cent more or less.
    if number > 0 and rng.below(2) == 0 {
      rival = vehicles[rng.below(number)]
      vehicle.call_out = Euros.units(max(rival.call_out.units + [0, 0, 1, -1][rng.below(4)], 0))
      vehicle.per_km = rival.per_km
      vehicle.per_ferry = rival.per_ferry
    }

    vehicles.push(vehicle)
  }

  rng.shuffle(edit vehicles)
  vehicles
}

// Half of the limits are at the peak, or a gram or a millilitre to either side of it.
fn draw_limit(peak: Int, edit rng: random.Rng) -> Int {
  if rng.below(2) == 0 { max(peak - 1 + rng.below(3), 0) } else { rng.below(20_000) }
}

// ---- Slips, which give a job a fault ----

// Some of these leave the job sound, as when the missing row isn't needed.
pub type Slip =
  | extra_pickup
  | extra_drop
  | lost_pickup
  | lost_drop
  | unlisted_parcel
  | parcel_between_any_entries
  | copied_place
  | swapped_entries
  | merged_entries
  | no_stops
  | place_in_lower_case
  | urgency_in_upper_case
  | missing_row

pub fn make_slip(slip: Slip, edit sample: Sample, edit rng: random.Rng) {
  edit job = sample.job
  edit ways = sample.ways
  if job.stops.is_empty() { return }
  at = rng.below(job.stops.size)
  parcel = "parcel {rng.below(job.parcels.size + 1)}"
  match slip {
    :extra_pickup => job.stops[at].pick_up.push(parcel)
    :extra_drop => job.stops[at].drop_off.push(parcel)
    :lost_pickup => _ = job.stops[at].pick_up.pop()
    :lost_drop => _ = job.stops[at].drop_off.pop()
    :unlisted_parcel => _ = job.parcels.swap_remove(parcel)
    :parcel_between_any_entries => if at > 0 {
      on_at = rng.below(at)
      add_parcel(edit job, on_at, at, edit rng)
    }
    :copied_place => if at > 0 { job.stops[at].place = job.stops[at - 1].place }
    :swapped_entries => job.stops.swap(at, rng.below(job.stops.size))
    :merged_entries => if at > 0 {
      gone = job.stops.remove(at)
      job.stops[at - 1].pick_up.extend(gone.pick_up)
      job.stops[at - 1].drop_off.extend(gone.drop_off)
    }
    :no_stops => job.stops.clear()
    :place_in_lower_case => job.stops[at].place = job.stops[at].place.lower_ascii()
    :urgency_in_upper_case => job.urgency = "RUSH"
    :missing_row => if not ways.is_empty() { _ = ways.remove(rng.below(ways.size)) }
  }
}

// ---- Times, and an hourly minimum ----

// Returns none if that's outside the day.
fn time_at(minute: Int) -> ClockTime? {
  if 0 <= minute < 1440 { ClockTime { since_midnight: minute } } else { none }
}

pub fn add_speeds(edit sample: Sample, edit rng: random.Rng) {
  sample.rates.minutes = Minutes {
    per_stop: rng.below(5),
    per_floor: rng.below(3),
    per_ferry: rng.below(13),
  }

  sample.rates.vehicles = sample.rates.vehicles.map(vehicle => {
    Vehicle { ..vehicle, km_per_hour: KmPerHour.units(9000 + up_to(18_000, edit rng)) }
  })
}

// The limits are drawn close to one vehicle's timetable, so that a minute often decides.
pub fn add_times(edit sample: Sample, edit rng: random.Rng) {
  add_speeds(edit sample, edit rng)
  sample.job.start = time_at(0)
  pacer = copy (rng.choice(sample.rates.vehicles) else return)
  length = calls_with(pacer, sample).last()?.departure else panic("a job has an entry")
  start = if rng.below(4) == 0 {
    min(1438 - length + rng.below(3), 1439)
  } else {
    up_to(1200, edit rng)
  }

  sample.job.start = time_at(start)

  var doorstep = 0
  for at in 0..sample.job.stops.size {
    if at > 0 and sample.job.stops[at].place != sample.job.stops[at - 1].place { doorstep += 1 }
    arrival = calls_with(pacer, sample)[doorstep].arrival
    if rng.below(4) == 0 {
      sample.job.stops[at].not_before = time_at(arrival - 10 + up_to(40, edit rng))
    }

    if rng.below(6) == 0 {
      sample.job.stops[at].not_after = time_at(arrival - 1 + rng.below(4))
    }
  }

  var taken = calls_with(pacer, sample)[doorstep].arrival - start
  if last_opening(sample.job) is some(opens) and rng.below(2) == 0 {
    taken = max(taken, opens - start)
  }

  promise_about(taken, edit sample, edit rng)
}

// A rush then promises this many minutes, or one to either side.
pub fn promise_about(minutes: Int, edit sample: Sample, edit rng: random.Rng) {
  edit rush = sample.rates.urgencies.get("rush") else panic("the rates have a rush")
  rush.within_minutes = max(minutes - 1 + rng.below(3), 0)
}

// Most entries open within half an hour of the rider's arrival, so that their order often decides.
pub fn add_openings(edit sample: Sample, edit rng: random.Rng) {
  add_speeds(edit sample, edit rng)
  sample.job.start = time_at(up_to(1200, edit rng))
  pacer = rng.choice(sample.rates.vehicles) else return
  for at in 0..sample.job.stops.size {
    doorstep = sample.job.stops[..at + 1].chunks_by(entry => entry.place[..]).size - 1
    arrival = calls_with(pacer, sample)[doorstep].arrival
    if rng.below(4) > 0 {
      sample.job.stops[at].not_before = time_at(arrival - 5 + rng.below(30))
    }
  }
}

// Half of the minimums are within a few cents of what one vehicle's rider earns in an hour anyway.
pub fn add_minimum(edit sample: Sample, edit rng: random.Rng) {
  var cents: Int = up_to(12_000, edit rng)
  if rng.below(2) == 0
      and rng.choice(carriers_of(sample)) is some(pacer)
      and offer_with(pacer, sample) is some(offer)
      and minutes_of(calls_with(pacer, sample), sample.job) is some(minutes)
      and minutes > 0 {
    cents = max(offer.pay * 60 / minutes - 1 + rng.below(4), 0)
  }

  sample.rates.rider_minimum_per_hour = Euros.units(cents)
}

// ---- What the draws reach. The comparisons would still pass if a change lost these. ----

test "the draws often reach a tie, a full vehicle and a near miss" {
  var rng = random.new(1), ties = 0, full = 0, near_misses = 0
  for _ in 0..500 {
    sample = draw_sample(edit rng)
    peak = peak_of(sample.job)
    offers = offers_for(sample)
    best = offers.min_by(offer => offer.work) else continue
    chosen =
      sample.rates.vehicles.first_where(vehicle => vehicle.name == best.vehicle) else continue
    if offers.count(offer => offer.work == best.work) > 1 { ties += 1 }
    if chosen.max_kg.units == peak.grams and peak.grams % 1000 != 0 { full += 1 }
    if sample.rates.vehicles.any(vehicle => vehicle.max_kg.units == peak.grams - 1) {
      near_misses += 1
    }
  }

  expect ties >= 25 and full >= 25 and near_misses >= 25
}

test "the slips often leave a parcel at its doorstep, as a job's only fault" {
  slip = each(Slip.parcel_between_any_entries, Slip.copied_place)
  var rng = random.new(1), left = 0
  for _ in 0..500 {
    var sample = draw_sample(edit rng)
    make_slip(slip, edit sample, edit rng)
    faults = Set.of(faults_of(sample))
    if faults.size == 1 and faults.all(fault => fault.contains("without leaving")) { left += 1 }
  }

  expect left >= 25
}

test "the timed draws often reach each way in which the clock decides" {
  var rng = random.new(1), seen = Map<Text, Int>()
  for _ in 0..2000 {
    var sample = draw_sample(edit rng)
    untimed = offers_for(sample)
    usual = untimed.min_by(offer => offer.work) else continue
    add_times(edit sample, edit rng)
    if faults_of(sample).first() is some(fault) {
      seen.increment(if fault.contains("promises") { "opens too late" } else { "reversed times" })
      continue
    }

    offers = offers_for(sample)
    best = offers.min_by(offer => offer.work) else {
      reason = reason_for_no_offer(sample)
      seen.increment(
        if reason.contains("midnight") { "past midnight" } else { "late at a doorstep" }
      )
      continue
    }

    if best.vehicle == usual.vehicle { continue }
    is_on_time = offers.any(offer => offer.vehicle == usual.vehicle)
    seen.increment(if is_on_time { "won by waiting less" } else { "won by speed" })
  }

  expect seen.size == 6 and seen.all((_, count) => count >= 25)
}

test "the drawn minimums often reach each way in which a top-up decides" {
  var rng = random.new(1), seen = Map<Text, Int>()
  for _ in 0..3000 {
    var sample = draw_sample(edit rng)
    add_times(edit sample, edit rng)
    add_minimum(edit sample, edit rng)
    if not faults_of(sample).is_empty() { continue }

    offers = offers_for(sample)
    best = offers.min_by(offer => offer.fare) else continue
    if best.top_up == 0 { seen.increment("no top-up") }
    if best.top_up == 1 { seen.increment("a cent short") }
    if offers.any(offer => offer.work < best.work) { seen.increment("won by a smaller top-up") }
    if offers.any(offer => offer.fare == best.fare and offer.work != best.work) {
      seen.increment("tied by a top-up")
    }
  }

  expect seen.size == 4 and seen.all((_, count) => count >= 25)
}
