// A slow model of the library, which works in whole cents and calls none of its functions. It
// prices the job with every vehicle, and weighs each leg from scratch. comparisons.tests holds the
// two side by side.
import ./clock_times { ClockTime }
import ./distances { Way }
import ./doorstep_charges { DoorstepRates }
import ./fares { Surcharge }
import ./jobs { Entry, Job }
import ./rates { Rates }
import ./units { Name }
import ./vehicles { Vehicle }

// All that a quote goes by.
pub data Sample { job: Job, ways: List<Way>, rates: Rates }

// Returns none if the job has no urgency, or one that isn't in the rates.
fn urgency_of(sample: Sample) -> Surcharge? { sample.rates.urgencies.get(try sample.job.urgency) }

fn rounded(numerator: Int, denominator: Int) -> Int {
  (2 * numerator + denominator) / (2 * denominator)
}

// Writes 1500 as 1.5, and 2000 as 2.
fn thousandths(units: Int) -> Text {
  var text = "{units / 1000}.{(units % 1000).zero_pad(3)}"
  while text.ends_with("0") { _ = text.pop() }
  text.trim_suffix(".")
}

fn row_between(from: Name, to: Name, ways: [Way]) -> Way? {
  ways.first_where(row => row.from == from and row.to == to)
    else ways.first_where(row => row.from == to and row.to == from)
}

fn hh_mm(minute: Int) -> Text {
  "{minute / 600}{minute / 60 % 10}:{minute % 60 / 10}{minute % 10}"
}

// ---- Loads ----

pub data Cargo { grams: Int = 0, millilitres: Int = 0 }

fn Cargo.words(self) -> Text { "{thousandths(@grams)} kg, {thousandths(@millilitres)} L" }

fn cargo_after(entries_done: [Entry], job: Job) -> Cargo {
  var cargo = Cargo {}
  for name, load in job.parcels {
    if entries_done.any(entry => entry.pick_up.has(name))
        and not entries_done.any(entry => entry.drop_off.has(name)) {
      cargo.grams += load.kg.units
      cargo.millilitres += load.litres.units
    }
  }

  cargo
}

// What's aboard as the rider leaves each place but the last.
fn cargoes(job: Job) -> List<Cargo> {
  var found = List<Cargo>()
  for done in 1..job.stops.size {
    if job.stops[done - 1].place != job.stops[done].place {
      found.push(cargo_after(job.stops[..done], job))
    }
  }

  found
}

pub fn peak_of(job: Job) -> Cargo {
  Cargo {
    grams: cargoes(job).map(cargo => cargo.grams).max() else 0,
    millilitres: cargoes(job).map(cargo => cargo.millilitres).max() else 0,
  }
}

// ---- Timetables ----

// The rider's time at one doorstep, in minutes since midnight, which may run on past the day.
pub data Call { place: Name, arrival: Int, early: Int, departure: Int, limits: List<Int> }

// Rides a minute at a time. There are no calls if the job isn't timed.
pub fn calls_with(vehicle: Vehicle, sample: Sample) -> List<Call> {
  Sample { job, ways, rates } = sample
  start = job.start?.since_midnight else return []
  minutes = rates.minutes else panic("the job has no faults")
  speed = vehicle.km_per_hour else panic("the job has no faults")
  var calls = List<Call>(), now: Int = start
  for doorstep in job.stops.chunks_by(entry => entry.place[..]) {
    place = doorstep[0].place
    if calls.last() is some(previous) {
      way = row_between(previous.place, place, ways) else panic("the job has no faults")
      while (now - previous.departure) * speed.units < way.km.units * 60 { now += 1 }
      now += way.ferries * minutes.per_ferry
    }

    arrival = now
    var early = 0
    for entry in doorstep {
      while entry.not_before is some(time) and now < time.since_midnight {
        now += 1
        early += 1
      }

      now += entry.wait_minutes
    }

    floors = doorstep.map(entry => entry.floors).max() else panic("a doorstep has an entry")
    now += minutes.per_stop + floors * minutes.per_floor
    limits = doorstep.filter_map(entry => entry.not_after).map(time => Int(time.since_midnight))
    calls.push(Call { place, arrival, early, departure: now, limits })
  }

  if urgency_of(sample)?.within_minutes is some(allowed) {
    calls[calls.size - 1].limits.push(start + allowed)
  }

  calls
}

fn lateness_of(calls: [Call]) -> Text? {
  if calls.any(call => call.departure > 23 * 60 + 59) { return "the job runs past midnight" }
  late = try calls.first_where(call => call.limits.any(limit => call.arrival > limit))
  limit = hh_mm(try late.limits.min())
  "no bike or trailer reaches '{late.place}' by {limit}; the earliest is {hh_mm(late.arrival)}"
}

pub fn carriers_of(sample: Sample) -> List<Vehicle> {
  peak = peak_of(sample.job)
  sample.rates.vehicles.filter(vehicle => {
    peak.grams <= vehicle.max_kg.units and peak.millilitres <= vehicle.max_litres.units
  })
}

// Why a job with no faults has no offer.
pub fn reason_for_no_offer(sample: Sample) -> Text {
  fastest = carriers_of(sample).max_by(vehicle => vehicle.km_per_hour else panic("it's timed"))
    else return "no bike or trailer carries the peak load of {peak_of(sample.job).words()}"
  lateness_of(calls_with(fastest, sample)) else panic("the fastest would have an offer")
}

// ---- Prices ----

// A printed line, as its words and its amount in cents.
pub type Line = (Text, Int)

fn doorstep_lines(doorstep: [Entry], call: Call?, rates: DoorstepRates) -> List<Line> {
  floors = doorstep.map(entry => entry.floors).max() else panic("a doorstep has an entry")
  waited = doorstep.sum(entry => Int(entry.wait_minutes)) + (call?.early else 0)
  times = if call is some(timed) {
    ", {hh_mm(timed.arrival)} to {hh_mm(timed.departure)}"
  } else {
    ""
  }

  var lines: List<Line> = [("Stop at {doorstep[0].place}{times}", rates.stop_fee.units)]
  if floors > 0 {
    noun = if floors == 1 { "floor" } else { "floors" }
    lines.push(("  {floors} {noun} by stairs", floors * rates.per_floor.units))
  }

  if waited > 0 {
    charged = max(waited - rates.free_wait_minutes, 0)
    lines.push(("  {waited} min waiting", charged * rates.per_wait_minute.units))
  }

  lines
}

fn leg_lines(way: Way, cargo: Cargo, vehicle: Vehicle) -> List<Line> {
  cents = rounded(way.km.units * vehicle.per_km.units, 1000)
  var lines: List<Line> = [("Ride {thousandths(way.km.units)} km with {cargo.words()}", cents)]
  if way.ferries > 0 {
    noun = if way.ferries == 1 { "ferry" } else { "ferries" }
    lines.push(("  {way.ferries} {noun}", way.ferries * vehicle.per_ferry.units))
  }

  lines
}

pub fn minutes_of(calls: [Call], job: Job) -> Int? {
  (try calls.last()).departure - (try job.start).since_midnight
}

fn minimum_for(calls: [Call], job: Job, rates: Rates) -> Int {
  minutes = minutes_of(calls, job) else return 0
  per_hour = rates.rider_minimum_per_hour else return 0
  sixtieths = minutes * per_hour.units
  sixtieths / 60 + if sixtieths % 60 > 0 { 1 } else { 0 }
}

pub data Offer {
  vehicle: Name,
  lines: List<Line>,
  work: Int,
  top_up: Int,
  fare: Int,
  price: Int,
  pay: Int,
}

pub fn offer_with(vehicle: Vehicle, sample: Sample) -> Offer? {
  Sample { job, ways, rates } = sample
  calls = calls_with(vehicle, sample)
  if lateness_of(calls) is not none { return none }

  var lines: List<Line> = [
    ("{vehicle.name}, for a peak load of {peak_of(job).words()}", vehicle.call_out.units),
  ]
  var done = 0, number = 0
  for doorstep in job.stops.chunks_by(entry => entry.place[..]) {
    lines.append(doorstep_lines(doorstep, calls.get(number), rates.doorstep))
    number += 1
    done += doorstep.size
    next = job.stops.get(done) else break
    cargo = cargo_after(job.stops[..done], job)
    if cargo.grams > vehicle.max_kg.units { return none }
    if cargo.millilitres > vehicle.max_litres.units { return none }
    way = row_between(doorstep[0].place, next.place, ways) else panic("the job has no faults")
    lines.append(leg_lines(way, cargo, vehicle))
  }

  work = lines.sum(line => line.1)
  var full = work
  if urgency_of(sample) is some(extra) {
    full += rounded(work * extra.percent.units, 10_000) + extra.euros.units
  }

  share = rounded(full * rates.rider_percent.units, 10_000)
  pay = max(share, minimum_for(calls, job, rates))
  top_up = pay - share
  fare = full + top_up
  off = rounded(fare * job.discount.percent.units, 10_000) + job.discount.euros.units
  price = max(fare - off, 0)
  if full > work { lines.push(("Urgency", full - work)) }
  if top_up > 0 { lines.push(("Top-up to the hourly minimum", top_up)) }
  if price < fare { lines.push(("Discount", price - fare)) }
  Offer { vehicle: vehicle.name, lines, work, top_up, fare, price, pay }
}

// An offer for each vehicle that carries the job on time, in the order that they're listed.
pub fn offers_for(sample: Sample) -> List<Offer> {
  sample.rates.vehicles.filter_map(vehicle => offer_with(vehicle, sample))
}

// ---- Faults ----

fn parcel_faults(name: Name, job: Job) -> List<Text> {
  var faults = List<Text>(), pickups = List<Int>(), drops = List<Int>()
  for at, entry in job.stops {
    for named in entry.pick_up {
      if named == name { pickups.push(at) }
    }

    for named in entry.drop_off {
      if named == name { drops.push(at) }
    }
  }

  for (verb, times) in [("picked up", pickups.size), ("dropped off", drops.size)] {
    if not job.parcels.has(name) {
      if times > 0 { faults.push("parcel '{name}' is {verb}, but isn't listed") }
    } else if times == 0 {
      faults.push("parcel '{name}' is never {verb}")
    } else if times > 1 {
      faults.push("parcel '{name}' is {verb} more than once")
    }
  }

  if pickups.size == 1 and drops.size == 1 {
    place = job.stops[pickups[0]].place
    if drops[0] <= pickups[0] {
      faults.push("parcel '{name}' has to be picked up at an earlier stop than its drop")
    } else if job.stops[pickups[0]..drops[0] + 1].all(entry => entry.place == place) {
      faults.push("parcel '{name}' is dropped off without leaving '{place}'")
    }
  }

  faults
}

// The latest `not_before` at the last doorstep, in minutes since midnight.
pub fn last_opening(job: Job) -> Int? {
  doorstep = try job.stops.chunks_by(entry => entry.place[..]).last()
  doorstep.filter_map(entry => entry.not_before).map(time => Int(time.since_midnight)).max()
}

fn timing_faults(sample: Sample) -> List<Text> {
  Sample { job, rates, .. } = sample
  within_minutes = urgency_of(sample)?.within_minutes
  var faults = List<Text>()
  for entry in job.stops {
    times: List<ClockTime> = [entry.not_before, entry.not_after].filter_map(time => time)
    if job.start is none and not times.is_empty() {
      faults.push("the job needs a start, since '{entry.place}' has a not_before or a not_after")
    }

    if not times.is_sorted() {
      named = "an entry at '{entry.place}'"
      faults.push("{named} has not_before {times[0]}, later than its not_after {times[1]}")
    }
  }

  if job.start is none and within_minutes is not none {
    faults.push("the job needs a start, since its urgency has within_minutes")
  }

  start = job.start?.since_midnight else return faults
  if within_minutes is some(allowed)
      and last_opening(job) is some(opens)
      and opens > start + allowed {
    closed = "'{job.stops[job.stops.size - 1].place}' doesn't open until {hh_mm(opens)}"
    faults.push("{closed}, but the urgency promises {hh_mm(start + allowed)}")
  }

  if rates.minutes is none {
    faults.push("a timed job needs minutes in the rates: per_stop, per_floor and per_ferry")
  }

  for vehicle in rates.vehicles.filter(vehicle => vehicle.km_per_hour is none) {
    faults.push("a timed job needs a km_per_hour for '{vehicle.name}' in the rates")
  }

  faults
}

// All that's wrong with a job, apart from its size and lateness. The library may give any one as
// its reason.
pub fn faults_of(sample: Sample) -> List<Text> {
  Sample { job, ways, rates } = sample
  var faults = timing_faults(sample), names = job.parcels.keys()
  if job.stops.is_empty() { faults.push("the job has no stops") }
  for entry in job.stops { names.append(entry.pick_up + entry.drop_off) }
  for name in names { faults.append(parcel_faults(name, job)) }
  for at in 1..job.stops.size {
    from = job.stops[at - 1].place
    to = job.stops[at].place
    if from != to and row_between(from, to, ways) is none {
      faults.push("the distance table has no row between '{from}' and '{to}'")
    }
  }

  if job.urgency is some(name) and not rates.urgencies.has(name) {
    faults.push("the rates have no urgency named '{name}'")
  }

  faults
}
