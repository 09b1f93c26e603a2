// Compares whole quotes and refusals with a slow model, which works in whole cents and calls none
// of the library's functions. It prices the job with every vehicle, and weighs each leg from
// scratch.
import random
import ./clock_times { ClockTime }
import ./distances { DistanceTable, Way }
import ./doorstep_charges { DoorstepRates }
import ./fares { Surcharge }
import ./jobs { Discount, Entry, Job, Load }
import ./quotes { quote }
import ./rates { Rates }
import ./reports
import ./timings { Minutes }
import ./units { Euros, Kilograms, Kilometres, KmPerHour, Litres, Name, Percent, SignedEuros }
import ./vehicles { Vehicle }

// With so few places, jobs often stay at one or come back to it.
const places: List<Name> = ["A", "B", "C"]
const urgencies: List<Name> = ["express", "rush"]

// Half of the draws are one of five round numbers, from 0 to the limit. Those give equal amounts,
// and amounts that end in exactly half a cent.
fn up_to(limit: Size, edit rng: random.Rng) -> Size {
  if rng.below(2) == 0 { limit * rng.below(5) / 4 } else { rng.below(limit + 1) }
}

fn cents_up_to(limit: Size, edit rng: random.Rng) -> Euros { Euros.units(up_to(limit, edit rng)) }

fn add_parcel(edit job: Job, on_at: Int, off_at: Int, edit rng: random.Rng) {
  name = "parcel {job.parcels.size}"
  job.parcels[name] = Load {
    kg: Kilograms.units(up_to(5000, edit rng)),
    litres: Litres.units(up_to(5000, edit rng)),
  }

  job.stops[on_at].pick_up.push(name)
  job.stops[off_at].drop_off.push(name)
}

fn draw_job(edit rng: random.Rng) -> Job {
  var job = Job { stops: [], parcels: Map() }
  for _ in 0..1 + rng.below(7) {
    job.stops.push(Entry {
      place: places[rng.below(3)],
      floors: rng.below(4),
      wait_minutes: rng.below(9),
    })
  }

  // Each parcel comes on before some arrival at a new place, and comes off then or later.
  var arrivals = List<Int>()
  for at in 1..job.stops.size {
    if job.stops[at - 1].place != job.stops[at].place { arrivals.push(at) }
  }

  for _ in 0..rng.below(7) {
    arrival = rng.choice(arrivals) else break
    on_at = rng.below(arrival)
    off_at = arrival + rng.below(job.stops.size - arrival)
    add_parcel(edit job, on_at, off_at, edit rng)
  }

  if rng.below(2) == 0 { job.urgency = urgencies[rng.below(2)] }
  if rng.below(2) == 0 {
    job.discount = Discount {
      percent: Percent.units(up_to(10_000, edit rng)),
      euros: cents_up_to(2000, edit rng),
    }
  }

  job
}

fn draw_ways(edit rng: random.Rng) -> List<Way> {
  var ways = List<Way>()
  for from in places {
    for to in places {
      if from < to or (from > to and rng.below(2) == 0) {
        km = Kilometres.units(up_to(9000, edit rng))
        ways.push(Way { from, to, km, ferries: rng.below(3) })
      }
    }
  }

  ways
}

// Half of the limits are at the peak, or a gram or a millilitre to either side of it.
fn draw_limit(peak: Int, edit rng: random.Rng) -> Int {
  if rng.below(2) == 0 { max(peak - 1 + rng.below(3), 0) } else { rng.below(20_000) }
}

fn draw_vehicles(peak: Cargo, edit rng: random.Rng) -> List<Vehicle> {
  var vehicles = List<Vehicle>()
  for number in 0..rng.below(7) {
    var vehicle = Vehicle {
      name: "bike {number}",
      max_kg: Kilograms.units(draw_limit(peak.grams, edit rng)),
      max_litres: Litres.units(draw_limit(peak.millilitres, edit rng)),
      call_out: cents_up_to(900, edit rng),
      per_km: cents_up_to(200, edit rng),
      per_ferry: cents_up_to(400, edit rng),
    }

    // It ties with an earlier vehicle, or costs a cent more or less.
    if number > 0 and rng.below(2) == 0 {
      rival = vehicles[rng.below(number)]
      vehicle.call_out = Euros.units(max(rival.call_out.units + [0, 0, 1, -1][rng.below(4)], 0))
      vehicle.per_km = rival.per_km
      vehicle.per_ferry = rival.per_ferry
    }

    vehicles.push(vehicle)
  }

  rng.shuffle(edit vehicles)
  vehicles
}

fn draw_rates(peak: Cargo, edit rng: random.Rng) -> Rates {
  var rates = Rates {
    vehicles: draw_vehicles(peak, edit rng),
    doorstep: DoorstepRates {
      stop_fee: cents_up_to(300, edit rng),
      per_floor: cents_up_to(100, edit rng),
      per_wait_minute: cents_up_to(100, edit rng),
      free_wait_minutes: rng.below(8),
    },
    rider_percent: Percent.units(up_to(10_000, edit rng)),
  }

  for name in urgencies {
    rates.urgencies[name] = Surcharge {
      percent: Percent.units(up_to(20_000, edit rng)),
      euros: cents_up_to(500, edit rng),
    }
  }

  rates
}

fn rounded(numerator: Int, denominator: Int) -> Int {
  (2 * numerator + denominator) / (2 * denominator)
}

// Writes 1500 as 1.5, and 2000 as 2.
fn thousandths(units: Int) -> Text {
  var text = "{units / 1000}.{(units % 1000).zero_pad(3)}"
  while text.ends_with("0") { _ = text.pop() }
  text.trim_suffix(".")
}

data Cargo { grams: Int = 0, millilitres: Int = 0 }

fn Cargo.words(self) -> Text { "{thousandths(@grams)} kg, {thousandths(@millilitres)} L" }

fn cargo_after(entries_done: [Entry], job: Job) -> Cargo {
  var cargo = Cargo {}
  for name, load in job.parcels {
    if entries_done.any(entry => entry.pick_up.has(name))
        and not entries_done.any(entry => entry.drop_off.has(name)) {
      cargo.grams += load.kg.units
      cargo.millilitres += load.litres.units
    }
  }

  cargo
}

// What's aboard as the rider leaves each place but the last.
fn cargoes(job: Job) -> List<Cargo> {
  var found = List<Cargo>()
  for done in 1..job.stops.size {
    if job.stops[done - 1].place != job.stops[done].place {
      found.push(cargo_after(job.stops[..done], job))
    }
  }

  found
}

fn peak_of(job: Job) -> Cargo {
  Cargo {
    grams: cargoes(job).map(cargo => cargo.grams).max() else 0,
    millilitres: cargoes(job).map(cargo => cargo.millilitres).max() else 0,
  }
}

fn row_between(from: Name, to: Name, ways: [Way]) -> Way? {
  ways.first_where(row => row.from == from and row.to == to)
    else ways.first_where(row => row.from == to and row.to == from)
}

fn hh_mm(minute: Int) -> Text {
  "{minute / 600}{minute / 60 % 10}:{minute % 60 / 10}{minute % 10}"
}

// The rider's time at one doorstep, in minutes since midnight, which may run on past the day.
data Call { place: Name, arrival: Int, early: Int, departure: Int, limits: List<Int> }

// Rides a minute at a time. There are no calls if the job isn't timed.
fn calls_with(vehicle: Vehicle, job: Job, ways: [Way], rates: Rates) -> List<Call> {
  start = job.start?.since_midnight else return []
  minutes = rates.minutes else panic("the job has no faults")
  speed = vehicle.km_per_hour else panic("the job has no faults")
  var calls = List<Call>(), now: Int = start
  for doorstep in job.stops.chunks_by(entry => entry.place[..]) {
    place = doorstep[0].place
    if calls.last() is some(previous) {
      way = row_between(previous.place, place, ways) else panic("the job has no faults")
      while (now - previous.departure) * speed.units < way.km.units * 60 { now += 1 }
      now += way.ferries * minutes.per_ferry
    }

    arrival = now
    var early = 0
    for entry in doorstep {
      while entry.not_before is some(time) and now < time.since_midnight {
        now += 1
        early += 1
      }

      now += entry.wait_minutes
    }

    floors = doorstep.map(entry => entry.floors).max() else panic("a doorstep has an entry")
    now += minutes.per_stop + floors * minutes.per_floor
    limits = doorstep.filter_map(entry => entry.not_after).map(time => Int(time.since_midnight))
    calls.push(Call { place, arrival, early, departure: now, limits })
  }

  for name, extra in rates.urgencies {
    if job.urgency == name and extra.within_minutes is some(allowed) {
      calls[calls.size - 1].limits.push(start + allowed)
    }
  }

  calls
}

fn lateness_of(calls: [Call]) -> Text? {
  if calls.any(call => call.departure > 23 * 60 + 59) { return "the job runs past midnight" }
  late = try calls.first_where(call => call.limits.any(limit => call.arrival > limit))
  limit = hh_mm(try late.limits.min())
  "no bike or trailer reaches '{late.place}' by {limit}; the earliest is {hh_mm(late.arrival)}"
}

fn carriers_of(job: Job, rates: Rates) -> List<Vehicle> {
  peak = peak_of(job)
  rates.vehicles.filter(vehicle => {
    peak.grams <= vehicle.max_kg.units and peak.millilitres <= vehicle.max_litres.units
  })
}

// Why a job with no faults has no offer.
fn reason_for_no_offer(job: Job, ways: [Way], rates: Rates) -> Text {
  fastest = carriers_of(job, rates).max_by(vehicle => vehicle.km_per_hour else panic("it's timed"))
    else return "no bike or trailer carries the peak load of {peak_of(job).words()}"
  lateness_of(calls_with(fastest, job, ways, rates)) else panic("the fastest would have an offer")
}

// A printed line, as its words and its amount in cents.
type Line = (Text, Int)

fn doorstep_lines(doorstep: [Entry], call: Call?, rates: DoorstepRates) -> List<Line> {
  floors = doorstep.map(entry => entry.floors).max() else panic("a doorstep has an entry")
  waited = doorstep.sum(entry => Int(entry.wait_minutes)) + (call?.early else 0)
  times = if call is some(timed) {
    ", {hh_mm(timed.arrival)} to {hh_mm(timed.departure)}"
  } else {
    ""
  }

  var lines: List<Line> = [("Stop at {doorstep[0].place}{times}", rates.stop_fee.units)]
  if floors > 0 {
    noun = if floors == 1 { "floor" } else { "floors" }
    lines.push(("  {floors} {noun} by stairs", floors * rates.per_floor.units))
  }

  if waited > 0 {
    charged = max(waited - rates.free_wait_minutes, 0)
    lines.push(("  {waited} min waiting", charged * rates.per_wait_minute.units))
  }

  lines
}

fn leg_lines(way: Way, cargo: Cargo, vehicle: Vehicle) -> List<Line> {
  cents = rounded(way.km.units * vehicle.per_km.units, 1000)
  var lines: List<Line> = [("Ride {thousandths(way.km.units)} km with {cargo.words()}", cents)]
  if way.ferries > 0 {
    noun = if way.ferries == 1 { "ferry" } else { "ferries" }
    lines.push(("  {way.ferries} {noun}", way.ferries * vehicle.per_ferry.units))
  }

  lines
}

fn minutes_of(calls: [Call], job: Job) -> Int? {
  (try calls.last()).departure - (try job.start).since_midnight
}

fn minimum_for(calls: [Call], job: Job, rates: Rates) -> Int {
  minutes = minutes_of(calls, job) else return 0
  per_hour = rates.rider_minimum_per_hour else return 0
  sixtieths = minutes * per_hour.units
  sixtieths / 60 + if sixtieths % 60 > 0 { 1 } else { 0 }
}

data Offer {
  vehicle: Name,
  lines: List<Line>,
  work: Int,
  top_up: Int,
  fare: Int,
  price: Int,
  pay: Int,
}

fn offer_with(vehicle: Vehicle, job: Job, ways: [Way], rates: Rates) -> Offer? {
  calls = calls_with(vehicle, job, ways, rates)
  if lateness_of(calls) is not none { return none }

  var lines: List<Line> = [
    ("{vehicle.name}, for a peak load of {peak_of(job).words()}", vehicle.call_out.units),
  ]
  var done = 0, number = 0
  for doorstep in job.stops.chunks_by(entry => entry.place[..]) {
    lines.append(doorstep_lines(doorstep, calls.get(number), rates.doorstep))
    number += 1
    done += doorstep.size
    next = job.stops.get(done) else break
    cargo = cargo_after(job.stops[..done], job)
    if cargo.grams > vehicle.max_kg.units { return none }
    if cargo.millilitres > vehicle.max_litres.units { return none }
    way = row_between(doorstep[0].place, next.place, ways) else panic("the job has no faults")
    lines.append(leg_lines(way, cargo, vehicle))
  }

  work = lines.sum(line => line.1)
  var full = work
  for name, extra in rates.urgencies {
    if job.urgency == name {
      full += rounded(work * extra.percent.units, 10_000) + extra.euros.units
    }
  }

  share = rounded(full * rates.rider_percent.units, 10_000)
  pay = max(share, minimum_for(calls, job, rates))
  top_up = pay - share
  fare = full + top_up
  off = rounded(fare * job.discount.percent.units, 10_000) + job.discount.euros.units
  price = max(fare - off, 0)
  if full > work { lines.push(("Urgency", full - work)) }
  if top_up > 0 { lines.push(("Top-up to the hourly minimum", top_up)) }
  if price < fare { lines.push(("Discount", price - fare)) }
  Offer { vehicle: vehicle.name, lines, work, top_up, fare, price, pay }
}

fn read_line(text: Str) -> Line {
  (words, some(last)) = text.cut_last(' ') else panic("the line has only one word")
  amount = SignedEuros.read(last) else panic("the line has no amount")
  (words.trim_end(), amount.units)
}

fn parcel_faults(name: Name, job: Job) -> List<Text> {
  var faults = List<Text>(), pickups = List<Int>(), drops = List<Int>()
  for at, entry in job.stops {
    for named in entry.pick_up {
      if named == name { pickups.push(at) }
    }

    for named in entry.drop_off {
      if named == name { drops.push(at) }
    }
  }

  for (verb, times) in [("picked up", pickups.size), ("dropped off", drops.size)] {
    if not job.parcels.has(name) {
      if times > 0 { faults.push("parcel '{name}' is {verb}, but isn't listed") }
    } else if times == 0 {
      faults.push("parcel '{name}' is never {verb}")
    } else if times > 1 {
      faults.push("parcel '{name}' is {verb} more than once")
    }
  }

  if pickups.size == 1 and drops.size == 1 {
    place = job.stops[pickups[0]].place
    if drops[0] <= pickups[0] {
      faults.push("parcel '{name}' has to be picked up at an earlier stop than its drop")
    } else if job.stops[pickups[0]..drops[0] + 1].all(entry => entry.place == place) {
      faults.push("parcel '{name}' is dropped off without leaving '{place}'")
    }
  }

  faults
}

// The latest `not_before` at the last doorstep, in minutes since midnight.
fn last_opening(job: Job) -> Int? {
  doorstep = try job.stops.chunks_by(entry => entry.place[..]).last()
  doorstep.filter_map(entry => entry.not_before).map(time => Int(time.since_midnight)).max()
}

fn timing_faults(job: Job, rates: Rates) -> List<Text> {
  var faults = List<Text>()
  for entry in job.stops {
    times: List<ClockTime> = [entry.not_before, entry.not_after].filter_map(time => time)
    if job.start is none and not times.is_empty() {
      faults.push("the job needs a start, since '{entry.place}' has a not_before or a not_after")
    }

    if not times.is_sorted() {
      named = "an entry at '{entry.place}'"
      faults.push("{named} has not_before {times[0]}, later than its not_after {times[1]}")
    }
  }

  for name, extra in rates.urgencies {
    if job.start is none and job.urgency == name and extra.within_minutes is not none {
      faults.push("the job needs a start, since its urgency has within_minutes")
    }
  }

  start = job.start?.since_midnight else return faults
  for name, extra in rates.urgencies {
    if job.urgency == name
        and extra.within_minutes is some(allowed)
        and last_opening(job) is some(opens)
        and opens > start + allowed {
      closed = "'{job.stops[job.stops.size - 1].place}' doesn't open until {hh_mm(opens)}"
      faults.push("{closed}, but the urgency promises {hh_mm(start + allowed)}")
    }
  }

  if rates.minutes is none {
    faults.push("a timed job needs minutes in the rates: per_stop, per_floor and per_ferry")
  }

  for vehicle in rates.vehicles.filter(vehicle => vehicle.km_per_hour is none) {
    faults.push("a timed job needs a km_per_hour for '{vehicle.name}' in the rates")
  }

  faults
}

// All that's wrong with a job, apart from its size and lateness. The library may give any one as
// its reason.
fn faults_of(job: Job, ways: [Way], rates: Rates) -> List<Text> {
  var faults = timing_faults(job, rates), names = job.parcels.keys()
  if job.stops.is_empty() { faults.push("the job has no stops") }
  for entry in job.stops { names.append(entry.pick_up + entry.drop_off) }
  for name in names { faults.append(parcel_faults(name, job)) }
  for at in 1..job.stops.size {
    from = job.stops[at - 1].place
    to = job.stops[at].place
    if from != to and row_between(from, to, ways) is none {
      faults.push("the distance table has no row between '{from}' and '{to}'")
    }
  }

  if job.urgency is some(name) and not rates.urgencies.has(name) {
    faults.push("the rates have no urgency named '{name}'")
  }

  faults
}

fn refusal_of(job: Job, ways: [Way], rates: Rates) -> Text {
  _ = quote(job, DistanceTable(ways), rates) catch e { return "{e}" }
  "it was quoted"
}

fn compare_with_model(job: Job, ways: [Way], rates: Rates) {
  faults = faults_of(job, ways, rates)
  if not faults.is_empty() {
    expect faults.has(refusal_of(job, ways, rates))
    return
  }

  offers = rates.vehicles.filter_map(vehicle => offer_with(vehicle, job, ways, rates))
  best = offers.min_by(offer => offer.fare) else {
    expect refusal_of(job, ways, rates) == reason_for_no_offer(job, ways, rates)
    return
  }

  priced = quote(job, DistanceTable(ways), rates)
  expect priced.fare.ride.vehicle.name == best.vehicle
  expect priced.price.units == best.price and priced.rider_pay.units == best.pay
  expect priced.fare.top_up.units == best.top_up
  expect offers.all(offer => offer.price >= best.price)

  report = reports.as_text(priced)
  (charges, some(totals)) = report.cut_text("\n\n") else panic("the report has no totals")
  expect charges.lines().map(read_line) == best.lines
  expect charges.lines().sum(line => read_line(line).1) == priced.price.units
  expect totals.lines().map(read_line) == [
    ("Customer's price (EUR)", best.price),
    ("Rider's pay", best.pay),
    ("Left for the cooperative", best.price - best.pay),
  ]
}

test "a quote and its printed lines match the model" (seed: u64) {
  var rng = random.new(seed)
  for _ in 0..20 {
    job = draw_job(edit rng)
    ways = draw_ways(edit rng)
    rates = draw_rates(peak_of(job), edit rng)
    expect faults_of(job, ways, rates).is_empty()
    compare_with_model(job, ways, rates)
  }
}

// Some of these leave the job sound, as when the missing row isn't needed.
type Slip =
  | extra_pickup
  | extra_drop
  | lost_pickup
  | lost_drop
  | unlisted_parcel
  | parcel_between_any_entries
  | copied_place
  | swapped_entries
  | merged_entries
  | no_stops
  | place_in_lower_case
  | urgency_in_upper_case
  | missing_row

fn make_slip(slip: Slip, edit job: Job, edit ways: List<Way>, edit rng: random.Rng) {
  if job.stops.is_empty() { return }
  at = rng.below(job.stops.size)
  parcel = "parcel {rng.below(job.parcels.size + 1)}"
  match slip {
    :extra_pickup => job.stops[at].pick_up.push(parcel)
    :extra_drop => job.stops[at].drop_off.push(parcel)
    :lost_pickup => _ = job.stops[at].pick_up.pop()
    :lost_drop => _ = job.stops[at].drop_off.pop()
    :unlisted_parcel => _ = job.parcels.swap_remove(parcel)
    :parcel_between_any_entries => if at > 0 {
      on_at = rng.below(at)
      add_parcel(edit job, on_at, at, edit rng)
    }
    :copied_place => if at > 0 { job.stops[at].place = job.stops[at - 1].place }
    :swapped_entries => job.stops.swap(at, rng.below(job.stops.size))
    :merged_entries => if at > 0 {
      gone = job.stops.remove(at)
      job.stops[at - 1].pick_up.extend(gone.pick_up)
      job.stops[at - 1].drop_off.extend(gone.drop_off)
    }
    :no_stops => job.stops.clear()
    :place_in_lower_case => job.stops[at].place = job.stops[at].place.lower_ascii()
    :urgency_in_upper_case => job.urgency = "RUSH"
    :missing_row => if not ways.is_empty() { _ = ways.remove(rng.below(ways.size)) }
  }
}

test "a job with slips is refused for a fault that it has, or else quoted" (seed: u64) {
  var rng = random.new(seed)
  for slip in Slip.all {
    var job = draw_job(edit rng), ways = draw_ways(edit rng)
    rates = draw_rates(peak_of(job), edit rng)
    make_slip(slip, edit job, edit ways, edit rng)
    compare_with_model(job, ways, rates)

    make_slip(Slip.all[rng.below(Slip.all.size)], edit job, edit ways, edit rng)
    compare_with_model(job, ways, rates)
  }
}

// The tests above would pass without ever meeting these, if a change to the draws lost them.
test "the draws often reach a tie, a full vehicle and a near miss" {
  var rng = random.new(1), ties = 0, full = 0, near_misses = 0
  for _ in 0..500 {
    job = draw_job(edit rng)
    ways = draw_ways(edit rng)
    peak = peak_of(job)
    rates = draw_rates(peak, edit rng)
    offers = rates.vehicles.filter_map(vehicle => offer_with(vehicle, job, ways, rates))
    best = offers.min_by(offer => offer.work) else continue
    chosen = rates.vehicles.first_where(vehicle => vehicle.name == best.vehicle) else continue
    if offers.count(offer => offer.work == best.work) > 1 { ties += 1 }
    if chosen.max_kg.units == peak.grams and peak.grams % 1000 != 0 { full += 1 }
    if rates.vehicles.any(vehicle => vehicle.max_kg.units == peak.grams - 1) { near_misses += 1 }
  }

  expect ties >= 25 and full >= 25 and near_misses >= 25
}

test "the slips often leave a parcel at its doorstep, as a job's only fault" {
  slip = each(Slip.parcel_between_any_entries, Slip.copied_place)
  var rng = random.new(1), left = 0
  for _ in 0..500 {
    var job = draw_job(edit rng), ways = draw_ways(edit rng)
    rates = draw_rates(peak_of(job), edit rng)
    make_slip(slip, edit job, edit ways, edit rng)
    faults = Set.of(faults_of(job, ways, rates))
    if faults.size == 1 and faults.all(fault => fault.contains("without leaving")) { left += 1 }
  }

  expect left >= 25
}

// Returns none if that's outside the day.
fn time_at(minute: Int) -> ClockTime? {
  if 0 <= minute < 1440 { ClockTime { since_midnight: minute } } else { none }
}

fn add_speeds(edit rates: Rates, edit rng: random.Rng) {
  rates.minutes = Minutes {
    per_stop: rng.below(5),
    per_floor: rng.below(3),
    per_ferry: rng.below(13),
  }

  rates.vehicles = rates.vehicles.map(vehicle => {
    Vehicle { ..vehicle, km_per_hour: KmPerHour.units(9000 + up_to(18_000, edit rng)) }
  })
}

// The limits are drawn close to one vehicle's timetable, so that a minute often decides.
fn add_times(edit job: Job, ways: [Way], edit rates: Rates, edit rng: random.Rng) {
  add_speeds(edit rates, edit rng)
  job.start = time_at(0)
  pacer = copy (rng.choice(rates.vehicles) else return)
  length = calls_with(pacer, job, ways, rates).last()?.departure else panic("a job has an entry")
  start = if rng.below(4) == 0 {
    min(1438 - length + rng.below(3), 1439)
  } else {
    up_to(1200, edit rng)
  }

  job.start = time_at(start)

  var doorstep = 0
  for at in 0..job.stops.size {
    if at > 0 and job.stops[at].place != job.stops[at - 1].place { doorstep += 1 }
    arrival = calls_with(pacer, job, ways, rates)[doorstep].arrival
    if rng.below(4) == 0 {
      job.stops[at].not_before = time_at(arrival - 10 + up_to(40, edit rng))
    }

    if rng.below(6) == 0 {
      job.stops[at].not_after = time_at(arrival - 1 + rng.below(4))
    }
  }

  var taken = calls_with(pacer, job, ways, rates)[doorstep].arrival - start
  if last_opening(job) is some(opens) and rng.below(2) == 0 { taken = max(taken, opens - start) }
  edit rush = rates.urgencies.get("rush") else panic("the rates have a rush")
  rush.within_minutes = max(taken - 1 + rng.below(3), 0)
}

test "a timed job's quote or refusal matches the model" (seed: u64) {
  var rng = random.new(seed)
  for _ in 0..10 {
    var job = draw_job(edit rng), rates = draw_rates(peak_of(job), edit rng)
    ways = draw_ways(edit rng)
    add_times(edit job, ways, edit rates, edit rng)
    compare_with_model(job, ways, rates)

    match rng.below(3) {
      0 => job.start = none
      1 => rates.minutes = none
      else => rates.vehicles = rates.vehicles.map(vehicle => {
        if rng.below(3) == 0 { Vehicle { ..vehicle, km_per_hour: none } } else { vehicle }
      })
    }

    compare_with_model(job, ways, rates)
  }
}

// Most entries open within half an hour of the rider's arrival, so that their order often decides.
fn add_openings(edit job: Job, ways: [Way], edit rates: Rates, edit rng: random.Rng) {
  add_speeds(edit rates, edit rng)
  job.start = time_at(up_to(1200, edit rng))
  pacer = rng.choice(rates.vehicles) else return
  for at in 0..job.stops.size {
    doorstep = job.stops[..at + 1].chunks_by(entry => entry.place[..]).size - 1
    arrival = calls_with(pacer, job, ways, rates)[doorstep].arrival
    if rng.below(4) > 0 {
      job.stops[at].not_before = time_at(arrival - 5 + rng.below(30))
    }
  }
}

test "a job whose entries open at different times matches the model" (seed: u64) {
  var rng = random.new(seed)
  for _ in 0..10 {
    var job = draw_job(edit rng), rates = draw_rates(peak_of(job), edit rng)
    ways = draw_ways(edit rng)
    add_openings(edit job, ways, edit rates, edit rng)
    compare_with_model(job, ways, rates)

    // A rush promises the minute at which the last doorstep opens, or one to either side of it.
    (some(start), some(opens)) = (job.start, last_opening(job)) else continue
    edit rush = rates.urgencies.get("rush") else panic("the rates have a rush")
    rush.within_minutes = max(opens - start.since_midnight - 1 + rng.below(3), 0)
    compare_with_model(Job { ..job, urgency: "rush" }, ways, rates)
  }
}

fn outcome_of(job: Job, ways: [Way], rates: Rates) -> Text {
  reports.as_text(quote(job, DistanceTable(ways), rates)) catch e { "{e}" }
}

test "speeds and a minimum don't change the quote or the refusal of a job with no times" (
  seed: u64,
) {
  var rng = random.new(seed)
  for slip in Slip.all {
    var job = draw_job(edit rng), ways = draw_ways(edit rng)
    var rates = draw_rates(peak_of(job), edit rng)
    if rng.below(2) == 0 { make_slip(slip, edit job, edit ways, edit rng) }
    without_speeds = outcome_of(job, ways, rates)
    add_speeds(edit rates, edit rng)
    expect outcome_of(job, ways, rates) == without_speeds

    rates.rider_minimum_per_hour = cents_up_to(1_000_000, edit rng)
    expect outcome_of(job, ways, rates) == without_speeds
  }
}

test "the timed draws often reach each way in which the clock decides" {
  var rng = random.new(1), seen = Map<Text, Int>()
  for _ in 0..2000 {
    var job = draw_job(edit rng), rates = draw_rates(peak_of(job), edit rng)
    ways = draw_ways(edit rng)
    untimed = rates.vehicles.filter_map(vehicle => offer_with(vehicle, job, ways, rates))
    usual = untimed.min_by(offer => offer.work) else continue
    add_times(edit job, ways, edit rates, edit rng)
    if faults_of(job, ways, rates).first() is some(fault) {
      seen.increment(if fault.contains("promises") { "opens too late" } else { "reversed times" })
      continue
    }

    offers = rates.vehicles.filter_map(vehicle => offer_with(vehicle, job, ways, rates))
    best = offers.min_by(offer => offer.work) else {
      reason = reason_for_no_offer(job, ways, rates)
      seen.increment(
        if reason.contains("midnight") { "past midnight" } else { "late at a doorstep" }
      )
      continue
    }

    if best.vehicle == usual.vehicle { continue }
    is_on_time = offers.any(offer => offer.vehicle == usual.vehicle)
    seen.increment(if is_on_time { "won by waiting less" } else { "won by speed" })
  }

  expect seen.size == 6 and seen.all((_, count) => count >= 25)
}

// Half of the minimums are within a few cents of what one vehicle's rider earns in an hour anyway.
fn add_minimum(job: Job, ways: [Way], edit rates: Rates, edit rng: random.Rng) {
  var cents: Int = up_to(12_000, edit rng)
  if rng.below(2) == 0
      and rng.choice(carriers_of(job, rates)) is some(pacer)
      and offer_with(pacer, job, ways, rates) is some(offer)
      and minutes_of(calls_with(pacer, job, ways, rates), job) is some(minutes)
      and minutes > 0 {
    cents = max(offer.pay * 60 / minutes - 1 + rng.below(4), 0)
  }

  rates.rider_minimum_per_hour = Euros.units(cents)
}

test "a job with an hourly minimum matches the model" (seed: u64) {
  var rng = random.new(seed)
  for _ in 0..10 {
    var job = draw_job(edit rng), rates = draw_rates(peak_of(job), edit rng)
    ways = draw_ways(edit rng)
    add_times(edit job, ways, edit rates, edit rng)
    add_minimum(job, ways, edit rates, edit rng)
    compare_with_model(job, ways, rates)
  }
}

test "the drawn minimums often reach each way in which a top-up decides" {
  var rng = random.new(1), seen = Map<Text, Int>()
  for _ in 0..3000 {
    var job = draw_job(edit rng), rates = draw_rates(peak_of(job), edit rng)
    ways = draw_ways(edit rng)
    add_times(edit job, ways, edit rates, edit rng)
    add_minimum(job, ways, edit rates, edit rng)
    if not faults_of(job, ways, rates).is_empty() { continue }

    offers = rates.vehicles.filter_map(vehicle => offer_with(vehicle, job, ways, rates))
    best = offers.min_by(offer => offer.fare) else continue
    if best.top_up == 0 { seen.increment("no top-up") }
    if best.top_up == 1 { seen.increment("a cent short") }
    if offers.any(offer => offer.work < best.work) { seen.increment("won by a smaller top-up") }
    if offers.any(offer => offer.fare == best.fare and offer.work != best.work) {
      seen.increment("tied by a top-up")
    }
  }

  expect seen.size == 4 and seen.all((_, count) => count >= 25)
}
