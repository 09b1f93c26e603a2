// Compares whole quotes and refusals with the slow model's, on drawn jobs.
import random
import ./distances { DistanceTable, Way }
import ./draws {
  Slip, add_minimum, add_openings, add_speeds, add_times, cents_up_to, draw_job, draw_rates,
  draw_ways, make_slip,
}
import ./jobs { Job }
import ./model { Line, faults_of, last_opening, offer_with, peak_of, reason_for_no_offer }
import ./quotes { quote }
import ./rates { Rates }
import ./reports
import ./units { SignedEuros }
import ./vehicles { Vehicle }

fn compare_with_model(job: Job, ways: [Way], rates: Rates) {
  faults = faults_of(job, ways, rates)
  if not faults.is_empty() {
    expect faults.has(refusal_of(job, ways, rates))
    return
  }

  offers = rates.vehicles.filter_map(vehicle => offer_with(vehicle, job, ways, rates))
  best = offers.min_by(offer => offer.fare) else {
    expect refusal_of(job, ways, rates) == reason_for_no_offer(job, ways, rates)
    return
  }

  priced = quote(job, DistanceTable(ways), rates)
  expect priced.fare.ride.vehicle.name == best.vehicle
  expect priced.price.units == best.price and priced.rider_pay.units == best.pay
  expect priced.fare.top_up.units == best.top_up
  expect offers.all(offer => offer.price >= best.price)

  report = reports.as_text(priced)
  (charges, some(totals)) = report.cut_text("\n\n") else panic("the report has no totals")
  expect charges.lines().map(read_line) == best.lines
  expect charges.lines().sum(line => read_line(line).1) == priced.price.units
  expect totals.lines().map(read_line) == [
    ("Customer's price (EUR)", best.price),
    ("Rider's pay", best.pay),
    ("Left for the cooperative", best.price - best.pay),
  ]
}

fn read_line(text: Str) -> Line {
  (words, some(last)) = text.cut_last(' ') else panic("the line has only one word")
  amount = SignedEuros.read(last) else panic("the line has no amount")
  (words.trim_end(), amount.units)
}

fn refusal_of(job: Job, ways: [Way], rates: Rates) -> Text {
  _ = quote(job, DistanceTable(ways), rates) catch e { return "{e}" }
  "it was quoted"
}

fn outcome_of(job: Job, ways: [Way], rates: Rates) -> Text {
  reports.as_text(quote(job, DistanceTable(ways), rates)) catch e { "{e}" }
}

test "a quote and its printed lines match the model" (seed: u64) {
  var rng = random.new(seed)
  for _ in 0..20 {
    job = draw_job(edit rng)
    ways = draw_ways(edit rng)
    rates = draw_rates(peak_of(job), edit rng)
    expect faults_of(job, ways, rates).is_empty()
    compare_with_model(job, ways, rates)
  }
}

test "a job with slips is refused for a fault that it has, or else quoted" (seed: u64) {
  var rng = random.new(seed)
  for slip in Slip.all {
    var job = draw_job(edit rng), ways = draw_ways(edit rng)
    rates = draw_rates(peak_of(job), edit rng)
    make_slip(slip, edit job, edit ways, edit rng)
    compare_with_model(job, ways, rates)

    make_slip(Slip.all[rng.below(Slip.all.size)], edit job, edit ways, edit rng)
    compare_with_model(job, ways, rates)
  }
}

test "a timed job's quote or refusal matches the model" (seed: u64) {
  var rng = random.new(seed)
  for _ in 0..10 {
    var job = draw_job(edit rng), rates = draw_rates(peak_of(job), edit rng)
    ways = draw_ways(edit rng)
    add_times(edit job, ways, edit rates, edit rng)
    compare_with_model(job, ways, rates)

    match rng.below(3) {
      0 => job.start = none
      1 => rates.minutes = none
      else => rates.vehicles = rates.vehicles.map(vehicle => {
        if rng.below(3) == 0 { Vehicle { ..vehicle, km_per_hour: none } } else { vehicle }
      })
    }

    compare_with_model(job, ways, rates)
  }
}

test "a job whose entries open at different times matches the model" (seed: u64) {
  var rng = random.new(seed)
  for _ in 0..10 {
    var job = draw_job(edit rng), rates = draw_rates(peak_of(job), edit rng)
    ways = draw_ways(edit rng)
    add_openings(edit job, ways, edit rates, edit rng)
    compare_with_model(job, ways, rates)

    // A rush promises the minute at which the last doorstep opens, or one to either side of it.
    (some(start), some(opens)) = (job.start, last_opening(job)) else continue
    edit rush = rates.urgencies.get("rush") else panic("the rates have a rush")
    rush.within_minutes = max(opens - start.since_midnight - 1 + rng.below(3), 0)
    compare_with_model(Job { ..job, urgency: "rush" }, ways, rates)
  }
}

test "a job with an hourly minimum matches the model" (seed: u64) {
  var rng = random.new(seed)
  for _ in 0..10 {
    var job = draw_job(edit rng), rates = draw_rates(peak_of(job), edit rng)
    ways = draw_ways(edit rng)
    add_times(edit job, ways, edit rates, edit rng)
    add_minimum(job, ways, edit rates, edit rng)
    compare_with_model(job, ways, rates)
  }
}

test "speeds and a minimum don't change the quote or the refusal of a job with no times" (
  seed: u64,
) {
  var rng = random.new(seed)
  for slip in Slip.all {
    var job = draw_job(edit rng), ways = draw_ways(edit rng)
    var rates = draw_rates(peak_of(job), edit rng)
    if rng.below(2) == 0 { make_slip(slip, edit job, edit ways, edit rng) }
    without_speeds = outcome_of(job, ways, rates)
    add_speeds(edit rates, edit rng)
    expect outcome_of(job, ways, rates) == without_speeds

    rates.rider_minimum_per_hour = cents_up_to(1_000_000, edit rng)
    expect outcome_of(job, ways, rates) == without_speeds
  }
}
