// Compares whole quotes and refusals with the slow model's, on drawn jobs.
import random
import ./distances { DistanceTable }
import ./draws {
  Slip, add_minimum, add_openings, add_speeds, add_times, cents_up_to, draw_sample, make_slip,
  promise_about,
}
import ./model { Line, Sample, faults_of, last_opening, offers_for, reason_for_no_offer }
import ./quotes { Quote, quote }
import ./reports
import ./units { SignedEuros }
import ./vehicles { Vehicle }

fn quote_for(sample: Sample) -> Quote {
  quote(sample.job, DistanceTable(sample.ways), sample.rates)
}

fn compare_with_model(sample: Sample) {
  faults = faults_of(sample)
  if not faults.is_empty() {
    expect faults.has(refusal_of(sample))
    return
  }

  offers = offers_for(sample)
  best = offers.min_by(offer => offer.fare) else {
    expect refusal_of(sample) == reason_for_no_offer(sample)
    return
  }

  priced = quote_for(sample)
  expect priced.fare.ride.vehicle.name == best.vehicle
  expect priced.price.units == best.price and priced.rider_pay.units == best.pay
  expect priced.fare.top_up.units == best.top_up
  expect offers.all(offer => offer.price >= best.price)

  report = reports.as_text(priced)
  (charges, some(totals)) = report.cut_text("\n\n") else panic("the report has no totals")
  expect charges.lines().map(read_line) == best.lines
  expect charges.lines().sum(line => read_line(line).1) == priced.price.units
  expect totals.lines().map(read_line) == [
    ("Customer's price (EUR)", best.price),
    ("Rider's pay", best.pay),
    ("Left for the cooperative", best.price - best.pay),
  ]
}

fn read_line(text: Str) -> Line {
  (words, some(last)) = text.cut_last(' ') else panic("the line has only one word")
  amount = SignedEuros.read(last) else panic("the line has no amount")
  (words.trim_end(), amount.units)
}

fn refusal_of(sample: Sample) -> Text {
  _ = quote_for(sample) catch e { return "{e}" }
  "it was quoted"
}

fn outcome_of(sample: Sample) -> Text {
  reports.as_text(quote_for(sample)) catch e { "{e}" }
}

test "a quote and its printed lines match the model" (seed: u64) {
  var rng = random.new(seed)
  for _ in 0..20 {
    sample = draw_sample(edit rng)
    expect faults_of(sample).is_empty()
    compare_with_model(sample)
  }
}

test "a job with slips is refused for a fault that it has, or else quoted" (seed: u64) {
  var rng = random.new(seed)
  for slip in Slip.all {
    var sample = draw_sample(edit rng)
    make_slip(slip, edit sample, edit rng)
    compare_with_model(sample)

    make_slip(Slip.all[rng.below(Slip.all.size)], edit sample, edit rng)
    compare_with_model(sample)
  }
}

test "a timed job's quote or refusal matches the model" (seed: u64) {
  var rng = random.new(seed)
  for _ in 0..10 {
    var sample = draw_sample(edit rng)
    add_times(edit sample, edit rng)
    compare_with_model(sample)

    match rng.below(3) {
      0 => sample.job.start = none
      1 => sample.rates.minutes = none
      else => sample.rates.vehicles = sample.rates.vehicles.map(vehicle => {
        if rng.below(3) == 0 { Vehicle { ..vehicle, km_per_hour: none } } else { vehicle }
      })
    }

    compare_with_model(sample)
  }
}

test "a job whose entries open at different times matches the model" (seed: u64) {
  var rng = random.new(seed)
  for _ in 0..10 {
    var sample = draw_sample(edit rng)
    add_openings(edit sample, edit rng)
    compare_with_model(sample)

    // A rush promises the minute at which the last doorstep opens, or one to either side of it.
    (some(start), some(opens)) = (sample.job.start, last_opening(sample.job)) else continue
    promise_about(opens - start.since_midnight, edit sample, edit rng)
    sample.job.urgency = "rush"
    compare_with_model(sample)
  }
}

test "a job with an hourly minimum matches the model" (seed: u64) {
  var rng = random.new(seed)
  for _ in 0..10 {
    var sample = draw_sample(edit rng)
    add_times(edit sample, edit rng)
    add_minimum(edit sample, edit rng)
    compare_with_model(sample)
  }
}

test "speeds and a minimum don't change the quote or the refusal of a job with no times" (
  seed: u64,
) {
  var rng = random.new(seed)
  for slip in Slip.all {
    var sample = draw_sample(edit rng)
    if rng.below(2) == 0 { make_slip(slip, edit sample, edit rng) }
    without_speeds = outcome_of(sample)
    add_speeds(edit sample, edit rng)
    expect outcome_of(sample) == without_speeds

    sample.rates.rider_minimum_per_hour = cents_up_to(1_000_000, edit rng)
    expect outcome_of(sample) == without_speeds
  }
}
