// What a job comes to before any discount: its work, which is the ride and the doorsteps, its
// urgency, and any top-up to the rider's hourly minimum.
import ./doorstep_charges { DoorstepCharge, DoorstepRates }
import ./jobs { Load }
import ./units {
  Count, Euros, Percent, Share, add, for_minutes, hourly_cents, overflows, percent_of,
  percent_of_cents, share_of,
}
import ./vehicles { Ride }

pub data Fare {
  peak_load: Load,
  ride: Ride,
  doorsteps: List<DoorstepCharge>,
  urgency: Euros,
  top_up: Euros = 0,  // brings the rider's pay up to the hourly minimum
  total: Euros,
}

// A percentage of the ride and the doorsteps, and a fixed amount on top.
pub data Surcharge {
  percent: Percent = 0,
  euros: Euros = 0,
  within_minutes: Count? = none,  // from the start until the rider reaches the last doorstep
}

// What a job's fare goes by, whichever vehicle does it.
pub data Terms {
  doorstep: DoorstepRates,
  surcharge: Surcharge,
  rider_percent: Share,
  minimum_per_hour: Euros?,
}

pub data Totals { urgency: Euros, top_up: Euros, fare: Euros }

// `minutes` are those that the hourly minimum covers.
pub fn totals_for(work: Euros, minutes: Count, terms: Terms) -> Totals {
  claim fails == overflows(fare_cents(work.units, minutes, terms))
  claim if succeeds { are_totals_of(result, work.units, minutes, terms) }

  urgency = terms.surcharge.on(work)
  charged = add(work, urgency)
  top_up = top_up_for(charged, minutes, terms)
  Totals { urgency, top_up, fare: add(charged, top_up) }
}

// How far the rider's share of what's charged falls short of the minimum.
fn top_up_for(charged: Euros, minutes: Count, terms: Terms) -> Euros {
  per_hour = terms.minimum_per_hour else return 0
  max(for_minutes(per_hour, minutes) - share_of(charged, terms.rider_percent), 0)
}

fn Surcharge.on(self, amount: Euros) -> Euros { add(percent_of(amount, @percent), @euros) }

// So with no minimum, the lowest fare is the one with the least work, and two fares only
// tie if their work does.
pub proof fn less_work_has_a_lower_fare(
  a: Euros,
  b: Euros,
  a_minutes: Count,
  b_minutes: Count,
  terms: Terms,
) {
  claim if a <= b {
    urgency_cents(a.units, terms.surcharge) <= urgency_cents(b.units, terms.surcharge)
  }

  claim if terms.minimum_per_hour is none {
    (fare_cents(a.units, a_minutes, terms) < fare_cents(b.units, b_minutes, terms)) == (a < b)
  }
}

pub spec fn are_totals_of(totals: Totals, work: Int, minutes: Int, terms: Terms) -> Bool {
  totals.urgency.units == urgency_cents(work, terms.surcharge)
    and totals.top_up.units == top_up_cents(work + totals.urgency.units, minutes, terms)
    and totals.fare.units == fare_cents(work, minutes, terms)
}

pub spec fn fare_cents(work: Int, minutes: Int, terms: Terms) -> Int {
  charged = work + urgency_cents(work, terms.surcharge)
  charged + top_up_cents(charged, minutes, terms)
}

pub spec fn top_up_cents(charged: Int, minutes: Int, terms: Terms) -> Int {
  per_hour = terms.minimum_per_hour else return 0
  max(hourly_cents(per_hour, minutes) - percent_of_cents(charged, terms.rider_percent), 0)
}

pub spec fn urgency_cents(work: Int, surcharge: Surcharge) -> Int {
  percent_of_cents(work, surcharge.percent) + surcharge.euros.units
}
