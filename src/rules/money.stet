// What `quote` claims about the charges and the rider's pay.
import ../doorstep_charges { DoorstepRates, charges_cents, is_charged_by }
import ../fares { Fare, Surcharge, Terms, top_up_cents, urgency_cents }
import ../jobs { Discount, Job }
import ../offers { covered_minutes }
import ../rates { Rates, surcharge_of, terms_of }
import ../timings { Timing }
import ../units { Euros, Share, percent_of_cents }
import ../vehicles { is_priced_by_rates }
import ./choice { route_of }

pub spec fn terms_for(job: Job, rates: Rates) -> Terms {
  terms_of(rates, surcharge_of(rates, job.urgency))
}

// Each doorstep has one stop fee, and its stairs and waiting.
pub spec fn charges_each_doorstep(fare: Fare, rates: DoorstepRates) -> Bool {
  every charge in fare.doorsteps { is_charged_by(charge, rates) }
}

pub spec fn is_surcharged_by(fare: Fare, surcharge: Surcharge) -> Bool {
  fare.urgency.units
    == urgency_cents(fare.ride.total.units + charges_cents(fare.doorsteps), surcharge)
}

pub spec fn adds_up(fare: Fare) -> Bool {
  is_priced_by_rates(fare.ride, fare.ride.route_legs())
    and fare.total.units == charged_cents(fare) + fare.top_up.units
}

// The ride, the doorsteps and the urgency, of which the rider gets a share.
spec fn charged_cents(fare: Fare) -> Int {
  fare.ride.total.units + charges_cents(fare.doorsteps) + fare.urgency.units
}

pub spec fn discount_cents(total: Euros, discount: Discount) -> Int {
  min(percent_of_cents(total.units, discount.percent) + discount.euros.units, total.units)
}

pub spec fn is_topped_up_by(fare: Fare, timing: Timing?, terms: Terms) -> Bool {
  minutes = covered_minutes(fare.ride.vehicle, route_of(fare), timing)
  fare.top_up.units == top_up_cents(charged_cents(fare), minutes, terms)
}

pub spec fn pay_cents(fare: Fare, rider_percent: Share) -> Int {
  percent_of_cents(charged_cents(fare), rider_percent) + fare.top_up.units
}

// This goes by the job's start and the quote's own times, and doesn't round. With no start or no
// minimum any pay meets it, so no top-up is ever needed.
pub spec fn meets_minimum(cents: Int, fare: Fare, job: Job, rates: Rates) -> Bool {
  start = job.start else return true
  per_hour = rates.rider_minimum_per_hour else return true
  fare.doorsteps.last() is some(charge)
    and charge.stay is some(stay)
    and cents * 60 >= per_hour.units * (stay.departure.since_midnight - start.since_midnight)
}
