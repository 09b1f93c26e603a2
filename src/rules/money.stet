// What `quote` claims about the charges and the rider's pay.
import ../doorstep_charges { DoorstepCharge, DoorstepRates, charges_cents, is_charged_by }
import ../doorsteps { are_doorsteps_of }
import ../fares { Fare, Surcharge, Terms, top_up_cents, urgency_cents }
import ../jobs { Discount, Entry, Job, moves }
import ../offers { covered_minutes }
import ../rates { Rates }
import ../timings { Timing }
import ../units { Euros, percent_of_cents }
import ../vehicles { is_priced_by_rates }
import ./choice { route_of }

pub spec fn has_one_fee_per_doorstep(fare: Fare, entries: [Entry], stop_fee: Euros) -> Bool {
  fare.doorsteps.size == moves(entries).size + 1
    and every charge in fare.doorsteps { charge.stop_fee == stop_fee }
}

pub spec fn charges_each_doorstep(
  charges: [DoorstepCharge],
  entries: [Entry],
  rates: DoorstepRates,
) -> Bool {
  are_doorsteps_of(charges.map(charge => charge.doorstep), entries)
    and every charge in charges { is_charged_by(charge, rates) }
}

pub spec fn is_surcharged_by(fare: Fare, surcharge: Surcharge) -> Bool {
  fare.urgency.units
    == urgency_cents(fare.ride.total.units + charges_cents(fare.doorsteps), surcharge)
}

pub spec fn adds_up(fare: Fare) -> Bool {
  is_priced_by_rates(fare.ride, fare.ride.route_legs())
    and fare.total.units == charged_cents(fare) + fare.top_up.units
}

// The ride, the doorsteps and the urgency, of which the rider gets a share.
pub spec fn charged_cents(fare: Fare) -> Int {
  fare.ride.total.units + charges_cents(fare.doorsteps) + fare.urgency.units
}

pub spec fn discount_cents(total_cents: Int, discount: Discount) -> Int {
  min(percent_of_cents(total_cents, discount.percent) + discount.euros.units, total_cents)
}

pub spec fn is_topped_up_by(fare: Fare, timing: Timing?, terms: Terms) -> Bool {
  minutes = covered_minutes(fare.ride.vehicle, route_of(fare), timing)
  fare.top_up.units == top_up_cents(charged_cents(fare), minutes, terms)
}

// This goes by the job's start and the quote's own times, and doesn't round.
pub spec fn meets_minimum(
  pay_cents: Int,
  charges: [DoorstepCharge],
  job: Job,
  rates: Rates,
) -> Bool {
  start = job.start else return true
  per_hour = rates.rider_minimum_per_hour else return true
  charges.last() is some(charge)
    and charge.stay is some(stay)
    and pay_cents * 60 >= per_hour.units * (stay.departure.since_midnight - start.since_midnight)
}
