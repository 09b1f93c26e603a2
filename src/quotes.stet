// Prices a job for the customer and for the rider. The claims on `quote` are the rules that users
// rely on, and src/rules/ defines their terms.
import ./distances { DistanceTable }
import ./doorstep_charges { all_doorsteps_cents, charges_cents, price_doorsteps }
import ./fares { Fare, Terms }
import ./jobs { Discount, Job }
import ./offers {
  NothingCarries, Offer, can_do, cheapest_offer, fare_cents_on, is_cheapest, work_cents,
}
import ./rates { Rates, find_surcharge, surcharge_of, terms_of }
import ./routes { Route, is_peak_of, plan_route }
import ./rules/choice {
  fits, fitting_ride_takes_each_parcel, is_cheapest_on_time, is_route_of, route_of,
  takes_each_parcel,
}
import ./rules/money {
  adds_up, charges_each_doorstep, discount_cents, is_surcharged_by, is_topped_up_by, meets_minimum,
  pay_cents, terms_for,
}
import ./rules/refusals { fare_overflows, is_sound, is_too_large, is_too_late, nothing_fits }
import ./rules/times {
  follows_timetable, has_least_waiting, keeps_each_slot, keeps_promise, takes_entries_in_order,
  timetable_keeps_each_slot, timetable_waits_for_each_entry, timing_for,
}
import ./timetables { Late }
import ./timings { Timing, check_promise, last_doorstep_decides_promise, timing_of }
import ./units { Euros, SignedEuros, TooLarge, overflows, share_of }
import ./vehicles { Vehicle, carries, have_speeds }

pub data Quote {
  fare: Fare,
  discount: Euros,
  price: Euros,  // what the customer pays
  rider_pay: Euros,
  cooperative: SignedEuros,  // what's left of the price, which a deep discount makes negative
}

pub fn quote(job: Job, distance_table: DistanceTable, rates: Rates) -> Quote {
  claim never panics
  claim terminates

  // Which jobs are refused, and why. A sound job handles each parcel once, and its last doorstep
  // opens by any time that its urgency promises.
  claim if succeeds { is_sound(job, distance_table, rates) }
  claim if is_sound(job, distance_table, rates) { succeeds or fails Late(_) or fails TooLarge(_) }
  claim if fails NothingCarries(_) { nothing_fits(rates.vehicles, job) }
  claim if fails Late(_) { is_too_late(job, distance_table, rates) }
  claim if fails TooLarge(_) { is_too_large(job, distance_table, rates) }

  // The route and the vehicle.
  claim if succeeds { is_route_of(route_of(result.fare), job, distance_table) }
  claim if succeeds {
    is_peak_of(result.fare.peak_load, result.fare.ride.route_legs())
  }

  claim if succeeds { is_cheapest_on_time(result.fare, job, rates) }

  // The times.
  claim if succeeds { follows_timetable(result.fare, timing_for(job, rates)) }
  claim if succeeds { takes_entries_in_order(result.fare, job) }

  // The charges, and the price. Each of the route's doorsteps has one stop fee.
  claim if succeeds { charges_each_doorstep(result.fare, rates.doorstep) }
  claim if succeeds {
    is_surcharged_by(result.fare, surcharge_of(rates, job.urgency))
  }

  claim if succeeds { adds_up(result.fare) }
  claim if succeeds {
    result.discount.units == discount_cents(result.fare.total, job.discount)
  }

  claim if succeeds { result.price == result.fare.total - result.discount }

  // The rider's pay.
  claim if succeeds {
    is_topped_up_by(result.fare, timing_for(job, rates), terms_for(job, rates))
  }

  claim if succeeds {
    result.rider_pay.units == pay_cents(result.fare, rates.rider_percent)
  }

  claim if succeeds { result.rider_pay + result.cooperative == result.price }

  // The rest are harms that must never happen. They overlap the claims above, but stand alone
  // because they don't go by how a quote is worked out, and so would catch a slip in a rule.

  // No parcel is left out of the price, and no rider comes for one that the bike can't take.
  claim if succeeds { takes_each_parcel(result.fare.ride, job) }

  // No rider is late for an entry or a rush, or leaves before an entry is ready.
  claim if succeeds {
    keeps_each_slot(result.fare, job) and keeps_promise(result.fare, job, rates)
  }

  // No rider is left short of time for a wait, and no customer pays for a minute that isn't needed.
  claim if succeeds { has_least_waiting(result.fare, job) }

  // No rider is paid under the minimum, and no customer pays a cent of top-up that isn't needed.
  claim if succeeds {
    meets_minimum(result.rider_pay.units, result.fare, job, rates)
  }

  claim if succeeds and result.fare.top_up > 0 {
    not meets_minimum(result.rider_pay.units - 1, result.fare, job, rates)
  }

  // The customer is never paid to take a job, and only a discount can cost the cooperative money.
  claim if succeeds { 0 <= result.price <= result.fare.total }
  claim if succeeds and job.discount == Discount {} { result.rider_pay <= result.price }

  // Each of these steps may refuse the job, so their order decides which of several faults is
  // reported. None is given the discount, so it can't affect the vehicle or the rider's pay.
  surcharge = find_surcharge(rates, job.urgency)
  timing = timing_of(job.start, job.stops, surcharge.within_minutes, rates.minutes, rates.vehicles)
  route = plan_route(job.stops, job.parcels, distance_table)
  proof last_doorstep_decides_promise(route.doorsteps, job.stops, timing)
  check_promise(route.doorsteps[route.doorsteps.size - 1], timing)
  prove every vehicle in rates.vehicles { carries(vehicle, route.legs) == fits(vehicle, job) }
  fare = cheapest_fare(rates.vehicles, route, timing, terms_of(rates, surcharge))

  proof fitting_ride_takes_each_parcel(fare.ride, job)
  proof timetable_keeps_each_slot(fare, job, timing)
  proof timetable_waits_for_each_entry(fare, job, timing)

  rider_pay = share_of(fare.total - fare.top_up, rates.rider_percent) + fare.top_up
  discount = discount_on(fare.total, job.discount)
  price = fare.total - discount
  Quote { fare, discount, price, rider_pay, cooperative: price - rider_pay }
}

// Itemizes the cheapest offer.
fn cheapest_fare(fleet: [Vehicle], route: Route, timing: Timing?, terms: Terms) -> Fare {
  proved require timing is none or have_speeds(fleet)
  proved require route.doorsteps.size == route.legs.size + 1

  claim if fails NothingCarries(_) {
    not any vehicle in fleet { carries(vehicle, route.legs) }
  }

  claim if fails Late(_) {
    (any vehicle in fleet { carries(vehicle, route.legs) })
      and not any vehicle in fleet { can_do(vehicle, route, timing) }
  }

  claim if fails TooLarge(_) { fare_overflows(fleet, route, timing, terms) }
  claim if succeeds {
    route_of(result) == route and is_peak_of(result.peak_load, route.legs)
  }

  claim if succeeds {
    is_cheapest(result.ride.vehicle, fleet, route, timing, terms)
  }

  claim if succeeds {
    result.total.units == fare_cents_on(result.ride.vehicle, route, timing, terms)
  }

  claim if succeeds { follows_timetable(result, timing) }
  claim if succeeds {
    charges_each_doorstep(result, terms.doorstep) and adds_up(result)
  }

  claim if succeeds { is_surcharged_by(result, terms.surcharge) }
  claim if succeeds { is_topped_up_by(result, timing, terms) }

  Offer { ride, stays, totals } = cheapest_offer(fleet, route, timing, terms)
  prove not overflows(all_doorsteps_cents(route.doorsteps, stays, terms.doorstep))
  charges = price_doorsteps(route.doorsteps, stays, terms.doorstep)
  prove ride.total.units + charges_cents(charges) == work_cents(ride.vehicle, route, timing, terms)
  Fare {
    peak_load: route.peak_load(),
    ride,
    doorsteps: charges,
    urgency: totals.urgency,
    top_up: totals.top_up,
    total: totals.fare,
  }
}

// A voucher that's worth more than the rest of the fare makes the job free, and isn't paid out.
fn discount_on(total: Euros, discount: Discount) -> Euros {
  claim result <= total
  claim result.units == discount_cents(total, discount)

  share = share_of(total, discount.percent)
  share + min(discount.euros, total - share)
}

pub proof fn discounts_never_change_rider_pay(
  job: Job,
  discount: Discount,
  distance_table: DistanceTable,
  rates: Rates,
) {
  require quote(job, distance_table, rates) succeeds

  spec other = Job { ..job, discount }
  claim quote(other, distance_table, rates) succeeds
  claim quote(other, distance_table, rates).rider_pay == quote(job, distance_table, rates).rider_pay
}

// So the lowest fare also gives the lowest price, after discounts and rounding.
pub proof fn lower_fare_never_costs_more(less: Euros, more: Euros, discount: Discount) {
  require less <= more

  claim less - discount_on(less, discount) <= more - discount_on(more, discount)
}
