// Prices a job for the customer and for the rider.
import ./distances { DistanceTable }
import ./doorstep_charges { all_doorsteps_cents, charges_cents, price_doorsteps }
import ./fares { Fare, Surcharge }
import ./jobs { Discount, Entry, Job, Parcels }
import ./offers { NothingCarries, Offer, cheapest_offer, work_cents }
import ./rates { Rates, find_surcharge, surcharge_of, terms_of }
import ./routes { are_legs_of, is_peak_of, plan_route }
import ./rules/choice {
  fits, fitting_ride_takes_each_parcel, is_cheapest_on_time, nothing_fits, takes_each_parcel,
}
import ./rules/money {
  adds_up, charged_cents, charges_each_doorstep, discount_cents, has_one_fee_per_doorstep,
  is_surcharged_by, is_topped_up_by, meets_minimum,
}
import ./rules/refusals { can_be_done, is_sound, is_too_large, is_too_late }
import ./rules/times {
  arrives_within, follows_timetable, has_least_waiting, keeps_each_slot, takes_entries_in_order,
  timetable_keeps_each_slot, timetable_waits_for_each_entry,
}
import ./timetables { Late }
import ./timings {
  Timing, check_promise, last_doorstep_decides_promise, opens_by_promise, timing_from, timing_of,
}
import ./trips { handles_each_parcel_once }
import ./units { Euros, SignedEuros, TooLarge, overflows, percent_of_cents, share_of }
import ./vehicles { carries, have_speeds }

pub data Quote {
  fare: Fare,
  discount: Euros,
  price: Euros,  // what the customer pays
  rider_pay: Euros,
  cooperative: SignedEuros,  // what's left of the price, which a deep discount makes negative
}

pub fn quote(job: Job, distance_table: DistanceTable, rates: Rates) -> Quote {
  spec asked = surcharge_of(rates, job.urgency)
  spec clock = timing_from(job.start, asked.within_minutes, rates.minutes)

  claim never panics
  claim terminates
  claim if succeeds { is_sound(job, distance_table, rates) }
  claim if is_sound(job, distance_table, rates) { succeeds or fails Late(_) or fails TooLarge(_) }
  claim if fails Late(_) {
    is_too_late(job.stops, job.parcels, clock, distance_table, rates.vehicles)
  }

  claim if fails TooLarge(_) {
    is_too_large(job.stops, job.parcels, clock, asked, distance_table, rates)
  }

  claim if succeeds { handles_each_parcel_once(job.stops, job.parcels) }
  claim if succeeds {
    are_legs_of(result.fare.ride.route_legs(), job.stops, job.parcels, distance_table)
  }

  claim if succeeds {
    is_peak_of(result.fare.peak_load, result.fare.ride.route_legs())
  }

  claim if succeeds {
    is_cheapest_on_time(result.fare, job.stops, job.parcels, clock, asked, rates)
  }

  claim if succeeds { follows_timetable(result.fare, clock) }
  claim if succeeds { takes_entries_in_order(result.fare.doorsteps, job.stops) }
  claim if fails NothingCarries(_) { nothing_fits(rates.vehicles, job.stops, job.parcels) }
  claim if succeeds {
    has_one_fee_per_doorstep(result.fare, job.stops, rates.doorstep.stop_fee)
  }

  claim if succeeds {
    charges_each_doorstep(result.fare.doorsteps, job.stops, rates.doorstep)
  }

  claim if succeeds {
    adds_up(result.fare) and result.price == result.fare.total - result.discount
  }

  claim if succeeds {
    is_surcharged_by(result.fare, surcharge_of(rates, job.urgency))
  }

  claim if succeeds {
    result.discount.units == discount_cents(result.fare.total.units, job.discount)
  }

  claim if succeeds { result.rider_pay + result.cooperative == result.price }
  claim if succeeds {
    result.rider_pay.units
      == percent_of_cents(charged_cents(result.fare), rates.rider_percent)
        + result.fare.top_up.units
  }

  // No rider is paid under the minimum, and no customer pays a cent of top-up that isn't needed.
  claim if succeeds {
    meets_minimum(result.rider_pay.units, result.fare.doorsteps, job, rates)
  }

  claim if succeeds and result.fare.top_up > 0 {
    not meets_minimum(result.rider_pay.units - 1, result.fare.doorsteps, job, rates)
  }

  claim if succeeds and (job.start is none or rates.rider_minimum_per_hour is none) {
    result.fare.top_up == 0
  }

  // No parcel is left out of the price, and no rider comes for one that the bike can't take.
  claim if succeeds { takes_each_parcel(result.fare.ride, job.stops, job.parcels) }

  // No rider is late for an entry or a rush, or leaves before an entry is ready.
  claim if succeeds { keeps_each_slot(result.fare.doorsteps, job.stops) }
  claim if succeeds and asked.within_minutes is some(allowed) {
    arrives_within(result.fare.doorsteps, job, allowed)
  }

  // No customer pays for an urgency whose promised time passes before the last doorstep opens.
  claim if succeeds { opens_by_promise(job.stops, job.start, asked.within_minutes) }

  // No rider is left short of time for a wait, and no customer pays for a minute that isn't needed.
  claim if succeeds { has_least_waiting(result.fare.doorsteps, job.stops) }

  // The customer is never paid to take a job, and only a discount can cost the cooperative money.
  claim if succeeds { 0 <= result.price <= result.fare.total }
  claim if succeeds and job.discount == Discount {} { result.rider_pay <= result.price }

  surcharge = find_surcharge(rates, job.urgency)
  timing = timing_of(job.start, job.stops, surcharge.within_minutes, rates.minutes, rates.vehicles)
  fare = fare_for(job.stops, job.parcels, timing, surcharge, distance_table, rates)
  proof fitting_ride_takes_each_parcel(fare.ride, job.stops, job.parcels)
  proof timetable_keeps_each_slot(fare, job.stops, timing)
  proof timetable_waits_for_each_entry(fare, job.stops, timing)
  rider_pay = share_of(fare.total - fare.top_up, rates.rider_percent) + fare.top_up
  discount = discount_on(fare.total, job.discount)
  price = fare.total - discount
  Quote { fare, discount, price, rider_pay, cooperative: price - rider_pay }
}

// This isn't given the whole job, so that the discount can't affect the vehicle or the rider's pay.
fn fare_for(
  entries: [Entry],
  parcels: Parcels,
  timing: Timing?,
  surcharge: Surcharge,
  distance_table: DistanceTable,
  rates: Rates,
) -> Fare {
  proved require timing is none or have_speeds(rates.vehicles)

  spec is_possible = can_be_done(entries, parcels, distance_table, rates.vehicles)
    and opens_by_promise(entries, timing?.start, timing?.within_minutes)
  claim if succeeds { is_possible }
  claim if is_possible { succeeds or fails Late(_) or fails TooLarge(_) }
  claim if fails Late(_) {
    is_too_late(entries, parcels, timing, distance_table, rates.vehicles)
  }

  claim if fails TooLarge(_) {
    is_too_large(entries, parcels, timing, surcharge, distance_table, rates)
  }

  claim if succeeds {
    are_legs_of(result.ride.route_legs(), entries, parcels, distance_table)
  }

  claim if succeeds { is_peak_of(result.peak_load, result.ride.route_legs()) }
  claim if succeeds {
    is_cheapest_on_time(result, entries, parcels, timing, surcharge, rates)
  }

  claim if succeeds { follows_timetable(result, timing) }
  claim if fails NothingCarries(_) { nothing_fits(rates.vehicles, entries, parcels) }
  claim if succeeds {
    has_one_fee_per_doorstep(result, entries, rates.doorstep.stop_fee)
  }

  claim if succeeds {
    charges_each_doorstep(result.doorsteps, entries, rates.doorstep)
  }

  claim if succeeds { adds_up(result) and is_surcharged_by(result, surcharge) }
  claim if succeeds { is_topped_up_by(result, timing, terms_of(rates, surcharge)) }

  route = plan_route(entries, parcels, distance_table)
  if timing is some(timed) {
    proof last_doorstep_decides_promise(route.doorsteps, entries, timed)
    check_promise(route.doorsteps[route.doorsteps.size - 1], timed)
  }

  prove every vehicle in rates.vehicles {
    carries(vehicle, route.legs) == fits(vehicle, entries, parcels)
  }

  terms = terms_of(rates, surcharge)
  Offer { ride, stays, totals } = cheapest_offer(rates.vehicles, route, timing, terms)
  prove not overflows(all_doorsteps_cents(route.doorsteps, stays, rates.doorstep))
  charges = price_doorsteps(route.doorsteps, stays, rates.doorstep)
  prove ride.total.units + charges_cents(charges) == work_cents(ride.vehicle, route, timing, terms)
  Fare {
    peak_load: route.peak_load(),
    ride,
    doorsteps: charges,
    urgency: totals.urgency,
    top_up: totals.top_up,
    total: totals.fare,
  }
}

// A voucher that's worth more than the rest of the fare makes the job free, and isn't paid out.
fn discount_on(total: Euros, discount: Discount) -> Euros {
  claim result <= total
  claim result.units == discount_cents(total.units, discount)

  share = share_of(total, discount.percent)
  share + min(discount.euros, total - share)
}

pub proof fn discounts_never_change_rider_pay(
  job: Job,
  discount: Discount,
  distance_table: DistanceTable,
  rates: Rates,
) {
  require quote(job, distance_table, rates) succeeds

  spec other = Job { ..job, discount }
  claim quote(other, distance_table, rates) succeeds
  claim quote(other, distance_table, rates).rider_pay == quote(job, distance_table, rates).rider_pay
}

// So the lowest fare also gives the lowest price, after discounts and rounding.
pub proof fn lower_fare_never_costs_more(less: Euros, more: Euros, discount: Discount) {
  require less <= more

  claim less - discount_on(less, discount) <= more - discount_on(more, discount)
}
