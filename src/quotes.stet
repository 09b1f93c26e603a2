// Prices a job for the customer and for the rider.
import ./distances { DistanceTable }
import ./doorstep_charges {
  DoorstepCharge, DoorstepRates, all_doorsteps_cents, charges_cents, is_charged_by, price_doorsteps,
}
import ./doorsteps { Stay, are_doorsteps_of, entry_has_doorstep }
import ./fares { Fare, Surcharge, Terms, top_up_cents, urgency_cents }
import ./jobs { Discount, Entry, Job, Parcels, doorstep_number, moves }
import ./loads {
  each_parcel_is_weighed, grams_on_leaving, is_aboard, load_overflows, millilitres_on_leaving,
}
import ./offers {
  NothingCarries, Offer, can_do, cheapest_offer, covered_minutes, fare_cents_on, is_cheapest,
  is_on_time, is_stay_of, work_cents,
}
import ./rates { Rates, find_surcharge, has_surcharge, surcharge_of, terms_of }
import ./routes { Route, are_legs_of, is_peak_of, is_rideable, plan_route }
import ./timetables { Late }
import ./timings {
  Timing, check_promise, has_sound_times, last_doorstep_decides_promise, opens_by_promise,
  timing_from, timing_of,
}
import ./trips { handles_each_parcel_once }
import ./units { Euros, SignedEuros, TooLarge, overflows, percent_of_cents, share_of }
import ./vehicles { Ride, Vehicle, carries, have_speeds, is_priced_by_rates }
import ./waits {
  early_minutes_can_come_first, end_of_full_wait, entered_wait_overflows, is_enough_waiting,
}

pub data Quote {
  fare: Fare,
  discount: Euros,
  price: Euros,  // what the customer pays
  rider_pay: Euros,
  cooperative: SignedEuros,  // what's left of the price, which a deep discount makes negative
}

pub fn quote(job: Job, distance_table: DistanceTable, rates: Rates) -> Quote {
  spec asked = surcharge_of(rates, job.urgency)
  spec clock = timing_from(job.start, asked.within_minutes, rates.minutes)

  claim never panics
  claim terminates
  claim if succeeds { is_sound(job, distance_table, rates) }
  claim if is_sound(job, distance_table, rates) { succeeds or fails Late(_) or fails TooLarge(_) }
  claim if fails Late(_) {
    is_too_late(job.stops, job.parcels, clock, distance_table, rates.vehicles)
  }

  claim if fails TooLarge(_) {
    is_too_large(job.stops, job.parcels, clock, asked, distance_table, rates)
  }

  claim if succeeds { handles_each_parcel_once(job.stops, job.parcels) }
  claim if succeeds {
    are_legs_of(result.fare.ride.route_legs(), job.stops, job.parcels, distance_table)
  }

  claim if succeeds {
    is_peak_of(result.fare.peak_load, result.fare.ride.route_legs())
  }

  claim if succeeds {
    is_cheapest_on_time(result.fare, job.stops, job.parcels, clock, asked, rates)
  }

  claim if succeeds { follows_timetable(result.fare, clock) }
  claim if succeeds { takes_entries_in_order(result.fare.doorsteps, job.stops) }
  claim if fails NothingCarries(_) { nothing_fits(rates.vehicles, job.stops, job.parcels) }
  claim if succeeds {
    has_one_fee_per_doorstep(result.fare, job.stops, rates.doorstep.stop_fee)
  }

  claim if succeeds {
    charges_each_doorstep(result.fare.doorsteps, job.stops, rates.doorstep)
  }

  claim if succeeds {
    adds_up(result.fare) and result.price == result.fare.total - result.discount
  }

  claim if succeeds {
    is_surcharged_by(result.fare, surcharge_of(rates, job.urgency))
  }

  claim if succeeds {
    result.discount.units == discount_cents(result.fare.total.units, job.discount)
  }

  claim if succeeds { result.rider_pay + result.cooperative == result.price }
  claim if succeeds {
    result.rider_pay.units
      == percent_of_cents(charged_cents(result.fare), rates.rider_percent)
        + result.fare.top_up.units
  }

  // No rider is paid under the minimum, and no customer pays a cent of top-up that isn't needed.
  claim if succeeds {
    meets_minimum(result.rider_pay.units, result.fare.doorsteps, job, rates)
  }

  claim if succeeds and result.fare.top_up > 0 {
    not meets_minimum(result.rider_pay.units - 1, result.fare.doorsteps, job, rates)
  }

  claim if succeeds and (job.start is none or rates.rider_minimum_per_hour is none) {
    result.fare.top_up == 0
  }

  // No parcel is left out of the price, and no rider comes for one that the bike can't take.
  claim if succeeds { takes_each_parcel(result.fare.ride, job.stops, job.parcels) }

  // No rider is late for an entry or a rush, or leaves before an entry is ready.
  claim if succeeds { keeps_each_slot(result.fare.doorsteps, job.stops) }
  claim if succeeds and asked.within_minutes is some(allowed) {
    arrives_within(result.fare.doorsteps, job, allowed)
  }

  // No customer pays for an urgency whose promised time passes before the last doorstep opens.
  claim if succeeds { opens_by_promise(job.stops, job.start, asked.within_minutes) }

  // No rider is left short of time for a wait, and no customer pays for a minute that isn't needed.
  claim if succeeds { has_least_waiting(result.fare.doorsteps, job.stops) }

  // The customer is never paid to take a job, and only a discount can cost the cooperative money.
  claim if succeeds { 0 <= result.price <= result.fare.total }
  claim if succeeds and job.discount == Discount {} { result.rider_pay <= result.price }

  surcharge = find_surcharge(rates, job.urgency)
  timing = timing_of(job.start, job.stops, surcharge.within_minutes, rates.minutes, rates.vehicles)
  fare = fare_for(job.stops, job.parcels, timing, surcharge, distance_table, rates)
  proof fitting_ride_takes_each_parcel(fare.ride, job.stops, job.parcels)
  proof timetable_keeps_each_slot(fare, job.stops, timing)
  proof timetable_waits_for_each_entry(fare, job.stops, timing)
  rider_pay = share_of(fare.total - fare.top_up, rates.rider_percent) + fare.top_up
  discount = discount_on(fare.total, job.discount)
  price = fare.total - discount
  Quote { fare, discount, price, rider_pay, cooperative: price - rider_pay }
}

// This isn't given the whole job, so that the discount can't affect the vehicle or the rider's pay.
fn fare_for(
  entries: [Entry],
  parcels: Parcels,
  timing: Timing?,
  surcharge: Surcharge,
  distance_table: DistanceTable,
  rates: Rates,
) -> Fare {
  proved require timing is none or have_speeds(rates.vehicles)

  spec is_possible = can_be_done(entries, parcels, distance_table, rates.vehicles)
    and opens_by_promise(entries, timing?.start, timing?.within_minutes)
  claim if succeeds { is_possible }
  claim if is_possible { succeeds or fails Late(_) or fails TooLarge(_) }
  claim if fails Late(_) {
    is_too_late(entries, parcels, timing, distance_table, rates.vehicles)
  }

  claim if fails TooLarge(_) {
    is_too_large(entries, parcels, timing, surcharge, distance_table, rates)
  }

  claim if succeeds {
    are_legs_of(result.ride.route_legs(), entries, parcels, distance_table)
  }

  claim if succeeds { is_peak_of(result.peak_load, result.ride.route_legs()) }
  claim if succeeds {
    is_cheapest_on_time(result, entries, parcels, timing, surcharge, rates)
  }

  claim if succeeds { follows_timetable(result, timing) }
  claim if fails NothingCarries(_) { nothing_fits(rates.vehicles, entries, parcels) }
  claim if succeeds {
    has_one_fee_per_doorstep(result, entries, rates.doorstep.stop_fee)
  }

  claim if succeeds {
    charges_each_doorstep(result.doorsteps, entries, rates.doorstep)
  }

  claim if succeeds { adds_up(result) and is_surcharged_by(result, surcharge) }
  claim if succeeds { is_topped_up_by(result, timing, terms_of(rates, surcharge)) }

  route = plan_route(entries, parcels, distance_table)
  if timing is some(timed) {
    proof last_doorstep_decides_promise(route.doorsteps, entries, timed)
    check_promise(route.doorsteps[route.doorsteps.size - 1], timed)
  }

  prove every vehicle in rates.vehicles {
    carries(vehicle, route.legs) == fits(vehicle, entries, parcels)
  }

  terms = terms_of(rates, surcharge)
  Offer { ride, stays, totals } = cheapest_offer(rates.vehicles, route, timing, terms)
  prove not overflows(all_doorsteps_cents(route.doorsteps, stays, rates.doorstep))
  charges = price_doorsteps(route.doorsteps, stays, rates.doorstep)
  prove ride.total.units + charges_cents(charges) == work_cents(ride.vehicle, route, timing, terms)
  Fare {
    peak_load: route.peak_load(),
    ride,
    doorsteps: charges,
    urgency: totals.urgency,
    top_up: totals.top_up,
    total: totals.fare,
  }
}

// A voucher that's worth more than the rest of the fare makes the job free, and isn't paid out.
fn discount_on(total: Euros, discount: Discount) -> Euros {
  claim result <= total
  claim result.units == discount_cents(total.units, discount)

  share = share_of(total, discount.percent)
  share + min(discount.euros, total - share)
}

pub proof fn discounts_never_change_rider_pay(
  job: Job,
  discount: Discount,
  distance_table: DistanceTable,
  rates: Rates,
) {
  require quote(job, distance_table, rates) succeeds

  spec other = Job { ..job, discount }
  claim quote(other, distance_table, rates) succeeds
  claim quote(other, distance_table, rates).rider_pay == quote(job, distance_table, rates).rider_pay
}

// So the lowest fare also gives the lowest price, after discounts and rounding.
pub proof fn lower_fare_never_costs_more(less: Euros, more: Euros, discount: Discount) {
  require less <= more

  claim less - discount_on(less, discount) <= more - discount_on(more, discount)
}

spec fn is_sound(job: Job, distance_table: DistanceTable, rates: Rates) -> Bool {
  within_minutes = surcharge_of(rates, job.urgency).within_minutes
  can_be_done(job.stops, job.parcels, distance_table, rates.vehicles)
    and has_surcharge(rates, job.urgency)
    and has_sound_times(job.start, job.stops, within_minutes, rates.minutes, rates.vehicles)
    and opens_by_promise(job.stops, job.start, within_minutes)
}

spec fn can_be_done(
  entries: [Entry],
  parcels: Parcels,
  distance_table: DistanceTable,
  fleet: [Vehicle],
) -> Bool {
  handles_each_parcel_once(entries, parcels)
    and is_rideable(entries, distance_table)
    and not nothing_fits(fleet, entries, parcels)
}

// A load or a wait doesn't fit in 64 bits, or the fare doesn't, whichever vehicle does the job.
spec fn is_too_large(
  entries: [Entry],
  parcels: Parcels,
  timing: Timing?,
  surcharge: Surcharge,
  distance_table: DistanceTable,
  rates: Rates,
) -> Bool {
  load_overflows(entries, parcels) or entered_wait_overflows(entries) or any route: Route {
    is_route_of(route, entries, parcels, distance_table)
      and fare_overflows(route, timing, surcharge, rates)
  }
}

// Some vehicle carries the job, and none that does is on time.
spec fn is_too_late(
  entries: [Entry],
  parcels: Parcels,
  timing: Timing?,
  distance_table: DistanceTable,
  fleet: [Vehicle],
) -> Bool {
  not nothing_fits(fleet, entries, parcels) and any route: Route {
    is_route_of(route, entries, parcels, distance_table) and every vehicle in fleet {
      if fits(vehicle, entries, parcels) { not is_on_time(vehicle, route, timing) }
    }
  }
}

spec fn is_route_of(
  route: Route,
  entries: [Entry],
  parcels: Parcels,
  distance_table: DistanceTable,
) -> Bool {
  are_legs_of(route.legs, entries, parcels, distance_table)
    and are_doorsteps_of(route.doorsteps, entries)
}

spec fn fare_overflows(route: Route, timing: Timing?, surcharge: Surcharge, rates: Rates) -> Bool {
  (any vehicle in rates.vehicles { can_do(vehicle, route, timing) })
    and every vehicle in rates.vehicles {
      if can_do(vehicle, route, timing) {
        overflows(fare_cents_on(vehicle, route, timing, terms_of(rates, surcharge)))
      }
    }
}

// This goes by the job as it was entered, and not by the loads that the code worked out.
spec fn fits(vehicle: Vehicle, entries: [Entry], parcels: Parcels) -> Bool {
  every at in moves(entries) {
    grams_on_leaving(entries, parcels, at) <= vehicle.max_kg.units
      and millilitres_on_leaving(entries, parcels, at) <= vehicle.max_litres.units
  }
}

spec fn nothing_fits(fleet: [Vehicle], entries: [Entry], parcels: Parcels) -> Bool {
  every vehicle in fleet { not fits(vehicle, entries, parcels) }
}

spec fn route_of(fare: Fare) -> Route {
  Route { doorsteps: fare.doorsteps.map(charge => charge.doorstep), legs: fare.ride.route_legs() }
}

spec fn is_cheapest_on_time(
  fare: Fare,
  entries: [Entry],
  parcels: Parcels,
  timing: Timing?,
  surcharge: Surcharge,
  rates: Rates,
) -> Bool {
  route = route_of(fare)
  terms = terms_of(rates, surcharge)
  route.legs.map(leg => leg.leaves) == moves(entries)
    and rates.vehicles.has(fare.ride.vehicle)
    and is_cheapest(fare.ride.vehicle, rates.vehicles, route, timing, terms)
    and fits(fare.ride.vehicle, entries, parcels)
    and every other in rates.vehicles {
      if fits(other, entries, parcels) and is_on_time(other, route, timing) {
        fare.total.units <= fare_cents_on(other, route, timing, terms)
      }
    }
}

spec fn follows_timetable(fare: Fare, timing: Timing?) -> Bool {
  is_on_time(fare.ride.vehicle, route_of(fare), timing) and every at, charge in fare.doorsteps {
    is_stay_of(charge.stay, fare.ride.vehicle, route_of(fare), timing, at)
  }
}

// This goes by the entries and the quote's own times, and not by how a timetable is worked out.
spec fn keeps_each_slot(charges: [DoorstepCharge], entries: [Entry]) -> Bool {
  every at, entry in entries {
    charges.get(doorstep_number(entries, at)) is some(charge) and keeps_slot(charge.stay, entry)
  }
}

spec fn keeps_slot(found: Stay?, entry: Entry) -> Bool {
  stay = found else return entry.not_before is none and entry.not_after is none
  not (entry.not_after is some(due) and stay.arrival > due)
    and not (entry.not_before is some(opens) and stay.departure < opens)
}

proof fn timetable_keeps_each_slot(fare: Fare, entries: [Entry], timing: Timing?) {
  require follows_timetable(fare, timing), are_doorsteps_of(route_of(fare).doorsteps, entries)
  require timing is not none
    or every entry in entries { entry.not_before is none and entry.not_after is none }

  claim keeps_each_slot(fare.doorsteps, entries)

  prove every at, entry in entries {
    fare.doorsteps.get(doorstep_number(entries, at)) is some(charge)
      and keeps_slot(charge.stay, entry)
  } by {
    entry_has_doorstep(route_of(fare).doorsteps, entries, at)
  }
}

spec fn takes_entries_in_order(charges: [DoorstepCharge], entries: [Entry]) -> Bool {
  every number, charge in charges {
    if charge.stay is some(stay) {
      arrival = stay.arrival.since_midnight
      arrival + stay.wait_minutes == end_of_full_wait(arrival, number, entries, entries.size)
    }
  }
}

spec fn has_least_waiting(charges: [DoorstepCharge], entries: [Entry]) -> Bool {
  every number, charge in charges {
    if charge.stay is some(stay) {
      is_enough_waiting(stay.wait_minutes, stay.arrival.since_midnight, number, entries)
        and not is_enough_waiting(
          stay.wait_minutes - 1,
          stay.arrival.since_midnight,
          number,
          entries,
        )
    }
  }
}

proof fn timetable_waits_for_each_entry(fare: Fare, entries: [Entry], timing: Timing?) {
  require follows_timetable(fare, timing), are_doorsteps_of(route_of(fare).doorsteps, entries)

  claim takes_entries_in_order(fare.doorsteps, entries)
  claim has_least_waiting(fare.doorsteps, entries)

  prove every number, charge in fare.doorsteps {
    if charge.stay is some(stay) {
      arrival = stay.arrival.since_midnight
      arrival + stay.wait_minutes == end_of_full_wait(arrival, number, entries, entries.size)
    }
  } by {
    early_minutes_can_come_first(
      charge.stay?.arrival.since_midnight else 0,
      number,
      entries,
      entries.size,
    )
  }
}

spec fn arrives_within(charges: [DoorstepCharge], job: Job, allowed: Int) -> Bool {
  job.start is some(start)
    and charges.last() is some(charge)
    and charge.stay is some(stay)
    and stay.arrival.since_midnight - start.since_midnight <= allowed
}

// Each parcel is aboard on some leg, and is within the vehicle's limits.
spec fn takes_each_parcel(ride: Ride, entries: [Entry], parcels: Parcels) -> Bool {
  every parcel in parcels.entry_list() {
    (any leg in ride.route_legs() { is_aboard(entries, parcel.key, leg.leaves) })
      and parcel.value.kg <= ride.vehicle.max_kg
      and parcel.value.litres <= ride.vehicle.max_litres
  }
}

proof fn fitting_ride_takes_each_parcel(ride: Ride, entries: [Entry], parcels: Parcels) {
  require handles_each_parcel_once(entries, parcels), fits(ride.vehicle, entries, parcels)
  require ride.route_legs().map(leg => leg.leaves) == moves(entries)

  claim takes_each_parcel(ride, entries, parcels)

  each_parcel_is_weighed(entries, parcels)
}

spec fn has_one_fee_per_doorstep(fare: Fare, entries: [Entry], stop_fee: Euros) -> Bool {
  fare.doorsteps.size == moves(entries).size + 1
    and every charge in fare.doorsteps { charge.stop_fee == stop_fee }
}

spec fn charges_each_doorstep(
  charges: [DoorstepCharge],
  entries: [Entry],
  rates: DoorstepRates,
) -> Bool {
  are_doorsteps_of(charges.map(charge => charge.doorstep), entries)
    and every charge in charges { is_charged_by(charge, rates) }
}

spec fn is_surcharged_by(fare: Fare, surcharge: Surcharge) -> Bool {
  fare.urgency.units
    == urgency_cents(fare.ride.total.units + charges_cents(fare.doorsteps), surcharge)
}

// The ride, the doorsteps and the urgency, of which the rider gets a share.
spec fn charged_cents(fare: Fare) -> Int {
  fare.ride.total.units + charges_cents(fare.doorsteps) + fare.urgency.units
}

spec fn is_topped_up_by(fare: Fare, timing: Timing?, terms: Terms) -> Bool {
  minutes = covered_minutes(fare.ride.vehicle, route_of(fare), timing)
  fare.top_up.units == top_up_cents(charged_cents(fare), minutes, terms)
}

// This goes by the job's start and the quote's own times, and doesn't round.
spec fn meets_minimum(pay_cents: Int, charges: [DoorstepCharge], job: Job, rates: Rates) -> Bool {
  start = job.start else return true
  per_hour = rates.rider_minimum_per_hour else return true
  charges.last() is some(charge)
    and charge.stay is some(stay)
    and pay_cents * 60 >= per_hour.units * (stay.departure.since_midnight - start.since_midnight)
}

spec fn discount_cents(total_cents: Int, discount: Discount) -> Int {
  min(percent_of_cents(total_cents, discount.percent) + discount.euros.units, total_cents)
}

spec fn adds_up(fare: Fare) -> Bool {
  is_priced_by_rates(fare.ride, fare.ride.route_legs())
    and fare.total.units == charged_cents(fare) + fare.top_up.units
}
