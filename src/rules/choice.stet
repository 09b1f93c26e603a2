// What `quote` claims about the vehicle that it chooses.
import ../fares { Fare, Surcharge }
import ../jobs { Entry, Parcels, moves }
import ../loads { each_parcel_is_weighed, grams_on_leaving, is_aboard, millilitres_on_leaving }
import ../offers { fare_cents_on, is_cheapest, is_on_time }
import ../rates { Rates, terms_of }
import ../routes { Route }
import ../timings { Timing }
import ../trips { handles_each_parcel_once }
import ../vehicles { Ride, Vehicle }

pub spec fn is_cheapest_on_time(
  fare: Fare,
  entries: [Entry],
  parcels: Parcels,
  timing: Timing?,
  surcharge: Surcharge,
  rates: Rates,
) -> Bool {
  route = route_of(fare)
  terms = terms_of(rates, surcharge)
  route.legs.map(leg => leg.leaves) == moves(entries)
    and rates.vehicles.has(fare.ride.vehicle)
    and is_cheapest(fare.ride.vehicle, rates.vehicles, route, timing, terms)
    and fits(fare.ride.vehicle, entries, parcels)
    and every other in rates.vehicles {
      if fits(other, entries, parcels) and is_on_time(other, route, timing) {
        fare.total.units <= fare_cents_on(other, route, timing, terms)
      }
    }
}

// This goes by the job as it was entered, and not by the loads that the code worked out.
pub spec fn fits(vehicle: Vehicle, entries: [Entry], parcels: Parcels) -> Bool {
  every at in moves(entries) {
    grams_on_leaving(entries, parcels, at) <= vehicle.max_kg.units
      and millilitres_on_leaving(entries, parcels, at) <= vehicle.max_litres.units
  }
}

pub spec fn nothing_fits(fleet: [Vehicle], entries: [Entry], parcels: Parcels) -> Bool {
  every vehicle in fleet { not fits(vehicle, entries, parcels) }
}

pub spec fn route_of(fare: Fare) -> Route {
  Route { doorsteps: fare.doorsteps.map(charge => charge.doorstep), legs: fare.ride.route_legs() }
}

// Each parcel is aboard on some leg, and is within the vehicle's limits.
pub spec fn takes_each_parcel(ride: Ride, entries: [Entry], parcels: Parcels) -> Bool {
  every parcel in parcels.entry_list() {
    (any leg in ride.route_legs() { is_aboard(entries, parcel.key, leg.leaves) })
      and parcel.value.kg <= ride.vehicle.max_kg
      and parcel.value.litres <= ride.vehicle.max_litres
  }
}

pub proof fn fitting_ride_takes_each_parcel(ride: Ride, entries: [Entry], parcels: Parcels) {
  require handles_each_parcel_once(entries, parcels), fits(ride.vehicle, entries, parcels)
  require ride.route_legs().map(leg => leg.leaves) == moves(entries)

  claim takes_each_parcel(ride, entries, parcels)

  each_parcel_is_weighed(entries, parcels)
}
