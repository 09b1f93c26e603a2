// What `quote` claims about the route, and the vehicle that it chooses.
import ../distances { DistanceTable }
import ../doorsteps { are_doorsteps_of }
import ../fares { Fare }
import ../jobs { Job, moves }
import ../loads { each_parcel_is_weighed, grams_on_leaving, is_aboard, millilitres_on_leaving }
import ../offers { fare_cents_on, is_cheapest, is_on_time }
import ../rates { Rates }
import ../routes { Route, are_legs_of }
import ../trips { handles_each_parcel_once }
import ../vehicles { Ride, Vehicle }
import ./money { terms_for }
import ./times { timing_for }

pub spec fn route_of(fare: Fare) -> Route {
  Route { doorsteps: fare.doorsteps.map(charge => charge.doorstep), legs: fare.ride.route_legs() }
}

// The route has the job's legs and doorsteps, all of them and in order.
pub spec fn is_route_of(route: Route, job: Job, distance_table: DistanceTable) -> Bool {
  are_legs_of(route.legs, job.stops, job.parcels, distance_table)
    and are_doorsteps_of(route.doorsteps, job.stops)
}

// This goes by the job as it was entered, and not by the loads that the code worked out.
pub spec fn fits(vehicle: Vehicle, job: Job) -> Bool {
  every at in moves(job.stops) {
    grams_on_leaving(job.stops, job.parcels, at) <= vehicle.max_kg.units
      and millilitres_on_leaving(job.stops, job.parcels, at) <= vehicle.max_litres.units
  }
}

pub spec fn is_cheapest_on_time(fare: Fare, job: Job, rates: Rates) -> Bool {
  route = route_of(fare)
  timing = timing_for(job, rates)
  terms = terms_for(job, rates)
  rates.vehicles.has(fare.ride.vehicle)
    and is_cheapest(fare.ride.vehicle, rates.vehicles, route, timing, terms)
    and fits(fare.ride.vehicle, job)
    and every other in rates.vehicles {
      if fits(other, job) and is_on_time(other, route, timing) {
        fare.total.units <= fare_cents_on(other, route, timing, terms)
      }
    }
}

// Each parcel is aboard on some leg, and is within the vehicle's limits.
pub spec fn takes_each_parcel(ride: Ride, job: Job) -> Bool {
  every parcel in job.parcels.entry_list() {
    (any leg in ride.route_legs() { is_aboard(job.stops, parcel.key, leg.leaves) })
      and parcel.value.kg <= ride.vehicle.max_kg
      and parcel.value.litres <= ride.vehicle.max_litres
  }
}

pub proof fn fitting_ride_takes_each_parcel(ride: Ride, job: Job) {
  require handles_each_parcel_once(job.stops, job.parcels), fits(ride.vehicle, job)
  require ride.route_legs().map(leg => leg.leaves) == moves(job.stops)

  claim takes_each_parcel(ride, job)

  each_parcel_is_weighed(job.stops, job.parcels)
}
