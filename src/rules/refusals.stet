// What `quote` claims about which jobs are refused, and why.
import ../distances { DistanceTable }
import ../fares { Terms }
import ../jobs { Job }
import ../loads { load_overflows }
import ../offers { can_do, fare_cents_on, is_on_time }
import ../rates { Rates, has_surcharge, surcharge_of }
import ../routes { Route, is_rideable }
import ../timings { Timing, has_sound_times, opens_by_promise }
import ../trips { handles_each_parcel_once }
import ../units { overflows }
import ../vehicles { Vehicle }
import ../waits { entered_wait_overflows }
import ./choice { fits, is_route_of }
import ./money { terms_for }
import ./times { timing_for }

// Nothing is wrong with the job, though it may still be late or too large.
pub spec fn is_sound(job: Job, distance_table: DistanceTable, rates: Rates) -> Bool {
  within_minutes = surcharge_of(rates, job.urgency).within_minutes
  has_surcharge(rates, job.urgency)
    and has_sound_times(job.start, job.stops, within_minutes, rates.minutes, rates.vehicles)
    and handles_each_parcel_once(job.stops, job.parcels)
    and is_rideable(job.stops, distance_table)
    and opens_by_promise(job.stops, job.start, within_minutes)
    and not nothing_fits(rates.vehicles, job)
}

pub spec fn nothing_fits(fleet: [Vehicle], job: Job) -> Bool {
  every vehicle in fleet { not fits(vehicle, job) }
}

// Some vehicle carries the job, and none that does is on time.
pub spec fn is_too_late(job: Job, distance_table: DistanceTable, rates: Rates) -> Bool {
  not nothing_fits(rates.vehicles, job) and any route: Route {
    is_route_of(route, job, distance_table) and every vehicle in rates.vehicles {
      if fits(vehicle, job) { not is_on_time(vehicle, route, timing_for(job, rates)) }
    }
  }
}

// A load or an entered wait doesn't fit in 64 bits, or the fare doesn't, whichever vehicle does the
// job.
pub spec fn is_too_large(job: Job, distance_table: DistanceTable, rates: Rates) -> Bool {
  load_overflows(job.stops, job.parcels) or entered_wait_overflows(job.stops) or any route: Route {
    is_route_of(route, job, distance_table)
      and fare_overflows(rates.vehicles, route, timing_for(job, rates), terms_for(job, rates))
  }
}

// Some vehicle can do the job, and the fare doesn't fit on any that can.
pub spec fn fare_overflows(fleet: [Vehicle], route: Route, timing: Timing?, terms: Terms) -> Bool {
  (any vehicle in fleet { can_do(vehicle, route, timing) }) and every vehicle in fleet {
    if can_do(vehicle, route, timing) { overflows(fare_cents_on(vehicle, route, timing, terms)) }
  }
}
