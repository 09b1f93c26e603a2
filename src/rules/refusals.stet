// What `quote` claims about which jobs are refused, and why.
import ../distances { DistanceTable }
import ../doorsteps { are_doorsteps_of }
import ../fares { Surcharge }
import ../jobs { Entry, Job, Parcels }
import ../loads { load_overflows }
import ../offers { can_do, fare_cents_on, is_on_time }
import ../rates { Rates, has_surcharge, surcharge_of, terms_of }
import ../routes { Route, are_legs_of, is_rideable }
import ../timings { Timing, has_sound_times, opens_by_promise }
import ../trips { handles_each_parcel_once }
import ../units { overflows }
import ../vehicles { Vehicle }
import ../waits { entered_wait_overflows }
import ./choice { fits, nothing_fits }

pub spec fn is_sound(job: Job, distance_table: DistanceTable, rates: Rates) -> Bool {
  within_minutes = surcharge_of(rates, job.urgency).within_minutes
  can_be_done(job.stops, job.parcels, distance_table, rates.vehicles)
    and has_surcharge(rates, job.urgency)
    and has_sound_times(job.start, job.stops, within_minutes, rates.minutes, rates.vehicles)
    and opens_by_promise(job.stops, job.start, within_minutes)
}

pub spec fn can_be_done(
  entries: [Entry],
  parcels: Parcels,
  distance_table: DistanceTable,
  fleet: [Vehicle],
) -> Bool {
  handles_each_parcel_once(entries, parcels)
    and is_rideable(entries, distance_table)
    and not nothing_fits(fleet, entries, parcels)
}

// Some vehicle carries the job, and none that does is on time.
pub spec fn is_too_late(
  entries: [Entry],
  parcels: Parcels,
  timing: Timing?,
  distance_table: DistanceTable,
  fleet: [Vehicle],
) -> Bool {
  not nothing_fits(fleet, entries, parcels) and any route: Route {
    is_route_of(route, entries, parcels, distance_table) and every vehicle in fleet {
      if fits(vehicle, entries, parcels) { not is_on_time(vehicle, route, timing) }
    }
  }
}

// A load or a wait doesn't fit in 64 bits, or the fare doesn't, whichever vehicle does the job.
pub spec fn is_too_large(
  entries: [Entry],
  parcels: Parcels,
  timing: Timing?,
  surcharge: Surcharge,
  distance_table: DistanceTable,
  rates: Rates,
) -> Bool {
  load_overflows(entries, parcels) or entered_wait_overflows(entries) or any route: Route {
    is_route_of(route, entries, parcels, distance_table)
      and fare_overflows(route, timing, surcharge, rates)
  }
}

spec fn fare_overflows(route: Route, timing: Timing?, surcharge: Surcharge, rates: Rates) -> Bool {
  (any vehicle in rates.vehicles { can_do(vehicle, route, timing) })
    and every vehicle in rates.vehicles {
      if can_do(vehicle, route, timing) {
        overflows(fare_cents_on(vehicle, route, timing, terms_of(rates, surcharge)))
      }
    }
}

spec fn is_route_of(
  route: Route,
  entries: [Entry],
  parcels: Parcels,
  distance_table: DistanceTable,
) -> Bool {
  are_legs_of(route.legs, entries, parcels, distance_table)
    and are_doorsteps_of(route.doorsteps, entries)
}
