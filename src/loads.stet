// Follows the load along the stops.
import ./jobs { Load, Parcels, Stop }
import ./trips { ParcelProblem, Trip, find_trips, handles_each_parcel_once }
import ./units { Name, TooLarge }

const empty = Load { kg: 0, litres: 0 }

// Returns what the rider has on leaving each stop, after both its drops and its pickups.
pub fn loads_on_leaving(stops: [Stop], parcels: Parcels) -> List<Load> {
  claim if succeeds { handles_each_parcel_once(stops, parcels) }
  claim if fails ParcelProblem(_) { not handles_each_parcel_once(stops, parcels) }
  claim if succeeds { result.size == stops.size }
  claim if succeeds {
    every at, load in result { is_load_on_leaving(load, stops, parcels, at) }
  }

  all_trips = find_trips(stops, parcels)
  running_loads(all_trips, stops.size)
}

fn running_loads(all_trips: [Trip], stop_count: Size) -> List<Load> {
  proved require every trip in all_trips { trip.off_at < stop_count }

  claim if succeeds { result.size == stop_count }
  claim if succeeds {
    every at, load in result {
      is_total(load, all_trips, trip => trip.on_at <= at < trip.off_at)
    }
  }

  var loaded = List.filled(stop_count, empty), unloaded = List.filled(stop_count, empty)
  for done, trip in all_trips {
    invariant every at, load in loaded { is_total(load, all_trips[..done], t => t.on_at == at) }
    invariant every at, load in unloaded { is_total(load, all_trips[..done], t => t.off_at == at) }

    loaded[trip.on_at] = plus(loaded[trip.on_at], trip.load)
    unloaded[trip.off_at] = plus(unloaded[trip.off_at], trip.load)
  }

  var loads = List<Load>(), aboard = empty
  for at in 0..stop_count {
    invariant is_total(aboard, all_trips, trip => trip.on_at <= at - 1 < trip.off_at)
    invariant every i, load in loads {
      is_total(load, all_trips, trip => trip.on_at <= i < trip.off_at)
    }

    aboard = plus(minus(aboard, unloaded[at]), loaded[at])
    loads.push(aboard)
  }

  loads
}

fn plus(a: Load, b: Load) -> Load {
  kg = a.kg.checked_add(b.kg) else fail TooLarge {}
  litres = a.litres.checked_add(b.litres) else fail TooLarge {}
  Load { kg, litres }
}

fn minus(whole: Load, part: Load) -> Load {
  Load { kg: whole.kg - part.kg, litres: whole.litres - part.litres }
}

// The load is that of the parcels that were picked up by this stop, and not yet dropped off.
pub spec fn is_load_on_leaving(load: Load, stops: [Stop], parcels: Parcels, at: Int) -> Bool {
  load.kg.units == grams_on_leaving(stops, parcels, at)
    and load.litres.units == millilitres_on_leaving(stops, parcels, at)
}

pub spec fn grams_on_leaving(stops: [Stop], parcels: Parcels, at: Int) -> Int {
  parcels.entry_list().sum(p => if is_aboard(stops, p.key, at) { p.value.kg.units } else { 0 })
}

pub spec fn millilitres_on_leaving(stops: [Stop], parcels: Parcels, at: Int) -> Int {
  parcels.entry_list().sum(p => if is_aboard(stops, p.key, at) { p.value.litres.units } else { 0 })
}

spec fn is_aboard(stops: [Stop], parcel: Name, at: Int) -> Bool {
  (any i, stop in stops { i <= at and stop.pick_up.has(parcel) })
    and not any i, stop in stops { i <= at and stop.drop_off.has(parcel) }
}

spec fn is_total(load: Load, all_trips: [Trip], counts: fn(Trip) -> Bool) -> Bool {
  load.kg.units == all_trips.sum(t => if counts(t) { t.load.kg.units } else { 0 })
    and load.litres.units == all_trips.sum(t => if counts(t) { t.load.litres.units } else { 0 })
}
