// Follows the load from one entry to the next.
import ./jobs { Entry, Load, Parcels, moves_on }
import ./trips { ParcelProblem, Trip, find_trips, handles_each_parcel_once }
import ./units { Name, TooLarge, overflows }

const empty = Load { kg: 0, litres: 0 }

// Returns what the rider has on leaving each entry, after both its drops and its pickups.
pub fn loads_on_leaving(entries: [Entry], parcels: Parcels) -> List<Load> {
  claim if succeeds { handles_each_parcel_once(entries, parcels) }
  claim if fails ParcelProblem(_) { not handles_each_parcel_once(entries, parcels) }
  claim if fails TooLarge(_) { load_overflows(entries, parcels) }
  claim if succeeds { result.size == entries.size }
  claim if succeeds {
    every at, load in result { is_load_on_leaving(load, entries, parcels, at) }
  }

  all_trips = find_trips(entries, parcels)
  prove every at in 0..entries.size {
    grams_on_leaving(entries, parcels, at)
        == grams_of(all_trips, trip => trip.on_at <= at < trip.off_at)
      and millilitres_on_leaving(entries, parcels, at)
        == millilitres_of(all_trips, trip => trip.on_at <= at < trip.off_at)
  }

  running_loads(all_trips, entries.size)
}

fn running_loads(all_trips: [Trip], entry_count: Size) -> List<Load> {
  proved require every trip in all_trips { trip.off_at < entry_count }

  claim if fails {
    any at in 0..entry_count { overflows_after(all_trips, at) }
  }

  claim if succeeds { result.size == entry_count }
  claim if succeeds {
    every at, load in result {
      is_total(load, all_trips, trip => trip.on_at <= at < trip.off_at)
    }
  }

  var loaded = List.filled(entry_count, empty), unloaded = List.filled(entry_count, empty)
  for done, trip in all_trips {
    invariant every at, load in loaded { is_total(load, all_trips[..done], t => t.on_at == at) }
    invariant every at, load in unloaded { is_total(load, all_trips[..done], t => t.off_at == at) }

    // What comes on or off at one entry is part of the load on leaving it, or the one before.
    proof part_overflows(all_trips, done + 1, t => t.on_at == trip.on_at, trip.on_at)
    proof part_overflows(all_trips, done + 1, t => t.off_at == trip.off_at, trip.off_at - 1)
    prove grams_of(all_trips[..done + 1], t => t.off_at == trip.off_at)
      == unloaded[trip.off_at].kg.units + trip.load.kg.units
    prove millilitres_of(all_trips[..done + 1], t => t.off_at == trip.off_at)
      == unloaded[trip.off_at].litres.units + trip.load.litres.units
    loaded[trip.on_at] = plus(loaded[trip.on_at], trip.load)
    unloaded[trip.off_at] = plus(unloaded[trip.off_at], trip.load)
  }

  var loads = List<Load>(), aboard = empty
  for at in 0..entry_count {
    invariant is_total(aboard, all_trips, trip => trip.on_at <= at - 1 < trip.off_at)
    invariant every i, load in loads {
      is_total(load, all_trips, trip => trip.on_at <= i < trip.off_at)
    }

    // The new load is the true total, so the sum below only fails if that doesn't fit.
    prove grams_of(all_trips, trip => trip.on_at <= at < trip.off_at)
      == aboard.kg.units - unloaded[at].kg.units + loaded[at].kg.units
    prove millilitres_of(all_trips, trip => trip.on_at <= at < trip.off_at)
      == aboard.litres.units - unloaded[at].litres.units + loaded[at].litres.units
    prove overflows_after(all_trips, at)
      == (overflows(aboard.kg.units - unloaded[at].kg.units + loaded[at].kg.units)
        or overflows(aboard.litres.units - unloaded[at].litres.units + loaded[at].litres.units))
    aboard = plus(minus(aboard, unloaded[at]), loaded[at])
    loads.push(aboard)
  }

  loads
}

fn plus(a: Load, b: Load) -> Load {
  kg = a.kg.checked_add(b.kg) else fail TooLarge {}
  litres = a.litres.checked_add(b.litres) else fail TooLarge {}
  Load { kg, litres }
}

fn minus(whole: Load, part: Load) -> Load {
  Load { kg: whole.kg - part.kg, litres: whole.litres - part.litres }
}

// The load is that of the parcels that were picked up by this entry, and not yet dropped off.
pub spec fn is_load_on_leaving(load: Load, entries: [Entry], parcels: Parcels, at: Int) -> Bool {
  load.kg.units == grams_on_leaving(entries, parcels, at)
    and load.litres.units == millilitres_on_leaving(entries, parcels, at)
}

pub spec fn load_overflows(entries: [Entry], parcels: Parcels) -> Bool {
  any at in 0..entries.size {
    overflows(grams_on_leaving(entries, parcels, at))
      or overflows(millilitres_on_leaving(entries, parcels, at))
  }
}

pub spec fn grams_on_leaving(entries: [Entry], parcels: Parcels, at: Int) -> Int {
  parcels.entry_list().sum(p => if is_aboard(entries, p.key, at) { p.value.kg.units } else { 0 })
}

pub spec fn millilitres_on_leaving(entries: [Entry], parcels: Parcels, at: Int) -> Int {
  parcels.entry_list()
    .sum(p => if is_aboard(entries, p.key, at) { p.value.litres.units } else { 0 })
}

pub spec fn is_aboard(entries: [Entry], parcel: Name, at: Int) -> Bool {
  (any i, entry in entries { i <= at and entry.pick_up.has(parcel) })
    and not any i, entry in entries { i <= at and entry.drop_off.has(parcel) }
}

spec fn grams_of(all_trips: [Trip], counts: fn(Trip) -> Bool) -> Int {
  all_trips.sum(t => if counts(t) { t.load.kg.units } else { 0 })
}

spec fn millilitres_of(all_trips: [Trip], counts: fn(Trip) -> Bool) -> Int {
  all_trips.sum(t => if counts(t) { t.load.litres.units } else { 0 })
}

spec fn is_total(load: Load, all_trips: [Trip], counts: fn(Trip) -> Bool) -> Bool {
  load.kg.units == grams_of(all_trips, counts)
    and load.litres.units == millilitres_of(all_trips, counts)
}

spec fn total_overflows(all_trips: [Trip], counts: fn(Trip) -> Bool) -> Bool {
  overflows(grams_of(all_trips, counts)) or overflows(millilitres_of(all_trips, counts))
}

spec fn overflows_after(all_trips: [Trip], at: Int) -> Bool {
  total_overflows(all_trips, trip => trip.on_at <= at < trip.off_at)
}

proof fn part_overflows(all_trips: [Trip], end: Int, part: fn(Trip) -> Bool, at: Int) {
  require 0 <= end <= all_trips.size
  require every trip in all_trips {
    if part(trip) { trip.on_at <= at < trip.off_at }
  }

  claim if total_overflows(all_trips[..end], part) { overflows_after(all_trips, at) }

  prove grams_of(all_trips[..end], part)
    <= grams_of(all_trips, part)
    <= grams_of(all_trips, trip => trip.on_at <= at < trip.off_at)
  prove millilitres_of(all_trips[..end], part)
    <= millilitres_of(all_trips, part)
    <= millilitres_of(all_trips, trip => trip.on_at <= at < trip.off_at)
}

pub proof fn each_parcel_is_weighed(entries: [Entry], parcels: Parcels) {
  require handles_each_parcel_once(entries, parcels)

  claim every parcel in parcels.entry_list() {
    any at in 0..entries.size {
      moves_on(entries, at)
        and is_aboard(entries, parcel.key, at)
        and parcel.value.kg.units <= grams_on_leaving(entries, parcels, at)
        and parcel.value.litres.units <= millilitres_on_leaving(entries, parcels, at)
    }
  }
}
