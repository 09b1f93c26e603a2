// Finds where each parcel comes on and off, and refuses a job that mishandles one.
import ./jobs { Entry, Handling, Load, Parcels, moves_on }
import ./units { Name }

// One parcel's time on the bike, between two positions in the list of entries.
pub data Trip { load: Load, on_at: Size, off_at: Size } where on_at < off_at

pub type ParcelProblem =
  | unknown(parcel: Name, Handling)
  | repeated(parcel: Name, Handling)
  | missed(parcel: Name, Handling)
  | dropped_too_soon(parcel: Name)
  | never_rides(parcel: Name, place: Name)

pub ParcelProblem is Shown {
  fn text(self) -> Text {
    match self {
      :unknown(parcel, handling) => "parcel '{parcel}' is {handling.words}, but isn't listed"
      :repeated(parcel, handling) => "parcel '{parcel}' is {handling.words} more than once"
      :missed(parcel, handling) => "parcel '{parcel}' is never {handling.words}"
      :dropped_too_soon(parcel) =>
        "parcel '{parcel}' has to be picked up at an earlier stop than its drop"
      :never_rides(parcel, place) => "parcel '{parcel}' is dropped off without leaving '{place}'"
    }
  }
}

// Returns a trip for each parcel, in the parcels' order.
pub fn find_trips(entries: [Entry], parcels: Parcels) -> List<Trip> {
  claim succeeds == handles_each_parcel_once(entries, parcels)
  claim if succeeds { are_trips_of(result, entries, parcels.entry_list()) }

  pickups = positions(entries, parcels, :pick_up)
  drops = positions(entries, parcels, :drop_off)
  arrived_at = arrivals(entries)
  trips = parcels.entry_list().map(parcel => {
    on_at = pickups.get(parcel.key) else fail ParcelProblem.missed(parcel.key, :pick_up)
    off_at = drops.get(parcel.key) else fail ParcelProblem.missed(parcel.key, :drop_off)
    if off_at <= on_at { fail ParcelProblem.dropped_too_soon(parcel.key) }
    if arrived_at[off_at] <= on_at {
      fail ParcelProblem.never_rides(parcel.key, entries[on_at].place)
    }

    Trip { load: parcel.value, on_at, off_at }
  })

  prove every i, parcel in parcels.entry_list() { is_delivered(entries, parcel.key) } by {
    prove entries[trips[i].on_at].pick_up.has(parcel.key)
    prove entries[trips[i].off_at].drop_off.has(parcel.key)
  }

  trips
}

// Returns the position of the one entry at which each parcel is handled in this way.
fn positions(entries: [Entry], parcels: Parcels, handling: Handling) -> Map<Name, Size> {
  claim succeeds == names_listed_parcels_once(entries, parcels, handling)
  claim if succeeds { are_positions(result, entries, handling) }

  var found = Map<Name, Size>()
  for at, entry in entries {
    // The entries so far have no mistakes, and `found` has exactly their parcels.
    invariant names_listed_parcels_once(entries[..at], parcels, handling)
    invariant are_positions(found, entries[..at], handling)

    spec earlier = found
    here = entry.parcels(handling)
    for i, parcel in here {
      invariant every name: Name {
        found.get(name) == if here[..i].has(name) { at } else { earlier.get(name) }
      }

      invariant every k in 0..i {
        parcels.has(here[k]) and not earlier.has(here[k]) and not here[..k].has(here[k])
      }

      prove if earlier.get(parcel) is some(first) { entries[first].parcels(handling).has(parcel) }
      if not parcels.has(parcel) { fail ParcelProblem.unknown(parcel, handling) }
      if found.has(parcel) { fail ParcelProblem.repeated(parcel, handling) }
      found[parcel] = at
    }
  }

  found
}

// Returns, for each entry, the position at which its run of entries at one place begins.
fn arrivals(entries: [Entry]) -> List<Size> {
  claim result.size == entries.size
  claim every at, first in result { is_arrival_for(first, entries, at) }

  var found = List<Size>(), arrival: Size = 0
  for at, entry in entries {
    if at > 0 and entry.place != entries[at - 1].place { arrival = at }
    found.push(arrival)
  }

  found
}

// Each parcel is picked up once, and dropped off once after a move, and there are no others.
pub spec fn handles_each_parcel_once(entries: [Entry], parcels: Parcels) -> Bool {
  names_listed_parcels_once(entries, parcels, :pick_up)
    and names_listed_parcels_once(entries, parcels, :drop_off)
    and every parcel in parcels.entry_list() { is_delivered(entries, parcel.key) }
}

spec fn is_delivered(entries: [Entry], parcel: Name) -> Bool {
  any on_at in 0..entries.size {
    any off_at in on_at + 1..entries.size {
      entries[on_at].pick_up.has(parcel)
        and entries[off_at].drop_off.has(parcel)
        and any at in on_at..off_at { moves_on(entries, at) }
    }
  }
}

spec fn is_arrival_for(first: Int, entries: [Entry], at: Int) -> Bool {
  first <= at
    and (first == 0 or moves_on(entries, first - 1))
    and every i in first..at { not moves_on(entries, i) }
}

spec fn names_listed_parcels_once(entries: [Entry], parcels: Parcels, handling: Handling) -> Bool {
  every at, entry in entries {
    every i, parcel in entry.parcels(handling) {
      parcels.has(parcel)
        and not entry.parcels(handling)[..i].has(parcel)
        and every earlier in 0..at { not entries[earlier].parcels(handling).has(parcel) }
    }
  }
}

spec fn are_positions(found: Map<Name, Size>, entries: [Entry], handling: Handling) -> Bool {
  (every _, at in found { at < entries.size }) and every parcel: Name {
    every at, entry in entries {
      entry.parcels(handling).has(parcel) == (found.get(parcel) == at)
    }
  }
}

pub spec fn are_trips_of(trips: [Trip], entries: [Entry], parcels: [MapEntry<Name, Load>]) -> Bool {
  trips.size == parcels.size and every i, trip in trips {
    trip.load == parcels[i].value and is_trip_of(trip, entries, parcels[i].key)
  }
}

pub spec fn is_trip_of(trip: Trip, entries: [Entry], parcel: Name) -> Bool {
  trip.off_at < entries.size and every at, entry in entries {
    entry.pick_up.has(parcel) == (at == trip.on_at)
      and entry.drop_off.has(parcel) == (at == trip.off_at)
  }
}
