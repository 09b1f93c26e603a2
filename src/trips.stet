// Finds where each parcel comes on and off, and refuses a job that mishandles one.
import ./jobs { Handling, Load, Parcels, Stop, moves_on }
import ./units { Name }

// One parcel's time on the bike, between two positions in the list of stops.
pub data Trip { load: Load, on_at: Size, off_at: Size } where on_at < off_at

pub type ParcelProblem =
  | unknown(parcel: Name, Handling)
  | repeated(parcel: Name, Handling)
  | missed(parcel: Name, Handling)
  | dropped_too_soon(parcel: Name)
  | never_rides(parcel: Name, place: Name)

pub ParcelProblem is Shown {
  fn text(self) -> Text {
    match self {
      :unknown(parcel, handling) => "parcel '{parcel}' is {handling.words}, but isn't listed"
      :repeated(parcel, handling) => "parcel '{parcel}' is {handling.words} more than once"
      :missed(parcel, handling) => "parcel '{parcel}' is never {handling.words}"
      :dropped_too_soon(parcel) =>
        "parcel '{parcel}' has to be picked up at an earlier stop than its drop"
      :never_rides(parcel, place) => "parcel '{parcel}' is dropped off without leaving '{place}'"
    }
  }
}

// Returns a trip for each parcel, in the parcels' order.
pub fn find_trips(stops: [Stop], parcels: Parcels) -> List<Trip> {
  claim succeeds == handles_each_parcel_once(stops, parcels)
  claim if succeeds { are_trips_of(result, stops, parcels.entry_list()) }

  pickups = positions(stops, parcels, :pick_up)
  drops = positions(stops, parcels, :drop_off)
  arrived_at = arrivals(stops)
  trips = parcels.entry_list().map(parcel => {
    on_at = pickups.get(parcel.key) else fail ParcelProblem.missed(parcel.key, :pick_up)
    off_at = drops.get(parcel.key) else fail ParcelProblem.missed(parcel.key, :drop_off)
    if off_at <= on_at { fail ParcelProblem.dropped_too_soon(parcel.key) }
    if arrived_at[off_at] <= on_at {
      fail ParcelProblem.never_rides(parcel.key, stops[on_at].place)
    }

    Trip { load: parcel.value, on_at, off_at }
  })

  prove every i, parcel in parcels.entry_list() { is_delivered(stops, parcel.key) } by {
    prove stops[trips[i].on_at].pick_up.has(parcel.key)
    prove stops[trips[i].off_at].drop_off.has(parcel.key)
  }

  trips
}

// Returns the position of the one stop at which each parcel is handled in this way.
fn positions(stops: [Stop], parcels: Parcels, handling: Handling) -> Map<Name, Size> {
  claim succeeds == names_listed_parcels_once(stops, parcels, handling)
  claim if succeeds { are_positions(result, stops, handling) }

  var found = Map<Name, Size>()
  for at, stop in stops {
    // The stops so far have no mistakes, and `found` has exactly their parcels.
    invariant names_listed_parcels_once(stops[..at], parcels, handling)
    invariant are_positions(found, stops[..at], handling)

    spec earlier = found
    here = stop.parcels(handling)
    for i, parcel in here {
      invariant every name: Name {
        found.get(name) == if here[..i].has(name) { at } else { earlier.get(name) }
      }

      invariant every k in 0..i {
        parcels.has(here[k]) and not earlier.has(here[k]) and not here[..k].has(here[k])
      }

      prove if earlier.get(parcel) is some(first) { stops[first].parcels(handling).has(parcel) }
      if not parcels.has(parcel) { fail ParcelProblem.unknown(parcel, handling) }
      if found.has(parcel) { fail ParcelProblem.repeated(parcel, handling) }
      found[parcel] = at
    }
  }

  found
}

// Returns, for each entry, the position at which its run of entries at one place begins.
fn arrivals(stops: [Stop]) -> List<Size> {
  claim result.size == stops.size
  claim every at, first in result { is_arrival_for(first, stops, at) }

  var found = List<Size>(), arrival: Size = 0
  for at, stop in stops {
    if at > 0 and stop.place != stops[at - 1].place { arrival = at }
    found.push(arrival)
  }

  found
}

// Each parcel is picked up once, and dropped off once after a move, and there are no others.
pub spec fn handles_each_parcel_once(stops: [Stop], parcels: Parcels) -> Bool {
  names_listed_parcels_once(stops, parcels, :pick_up)
    and names_listed_parcels_once(stops, parcels, :drop_off)
    and every parcel in parcels.entry_list() { is_delivered(stops, parcel.key) }
}

spec fn is_delivered(stops: [Stop], parcel: Name) -> Bool {
  any on_at in 0..stops.size {
    any off_at in on_at + 1..stops.size {
      stops[on_at].pick_up.has(parcel)
        and stops[off_at].drop_off.has(parcel)
        and any at in on_at..off_at { moves_on(stops, at) }
    }
  }
}

spec fn is_arrival_for(first: Int, stops: [Stop], at: Int) -> Bool {
  first <= at
    and (first == 0 or moves_on(stops, first - 1))
    and every i in first..at { not moves_on(stops, i) }
}

spec fn names_listed_parcels_once(stops: [Stop], parcels: Parcels, handling: Handling) -> Bool {
  every at, stop in stops {
    every i, parcel in stop.parcels(handling) {
      parcels.has(parcel)
        and not stop.parcels(handling)[..i].has(parcel)
        and every earlier in 0..at { not stops[earlier].parcels(handling).has(parcel) }
    }
  }
}

spec fn are_positions(found: Map<Name, Size>, stops: [Stop], handling: Handling) -> Bool {
  (every _, at in found { at < stops.size }) and every parcel: Name {
    every at, stop in stops {
      stop.parcels(handling).has(parcel) == (found.get(parcel) == at)
    }
  }
}

pub spec fn are_trips_of(trips: [Trip], stops: [Stop], parcels: [MapEntry<Name, Load>]) -> Bool {
  trips.size == parcels.size and every i, trip in trips {
    trip.load == parcels[i].value and is_trip_of(trip, stops, parcels[i].key)
  }
}

pub spec fn is_trip_of(trip: Trip, stops: [Stop], parcel: Name) -> Bool {
  trip.off_at < stops.size and every at, stop in stops {
    stop.pick_up.has(parcel) == (at == trip.on_at)
      and stop.drop_off.has(parcel) == (at == trip.off_at)
  }
}
