// Turns a job's entries into the legs and the doorsteps that are charged for.
import ./distances { DistanceTable, Way }
import ./doorsteps { Doorstep, are_doorsteps_of, doorsteps_of }
import ./jobs { Entry, Load, Parcels, moves, moves_on }
import ./loads { is_load_on_leaving, load_overflows, loads_on_leaving }
import ./trips { ParcelProblem, handles_each_parcel_once }
import ./units { Name, TooLarge }
import ./waits { entered_wait_overflows }

// A ride between two places. `leaves` is the position in the job of the entry where it begins.
pub data Leg { leaves: Size, way: Way, load: Load }

// Leg i runs from doorstep i to the next.
pub data Route { doorsteps: List<Doorstep>, legs: List<Leg> }

pub type RouteProblem = no_stops | no_distance(from: Name, to: Name)

pub RouteProblem is Shown {
  fn text(self) -> Text {
    match self {
      :no_stops => "the job has no stops"
      :no_distance(from, to) => "the distance table has no row between '{from}' and '{to}'"
    }
  }
}

pub fn plan_route(entries: [Entry], parcels: Parcels, distance_table: DistanceTable) -> Route {
  claim if succeeds { is_rideable(entries, distance_table) }
  claim if fails RouteProblem(_) { not is_rideable(entries, distance_table) }
  claim if fails ParcelProblem(_) { not handles_each_parcel_once(entries, parcels) }
  claim if fails TooLarge(_) {
    load_overflows(entries, parcels) or entered_wait_overflows(entries)
  }

  claim if succeeds { handles_each_parcel_once(entries, parcels) }
  claim if succeeds { are_doorsteps_of(result.doorsteps, entries) }
  claim if succeeds { are_legs_of(result.legs, entries, parcels, distance_table) }

  if entries.is_empty() { fail RouteProblem.no_stops }
  aboard = loads_on_leaving(entries, parcels)

  var legs = List<Leg>()
  for at in 0..entries.size - 1 {
    // Without this, the proof takes a long search.
    invariant legs.map(leg => leg.leaves) == range_list(0, at).filter(i => moves_on(entries, i))

    from = entries[at].place
    to = entries[at + 1].place
    if from == to { continue }
    way = distance_table.way(from, to) else fail RouteProblem.no_distance(from, to)
    legs.push(Leg { leaves: at, way, load: aboard[at] })
  }

  Route { doorsteps: doorsteps_of(entries), legs }
}

// The most weight and the most volume, which may be on different legs.
pub fn Route.peak_load(self) -> Load {
  claim is_peak_of(result, @legs)

  var peak = Load { kg: 0, litres: 0 }
  for leg in @legs {
    peak = Load { kg: max(peak.kg, leg.load.kg), litres: max(peak.litres, leg.load.litres) }
  }

  peak
}

// There's an entry, and the table has a way for each move from one place to another.
pub spec fn is_rideable(entries: [Entry], distance_table: DistanceTable) -> Bool {
  entries.size > 0 and every at in 0..entries.size - 1 {
    entries[at].place == entries[at + 1].place
      or distance_table.way(entries[at].place, entries[at + 1].place) is not none
  }
}

// There's a leg for each move, in order, with the table's way between its two places and the
// parcels that are aboard.
pub spec fn are_legs_of(
  legs: [Leg],
  entries: [Entry],
  parcels: Parcels,
  distance_table: DistanceTable,
) -> Bool {
  legs.map(leg => leg.leaves) == moves(entries) and every leg in legs {
    leg.leaves + 1 < entries.size
      and distance_table.way(entries[leg.leaves].place, entries[leg.leaves + 1].place) == leg.way
      and is_load_on_leaving(leg.load, entries, parcels, leg.leaves)
  }
}

pub spec fn is_peak_of(peak: Load, legs: [Leg]) -> Bool {
  (every leg in legs { leg.load.kg <= peak.kg and leg.load.litres <= peak.litres })
    and (peak.kg == 0 or any leg in legs { leg.load.kg == peak.kg })
    and (peak.litres == 0 or any leg in legs { leg.load.litres == peak.litres })
}
