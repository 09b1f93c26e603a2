// Turns a job's stops into the legs and the doorsteps that are charged for.
import ./clock_times { ClockTime, earlier_of, later_of }
import ./distances { DistanceTable, Way }
import ./jobs { Load, Parcels, Stop, moves_on }
import ./loads { is_load_on_leaving, load_overflows, loads_on_leaving }
import ./trips { ParcelProblem, handles_each_parcel_once }
import ./units { Count, Name, TooLarge, overflows }

// A ride between two places. `leaves` is the position in the job of the stop where it begins.
pub data Leg { leaves: Size, way: Way, load: Load }

// One visit to a place, however many parcels and entries in the job it's for.
pub data Doorstep {
  place: Name,
  floors: Count,
  wait_minutes: Count,  // as entered, without any minutes that the rider is early
  not_before: ClockTime? = none,
  not_after: ClockTime? = none,  // may be the earlier of the two, if they're from different entries

  // A rider who arrives sooner waits that much longer in all, for entries that aren't open yet.
  early_until: ClockTime? = none,
}

// Leg i runs from doorstep i to the next.
pub data Route { doorsteps: List<Doorstep>, legs: List<Leg> }

pub type RouteProblem = no_stops | no_distance(from: Name, to: Name)

pub RouteProblem is Shown {
  fn text(self) -> Text {
    match self {
      :no_stops => "the job has no stops"
      :no_distance(from, to) => "the distance table has no row between '{from}' and '{to}'"
    }
  }
}

pub fn plan_route(stops: [Stop], parcels: Parcels, distance_table: DistanceTable) -> Route {
  claim if succeeds { is_rideable(stops, distance_table) }
  claim if fails RouteProblem(_) { not is_rideable(stops, distance_table) }
  claim if fails ParcelProblem(_) { not handles_each_parcel_once(stops, parcels) }
  claim if fails TooLarge(_) { load_overflows(stops, parcels) or wait_overflows(stops) }
  claim if succeeds { handles_each_parcel_once(stops, parcels) }
  claim if succeeds { are_doorsteps_of(result.doorsteps, stops) }
  claim if succeeds { are_legs_of(result.legs, stops, parcels, distance_table) }

  if stops.is_empty() { fail RouteProblem.no_stops }
  aboard = loads_on_leaving(stops, parcels)

  var legs = List<Leg>()
  for at in 0..stops.size - 1 {
    // Without this, the proof takes a long search.
    invariant legs.map(leg => leg.leaves) == range_list(0, at).filter(i => moves_on(stops, i))

    from = stops[at].place
    to = stops[at + 1].place
    if from == to { continue }
    way = distance_table.way(from, to) else fail RouteProblem.no_distance(from, to)
    legs.push(Leg { leaves: at, way, load: aboard[at] })
  }

  Route { doorsteps: doorsteps_of(stops), legs }
}

// Entries in a row at one place are one visit: the rider climbs once, to the highest of their
// floors, waits for each of them in turn, and keeps to the times of them all.
fn doorsteps_of(stops: [Stop]) -> List<Doorstep> {
  require stops.size > 0

  claim if fails { wait_overflows(stops) }
  claim if succeeds { are_doorsteps_of(result, stops) }

  var doorsteps = List<Doorstep>()
  for at, stop in stops {
    invariant doorsteps.size == if at == 0 { 0 } else { visit_of(stops, at - 1) + 1 }
    invariant every i in 0..at { 0 <= visit_of(stops, i) < doorsteps.size }
    invariant every number, doorstep in doorsteps { is_visit(doorstep, number, stops, at) }
    invariant every number, doorstep in doorsteps {
      has_tightest_times(doorstep, number, stops, at)
    }

    invariant every number, doorstep in doorsteps { has_early_until(doorstep, number, stops, at) }

    if at == 0 or stop.place != stops[at - 1].place {
      doorsteps.push(Doorstep { place: stop.place, floors: 0, wait_minutes: 0 })
    }

    edit visit = doorsteps[doorsteps.size - 1]
    visit.floors = max(visit.floors, stop.floors)
    visit.not_before = later_of(visit.not_before, stop.not_before)
    visit.not_after = earlier_of(visit.not_after, stop.not_after)

    // The rider only comes to this entry after the waits of those before it.
    if stop.not_before is some(opens) {
      visit.early_until = later_of(visit.early_until, opens.minus(visit.wait_minutes))
    }

    // The wait so far is part of the whole visit's, so it only overflows if that does.
    prove visit.wait_minutes + stop.wait_minutes
      == minutes_waited(visit_of(stops, at), stops, at + 1)
    prove minutes_waited(visit_of(stops, at), stops, at + 1)
      <= minutes_waited(visit_of(stops, at), stops, stops.size)
    visit.wait_minutes = visit.wait_minutes.checked_add(stop.wait_minutes) else fail TooLarge {}
  }

  doorsteps
}

// The most weight and the most volume, which may be on different legs.
pub fn Route.peak_load(self) -> Load {
  claim is_peak_of(result, @legs)

  var peak = Load { kg: 0, litres: 0 }
  for leg in @legs {
    peak = Load { kg: max(peak.kg, leg.load.kg), litres: max(peak.litres, leg.load.litres) }
  }

  peak
}

// There's a stop, and the table has a way for each move from one place to another.
pub spec fn is_rideable(stops: [Stop], distance_table: DistanceTable) -> Bool {
  stops.size > 0 and every at in 0..stops.size - 1 {
    stops[at].place == stops[at + 1].place
      or distance_table.way(stops[at].place, stops[at + 1].place) is not none
  }
}

// There's a leg for each move, in order, with the table's way between its two stops and the parcels
// that are aboard.
pub spec fn are_legs_of(
  legs: [Leg],
  stops: [Stop],
  parcels: Parcels,
  distance_table: DistanceTable,
) -> Bool {
  legs.map(leg => leg.leaves) == moves(stops) and every leg in legs {
    leg.leaves + 1 < stops.size
      and distance_table.way(stops[leg.leaves].place, stops[leg.leaves + 1].place) == leg.way
      and is_load_on_leaving(leg.load, stops, parcels, leg.leaves)
  }
}

pub spec fn is_peak_of(peak: Load, legs: [Leg]) -> Bool {
  (every leg in legs { leg.load.kg <= peak.kg and leg.load.litres <= peak.litres })
    and (peak.kg == 0 or any leg in legs { leg.load.kg == peak.kg })
    and (peak.litres == 0 or any leg in legs { leg.load.litres == peak.litres })
}

// There's a doorstep for each visit, in order.
pub spec fn are_doorsteps_of(doorsteps: [Doorstep], stops: [Stop]) -> Bool {
  doorsteps.size == moves(stops).size + 1 and every number, doorstep in doorsteps {
    is_visit(doorstep, number, stops, stops.size)
      and has_tightest_times(doorstep, number, stops, stops.size)
      and has_early_until(doorstep, number, stops, stops.size)
  }
}

// The doorstep has the place, the highest floor and the total wait of that visit's entries, among
// those before `end`.
spec fn is_visit(doorstep: Doorstep, number: Int, stops: [Stop], end: Int) -> Bool {
  0 <= end <= stops.size
    and (every at in 0..end {
      if visit_of(stops, at) == number {
        stops[at].place == doorstep.place and stops[at].floors <= doorstep.floors
      }
    })
    and (any at in 0..end {
      visit_of(stops, at) == number and stops[at].floors == doorstep.floors
    })
    and doorstep.wait_minutes == minutes_waited(number, stops, end)
}

// The doorstep has the latest `not_before` and the earliest `not_after` of those entries.
spec fn has_tightest_times(doorstep: Doorstep, number: Int, stops: [Stop], end: Int) -> Bool {
  0 <= end <= stops.size
    and (every at in 0..end {
      if visit_of(stops, at) == number { is_as_tight_as(doorstep, stops[at]) }
    })
    and (doorstep.not_before is none or any at in 0..end {
      visit_of(stops, at) == number and stops[at].not_before == doorstep.not_before
    })
    and (doorstep.not_after is none or any at in 0..end {
      visit_of(stops, at) == number and stops[at].not_after == doorstep.not_after
    })
}

spec fn is_as_tight_as(doorstep: Doorstep, stop: Stop) -> Bool {
  (if stop.not_before is some(time) {
    doorstep.not_before is some(opens) and opens >= time
  } else {
    true
  })
    and (if stop.not_after is some(time) {
      doorstep.not_after is some(due) and due <= time
    } else {
      true
    })
}

// The doorstep has the soonest arrival that finds each of those entries open when its turn comes.
spec fn has_early_until(doorstep: Doorstep, number: Int, stops: [Stop], end: Int) -> Bool {
  soonest = doorstep.early_until?.since_midnight else 0
  0 <= end <= stops.size
    and (every at in 0..end {
      if visit_of(stops, at) == number { arrival_for_opening(number, stops, at) <= soonest }
    })
    and (soonest == 0 or any at in 0..end {
      visit_of(stops, at) == number and arrival_for_opening(number, stops, at) == soonest
    })
}

// When the entry opens, less the waits that come before it in its visit.
spec fn arrival_for_opening(number: Int, stops: [Stop], at: Int) -> Int {
  opens = stops.get(at)?.not_before else return 0
  opens.since_midnight - minutes_waited(number, stops, at)
}

pub proof fn entry_has_doorstep(doorsteps: [Doorstep], stops: [Stop], at: Int) {
  require are_doorsteps_of(doorsteps, stops), 0 <= at < stops.size

  claim doorsteps.get(visit_of(stops, at)) is some(doorstep) and is_as_tight_as(doorstep, stops[at])
}

pub spec fn wait_overflows(stops: [Stop]) -> Bool {
  any at in 0..stops.size {
    overflows(minutes_waited(visit_of(stops, at), stops, stops.size))
  }
}

spec fn minutes_waited(number: Int, stops: [Stop], end: Int) -> Int {
  range_list(0, end).sum(at => if 0 <= at < stops.size and visit_of(stops, at) == number {
    stops[at].wait_minutes
  } else {
    0
  })
}

// Takes a visit's entries before `end` in order, waiting at each until it opens and then for its
// own minutes. `arrival` and the result are in minutes since midnight.
pub spec fn end_of_waiting(arrival: Int, number: Int, stops: [Stop], end: Int) -> Int {
  if end <= 0 or end > stops.size { return arrival }
  reached = end_of_waiting(arrival, number, stops, end - 1)
  if visit_of(stops, end - 1) != number { return reached }
  opens = stops[end - 1].not_before else return reached + stops[end - 1].wait_minutes
  max(reached, opens.since_midnight) + stops[end - 1].wait_minutes
}

// This many minutes have room for all of a visit's waits. Once an entry opens, they still have room
// for its wait and those after it.
pub spec fn is_enough_waiting(minutes: Int, arrival: Int, number: Int, stops: [Stop]) -> Bool {
  entered = minutes_waited(number, stops, stops.size)
  entered <= minutes and every at, stop in stops {
    if visit_of(stops, at) == number and stop.not_before is some(opens) {
      opens.since_midnight + entered - minutes_waited(number, stops, at) <= arrival + minutes
    }
  }
}

// The waiting ends as if the rider had come just late enough to find each entry open.
pub proof fn early_minutes_can_come_first(arrival: Int, number: Int, stops: [Stop], end: Int) {
  require 0 <= end <= stops.size

  spec begun = end_of_waiting(arrival, number, stops, end) - minutes_waited(number, stops, end)
  claim begun >= arrival
  claim every at in 0..end {
    if visit_of(stops, at) == number { arrival_for_opening(number, stops, at) <= max(begun, 0) }
  }

  claim begun == arrival or any at in 0..end {
    visit_of(stops, at) == number and arrival_for_opening(number, stops, at) == begun
  }

  if end > 0 {
    early_minutes_can_come_first(arrival, number, stops, end - 1)
  }
}

// The number of the visit that an entry is part of, counting from 0.
pub spec fn visit_of(stops: [Stop], at: Int) -> Int {
  range_list(0, at).count(i => moves_on(stops, i))
}

// The positions of the stops from which the rider goes on to a different place.
pub spec fn moves(stops: [Stop]) -> [Int] {
  range_list(0, stops.size - 1).filter(at => moves_on(stops, at))
}
