// Works out when the rider reaches and leaves each doorstep, and whether that's on time.
import ./clock_times { ClockTime, earlier_of }
import ./distances { Way }
import ./doorsteps { Doorstep, Stay }
import ./routes { Route }
import ./timings { Minutes, Timing }
import ./units { Count, KmPerHour, Name }
import ./waits { full_wait_from }

const last_minute = 23 * 60 + 59

pub type Late = past_midnight | at_stop(place: Name, limit: ClockTime, arrival: ClockTime)

pub Late is Shown {
  fn text(self) -> Text {
    match self {
      :past_midnight => "the job runs past midnight"
      :at_stop(place, limit, arrival) =>
        "no bike or trailer reaches '{place}' by {limit}; the earliest is {arrival}"
    }
  }
}

// Returns a stay for each doorstep, or fails if a rider at this speed isn't on time.
pub fn timetable(route: Route, timing: Timing, speed: KmPerHour) -> List<Stay> {
  require route.doorsteps.size == route.legs.size + 1

  claim succeeds == keeps_time(route, timing, speed)
  claim (fails Late.past_midnight) == runs_past_midnight(route, timing, speed)
  claim if succeeds { result.size == route.doorsteps.size }
  claim if succeeds { result[route.legs.size].departure >= timing.start }
  claim if succeeds {
    every at, stay in result { is_stay_at(stay, route, timing, speed, at) }
  }

  proof departures_are_in_order(route, timing, speed, route.legs.size)
  var stays: List<Stay> = [stay_at(route.doorsteps[0], timing.start, timing.minutes)]
  for at, leg in route.legs {
    invariant stays.size == at + 1
    invariant every i, stay in stays { is_stay_at(stay, route, timing, speed, i) }

    arrival = arrival_by(leg.way, stays[at].departure, speed, timing.minutes)
    stays.push(stay_at(route.doorsteps[at + 1], arrival, timing.minutes))
  }

  // This comes last, since running past midnight is reported ahead of any late doorstep.
  for at, stay in stays {
    if tightest_limit(route, timing, at) is some(limit) and stay.arrival > limit {
      fail Late.at_stop(route.doorsteps[at].place, limit, stay.arrival)
    }
  }

  stays
}

// From the start until the rider leaves the last doorstep. A job with no timetable has no minutes.
pub fn minutes_taken(stays: [Stay]) -> Count {
  last = stays.last() else return 0
  last.departure.since_midnight - stays[0].arrival.since_midnight
}

fn arrival_by(way: Way, departure: ClockTime, speed: KmPerHour, minutes: Minutes) -> ClockTime {
  spec exact = departure.since_midnight + leg_minutes(way, speed, minutes)
  claim fails == (exact > last_minute)
  claim if succeeds { result.since_midnight == exact } else { fails Late.past_midnight }

  riding = way.km.units.mul_div(60, speed.units, :ceiling) else fail Late.past_midnight
  after(after(departure, riding), minutes.per_ferry, times: way.ferries)
}

// The rider really waits at each entry in turn, but a stay only has the minute at which that ends.
// It's the same if all the early minutes come first, as `early_minutes_can_come_first` proves. So
// each vehicle's timetable can do without the entries.
fn stay_at(doorstep: Doorstep, arrival: ClockTime, minutes: Minutes) -> Stay {
  early_end = max(arrival, doorstep.early_until else arrival)
  wait_end = after(early_end, doorstep.wait_minutes)
  departure = after(after(wait_end, minutes.per_stop), minutes.per_floor, times: doorstep.floors)
  Stay { arrival, departure, wait_minutes: wait_end.since_midnight - arrival.since_midnight }
}

// Minutes that don't fit in 64 bits don't fit in the day either.
fn after(time: ClockTime, minutes: Count, times: Count = 1) -> ClockTime {
  total = minutes.checked_mul(times) else fail Late.past_midnight
  time.plus(total) else fail Late.past_midnight
}

fn tightest_limit(route: Route, timing: Timing, at: Size) -> ClockTime? {
  not_after = route.doorsteps[at].not_after
  if at == route.doorsteps.size - 1 { earlier_of(not_after, timing.promised()) } else { not_after }
}

// The specs count minutes since midnight exactly, however far they run past the day.
pub spec fn keeps_time(route: Route, timing: Timing, speed: KmPerHour) -> Bool {
  taken = arrival_minute(route, timing, speed, route.legs.size) - timing.start.since_midnight
  (every at, doorstep in route.doorsteps {
    if doorstep.not_after is some(due) {
      arrival_minute(route, timing, speed, at) <= due.since_midnight
    }
  })
    and not (timing.within_minutes is some(allowed) and taken > allowed)
    and not runs_past_midnight(route, timing, speed)
}

pub spec fn job_minutes(route: Route, timing: Timing, speed: KmPerHour) -> Int {
  departure_minute(route, timing, speed, route.legs.size) - timing.start.since_midnight
}

spec fn runs_past_midnight(route: Route, timing: Timing, speed: KmPerHour) -> Bool {
  departure_minute(route, timing, speed, route.legs.size) > last_minute
}

pub spec fn is_stay_at(
  stay: Stay,
  route: Route,
  timing: Timing,
  speed: KmPerHour,
  at: Int,
) -> Bool {
  stay.arrival.since_midnight == arrival_minute(route, timing, speed, at)
    and stay.departure.since_midnight == departure_minute(route, timing, speed, at)
    and 0 <= at < route.doorsteps.size
    and stay.wait_minutes == full_wait_from(stay.arrival.since_midnight, route.doorsteps[at])
}

pub spec fn arrival_minute(route: Route, timing: Timing, speed: KmPerHour, at: Int) -> Int {
  if at <= 0 or at > route.legs.size or at > route.doorsteps.size {
    return timing.start.since_midnight
  }

  previous = arrival_minute(route, timing, speed, at - 1)
  previous
    + doorstep_minutes(route.doorsteps[at - 1], previous, timing.minutes)
    + leg_minutes(route.legs[at - 1].way, speed, timing.minutes)
}

spec fn departure_minute(route: Route, timing: Timing, speed: KmPerHour, at: Int) -> Int {
  arrival = arrival_minute(route, timing, speed, at)
  doorstep = route.doorsteps.get(at) else return arrival
  arrival + doorstep_minutes(doorstep, arrival, timing.minutes)
}

spec fn doorstep_minutes(doorstep: Doorstep, arrival: Int, minutes: Minutes) -> Int {
  full_wait_from(arrival, doorstep) + minutes.per_stop + minutes.per_floor * doorstep.floors
}

spec fn leg_minutes(way: Way, speed: KmPerHour, minutes: Minutes) -> Int {
  claim result >= 0

  (way.km.units * 60 + speed.units - 1) / speed.units + minutes.per_ferry * way.ferries
}

proof fn departures_are_in_order(route: Route, timing: Timing, speed: KmPerHour, last: Int) {
  require route.doorsteps.size == route.legs.size + 1, 0 <= last <= route.legs.size

  claim every at in 0..=last {
    departure_minute(route, timing, speed, at) <= departure_minute(route, timing, speed, last)
  }

  if last > 0 { departures_are_in_order(route, timing, speed, last - 1) }
}

pub proof fn faster_keeps_time(route: Route, timing: Timing, slow: KmPerHour, fast: KmPerHour) {
  require slow <= fast

  claim if keeps_time(route, timing, slow) { keeps_time(route, timing, fast) }

  prove every at: Int {
    arrival_minute(route, timing, fast, at) <= arrival_minute(route, timing, slow, at)
  } by {
    faster_is_never_later(route, timing, slow, fast, at)
  }
}

proof fn faster_is_never_later(
  route: Route,
  timing: Timing,
  slow: KmPerHour,
  fast: KmPerHour,
  at: Int,
) {
  require slow <= fast

  claim arrival_minute(route, timing, fast, at) <= arrival_minute(route, timing, slow, at)

  if 0 < at <= route.legs.size {
    way = route.legs[at - 1].way
    prove leg_minutes(way, fast, timing.minutes) <= leg_minutes(way, slow, timing.minutes)
    faster_is_never_later(route, timing, slow, fast, at - 1)
  }
}
