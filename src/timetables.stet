// Works out when the rider reaches and leaves each stop, and whether that's on time.
import ./clock_times { ClockTime, earlier_of }
import ./distances { Way }
import ./routes { Doorstep, Route }
import ./units { Count, KmPerHour, Name }

// How long things take, apart from riding and waiting. These minutes aren't charged.
pub data Minutes { per_stop: Count, per_floor: Count, per_ferry: Count }

// What a timetable goes by, whichever vehicle does the job.
pub data Timing { start: ClockTime, minutes: Minutes, within_minutes: Count? = none }

// The rider's time at one doorstep.
pub data Stay {
  arrival: ClockTime,
  departure: ClockTime,
  wait_minutes: Count,  // the entered waits, and the minutes that the rider is early
}

pub type Late = past_midnight | at_stop(place: Name, limit: ClockTime, arrival: ClockTime)

pub Late is Shown {
  fn text(self) -> Text {
    match self {
      :past_midnight => "the job runs past midnight"
      :at_stop(place, limit, arrival) =>
        "no bike or trailer reaches '{place}' by {limit}; the earliest is {arrival}"
    }
  }
}

// Returns a stay for each doorstep, or fails if a rider at this speed isn't on time.
pub fn timetable(route: Route, timing: Timing, speed: KmPerHour) -> List<Stay> {
  require route.doorsteps.size == route.legs.size + 1

  var stays: List<Stay> = [stay_at(route.doorsteps[0], timing.start, timing.minutes)]
  for at, leg in route.legs {
    arrival = arrival_by(leg.way, stays[at].departure, speed, timing.minutes)
    stays.push(stay_at(route.doorsteps[at + 1], arrival, timing.minutes))
  }

  // This comes last, since running past midnight is reported ahead of any late stop.
  for at, stay in stays {
    if tightest_limit(route, timing, at) is some(limit) and stay.arrival > limit {
      fail Late.at_stop(route.doorsteps[at].place, limit, stay.arrival)
    }
  }

  stays
}

fn arrival_by(way: Way, departure: ClockTime, speed: KmPerHour, minutes: Minutes) -> ClockTime {
  riding = way.km.units.mul_div(60, speed.units, :ceiling) else fail Late.past_midnight
  after(after(departure, riding), minutes.per_ferry, times: way.ferries)
}

fn stay_at(doorstep: Doorstep, arrival: ClockTime, minutes: Minutes) -> Stay {
  opens = max(arrival, doorstep.not_before else arrival)
  waited = after(opens, doorstep.wait_minutes)
  departure = after(after(waited, minutes.per_stop), minutes.per_floor, times: doorstep.floors)
  Stay { arrival, departure, wait_minutes: waited.since_midnight - arrival.since_midnight }
}

// Minutes that don't fit in 64 bits don't fit in the day either.
fn after(time: ClockTime, minutes: Count, times: Count = 1) -> ClockTime {
  total = minutes.checked_mul(times) else fail Late.past_midnight
  time.plus(total) else fail Late.past_midnight
}

// A `within_minutes` that ends after 23:59 is no limit, since the job has to end before it does.
fn tightest_limit(route: Route, timing: Timing, at: Size) -> ClockTime? {
  not_after = route.doorsteps[at].not_after
  if at == route.doorsteps.size - 1 and timing.within_minutes is some(allowed) {
    return earlier_of(not_after, timing.start.plus(allowed))
  }

  not_after
}
