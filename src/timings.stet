// Decides whether a job is timed, and refuses one that can't be put on the clock.
import ./clock_times { ClockTime }
import ./doorsteps { Doorstep, are_doorsteps_of }
import ./jobs { Entry, doorstep_number }
import ./units { Count, Name }
import ./vehicles { Vehicle, have_speeds }

// How long things take, apart from riding and waiting. These minutes aren't charged.
pub data Minutes { per_stop: Count, per_floor: Count, per_ferry: Count }

// What a timetable goes by, whichever vehicle does the job.
pub data Timing { start: ClockTime, minutes: Minutes, within_minutes: Count? = none }

// A `within_minutes` that ends after 23:59 is no limit, since the job has to end before it does.
pub fn Timing.promised(self) -> ClockTime? { @start.plus(try @within_minutes) }

pub type TimingProblem =
  | stop_needs_start(place: Name)
  | urgency_needs_start
  | no_minutes
  | no_speed(vehicle: Name)
  | reversed_times(place: Name, not_before: ClockTime, not_after: ClockTime)
  | opens_too_late(place: Name, opens: ClockTime, promised: ClockTime)

pub TimingProblem is Shown {
  fn text(self) -> Text {
    match self {
      :stop_needs_start(place) =>
        "the job needs a start, since '{place}' has a not_before or a not_after"
      :urgency_needs_start => "the job needs a start, since its urgency has within_minutes"
      :no_minutes => "a timed job needs minutes in the rates: per_stop, per_floor and per_ferry"
      :no_speed(vehicle) => "a timed job needs a km_per_hour for '{vehicle}' in the rates"
      :reversed_times(place, not_before, not_after) =>
        "an entry at '{place}' has not_before {not_before}, later than its not_after {not_after}"
      :opens_too_late(place, opens, promised) =>
        "'{place}' doesn't open until {opens}, but the urgency promises {promised}"
    }
  }
}

// Returns none for a job that isn't timed.
pub fn timing_of(
  start: ClockTime?,
  entries: [Entry],
  within_minutes: Count?,
  minutes: Minutes?,
  fleet: [Vehicle],
) -> Timing? {
  claim succeeds == has_sound_times(start, entries, within_minutes, minutes, fleet)
  claim if succeeds { result == timing_from(start, within_minutes, minutes) }

  first_arrival = start else {
    for entry in entries {
      if entry.not_before is not none or entry.not_after is not none {
        fail TimingProblem.stop_needs_start(entry.place)
      }
    }

    if within_minutes is not none { fail TimingProblem.urgency_needs_start }
    return none
  }

  for entry in entries {
    if entry.not_before is some(opens) and entry.not_after is some(due) and opens > due {
      fail TimingProblem.reversed_times(entry.place, opens, due)
    }
  }

  known_minutes = minutes else fail TimingProblem.no_minutes
  for vehicle in fleet {
    if vehicle.km_per_hour is none { fail TimingProblem.no_speed(vehicle.name) }
  }

  Timing { start: first_arrival, minutes: known_minutes, within_minutes }
}

// No vehicle can keep an urgency whose promised time passes before the last doorstep opens. This
// isn't part of `timing_of` because it needs the doorsteps, and because a fault in the parcels or
// the route is reported ahead of it.
pub fn check_promise(last: Doorstep, timing: Timing?) {
  if timing?.promised() is some(promised) and last.not_before is some(opens) and opens > promised {
    fail TimingProblem.opens_too_late(last.place, opens, promised)
  }
}

pub spec fn has_sound_times(
  start: ClockTime?,
  entries: [Entry],
  within_minutes: Count?,
  minutes: Minutes?,
  fleet: [Vehicle],
) -> Bool {
  if start is none {
    within_minutes is none
      and every entry in entries { entry.not_before is none and entry.not_after is none }
  } else {
    minutes is not none and have_speeds(fleet) and every entry in entries {
      if entry.not_before is some(opens) and entry.not_after is some(due) { opens <= due }
    }
  }
}

// Each entry of the last doorstep opens by the time that the urgency promises, if it promises one.
pub spec fn opens_by_promise(entries: [Entry], start: ClockTime?, within_minutes: Count?) -> Bool {
  first_arrival = start else return true
  allowed = within_minutes else return true
  every at, entry in entries {
    if doorstep_number(entries, at) == doorstep_number(entries, entries.size - 1)
        and entry.not_before is some(opens) {
      opens.since_midnight <= first_arrival.since_midnight + allowed
    }
  }
}

pub proof fn last_doorstep_decides_promise(
  doorsteps: [Doorstep],
  entries: [Entry],
  timing: Timing?,
) {
  require entries.size > 0, are_doorsteps_of(doorsteps, entries)

  claim (check_promise(doorsteps[doorsteps.size - 1], timing) succeeds)
    == opens_by_promise(entries, timing?.start, timing?.within_minutes)

  prove doorstep_number(entries, entries.size - 1) == doorsteps.size - 1
}

pub spec fn timing_from(start: ClockTime?, within_minutes: Count?, minutes: Minutes?) -> Timing? {
  Timing { start: try start, minutes: try minutes, within_minutes }
}
