import ./jobs { Load }
import ./routes { Leg }
import ./units { Kilometres }

const most = Int.max_value()

const from_nine = Timing {
  start: ClockTime(9, 0),
  minutes: Minutes { per_stop: 4, per_floor: 2, per_ferry: 12 },
}

// At 12 km per hour, each leg takes 10 minutes.
fn three_doorsteps() -> Route {
  leg = Leg { leaves: 0, way: Way { from: "A", to: "B", km: 2 }, load: Load { kg: 0, litres: 0 } }

  places: List<Name> = ["A", "B", "C"]
  Route {
    doorsteps: places.map(place => Doorstep { place, floors: 0, wait_minutes: 0 }),
    legs: [leg, leg],
  }
}

fn times_of(route: Route, timing: Timing = from_nine) -> Text {
  timetable(route, timing, 12).map(stay => "{stay.arrival}-{stay.departure}").join(" ")
}

test "each leg is rounded up by itself, and each ferry and floor takes time" {
  var route = three_doorsteps()
  expect times_of(route) == "09:00-09:04 09:14-09:18 09:28-09:32"

  for edit leg in route.legs { leg.way.km = 2.001 }
  expect times_of(route) == "09:00-09:04 09:15-09:19 09:30-09:34"

  route.legs[0].way.ferries = 2
  route.doorsteps[2].floors = 3
  expect times_of(route) == "09:00-09:04 09:39-09:43 09:54-10:04"
}

test "the minutes that a rider is early are added to the entered waits" {
  var route = three_doorsteps()
  route.doorsteps[0].early_until = ClockTime(9, 10)
  route.doorsteps[0].wait_minutes = 3
  route.doorsteps[1].early_until = ClockTime(9, 20)
  expect times_of(route) == "09:00-09:17 09:27-09:31 09:41-09:45"
  expect timetable(route, from_nine, 12).map(stay => stay.wait_minutes) == [13, 0, 0]
}

test "arriving at the limit is on time, and the first late doorstep is named" {
  var route = three_doorsteps()
  route.doorsteps[1].not_after = ClockTime(9, 14)
  route.doorsteps[2].not_after = ClockTime(9, 0)
  expect times_of(route) fails Late.at_stop("C", _, _)

  route.doorsteps[1].not_after = ClockTime(9, 13)
  expect times_of(route) fails Late.at_stop("B", _, _)

  route.doorsteps[0].not_after = ClockTime(8, 59)
  expect times_of(route) fails Late.at_stop("A", _, _)
}

fn verdict_with(not_after: ClockTime?, within_minutes: Count) -> Text {
  var route = three_doorsteps()
  route.doorsteps[2].not_after = not_after
  _ = times_of(route, Timing { ..from_nine, within_minutes }) catch e { return "{e}" }
  "on time"
}

test "the last doorstep's limit is the tighter of its not_after and the urgency's" {
  expect verdict_with(none, each(28, most)) == "on time"
  expect verdict_with(each<ClockTime?>(none, ClockTime(9, 20)), 5)
    == "no bike or trailer reaches 'C' by 09:05; the earliest is 09:28"
  expect verdict_with(ClockTime(9, 20), each(27, most))
    == "no bike or trailer reaches 'C' by 09:20; the earliest is 09:28"
}

test "running past midnight, by however much, is reported ahead of a late doorstep" {
  var route = three_doorsteps(), timing = from_nine
  route.doorsteps[0].not_after = ClockTime(8, 0)
  match each(0..7) {
    0 => timing.start = ClockTime(23, 28)
    1 => timing.minutes.per_stop = most
    2 => route.legs[1].way.km = Kilometres.units(most)
    3 => route.legs[1].way.ferries = most
    4 => route.doorsteps[2].floors = most
    5 => route.doorsteps[2].wait_minutes = most
    else => route.doorsteps[2].early_until = ClockTime(23, 56)
  }

  expect times_of(route, timing) fails Late.past_midnight
}
