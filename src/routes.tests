const a_to_b = Way { from: "A", to: "B", km: 2 }
const b_to_c = Way { from: "B", to: "C", km: 3, ferries: 1 }
const books = Load { kg: 30, litres: 40 }
const tulips = Load { kg: 3, litres: 120 }

fn route_by(entries: [Entry]) -> Route {
  var parcels = Parcels()
  parcels["books"] = books
  parcels["tulips"] = tulips
  plan_route(entries, parcels, DistanceTable([a_to_b, b_to_c]))
}

test "the peaks of weight and volume can be on different legs" {
  route = route_by([
    Entry { place: "A", pick_up: ["books"] },
    Entry { place: "B", pick_up: ["tulips"], drop_off: ["books"] },
    Entry { place: "C", drop_off: ["tulips"] },
  ])

  expect route.legs
    == [Leg { leaves: 0, way: a_to_b, load: books }, Leg { leaves: 1, way: b_to_c, load: tulips }]
  expect route.peak_load() == Load { kg: 30, litres: 120 }
}

test "entries in a row at one place are one doorstep, and coming back is another" {
  route = route_by([
    Entry { place: "A", pick_up: ["books"] },
    Entry { place: "B", pick_up: ["tulips"], floors: 3, wait_minutes: 4 },
    Entry { place: "B", drop_off: ["books"], floors: 2, wait_minutes: 5 },
    Entry { place: "A", drop_off: ["tulips"] },
  ])

  expect route.doorsteps.map(doorstep => doorstep.place) == ["A", "B", "A"]
  expect route.doorsteps[1] == Doorstep { place: "B", floors: 3, wait_minutes: 9 }

  // The books and the tulips are never ridden anywhere together.
  expect route.legs.map(leg => leg.load) == [books, tulips]
}

test "a leg that isn't in the distance table is refused" {
  expect route_by([
    Entry { place: "A", pick_up: ["books", "tulips"] },
    Entry { place: "C", drop_off: ["books", "tulips"] },
  ]) fails RouteProblem.no_distance("A", "C")
}

test "a job needs an entry" { expect route_by([]) fails RouteProblem.no_stops }
