const north = Way { from: "Dam", to: "NDSM", km: 1.5, ferries: 1 }

test "a row serves both ways" {
  known = DistanceTable([north])
  expect known.way("Dam", "NDSM") == north
  expect known.way("NDSM", "Dam") == Way { from: "NDSM", to: "Dam", km: 1.5, ferries: 1 }
}

test "the way back can differ" {
  by_bridge = Way { from: "NDSM", to: "Dam", km: 14 }
  known = DistanceTable([north, by_bridge])
  expect known.way("Dam", "NDSM") == north
  expect known.way("NDSM", "Dam") == by_bridge
}

test "a missing distance isn't guessed from other rows" {
  known = DistanceTable([north, Way { from: "Artis", to: "Dam", km: 2 }])
  expect known.way("Artis", "NDSM") is none
}

test "a row may be repeated, but not contradicted" {
  expect DistanceTable([north, north]).way("Dam", "NDSM") == north
  expect DistanceTable([north, Way { ..north, km: 2 }]) fails :conflict("Dam", "NDSM")
  expect DistanceTable([north, Way { ..north, ferries: 0 }]) fails :conflict("Dam", "NDSM")
}

test "a place is no distance from itself" {
  stay = Way { from: "Dam", to: "Dam", km: 0 }
  expect DistanceTable([stay]).way("Dam", "Dam") == stay
  expect DistanceTable([Way { ..stay, km: 0.5 }]) fails :way_to_itself("Dam")
  expect DistanceTable([Way { ..stay, ferries: 1 }]) fails :way_to_itself("Dam")
}
