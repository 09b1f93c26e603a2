// The distance table.
import csv
import ./units { Count, Kilometres, Name }

// The way from one place to another, and how many ferries it takes.
pub data Way { from: Name, to: Name, km: Kilometres, ferries: Count = 0 }

pub Way is csv.Csv

pub type DistanceTable { ways: Map<(Name, Name), Way> }

pub type TableProblem = conflict(from: Name, to: Name) | way_to_itself(place: Name)

pub TableProblem is Shown {
  fn text(self) -> Text {
    match self {
      :conflict(from, to) => "there are two different rows from '{from}' to '{to}'"
      :way_to_itself(place) => "the row from '{place}' to itself has to be 0 km, with no ferries"
    }
  }
}

pub fn DistanceTable.new(rows: [Way]) -> DistanceTable fails TableProblem {
  claim succeeds == are_consistent(rows)
  claim if succeeds {
    every from: Name {
      every to: Name { is_looked_up(result.way(from, to), rows, from, to) }
    }
  }

  var ways = Map<(Name, Name), Way>()
  for done, row in rows {
    invariant every seen in rows[..done] { ways.get((seen.from, seen.to)) == seen }
    invariant every ends, way in ways { ends == (way.from, way.to) and rows[..done].has(way) }

    // Staying at a place is never a leg, so such a row would silently go uncharged.
    if row.from == row.to and (row.km > 0 or row.ferries > 0) {
      fail TableProblem.way_to_itself(row.from)
    }

    if ways.get_or_insert((row.from, row.to), row) != row {
      fail TableProblem.conflict(row.from, row.to)
    }
  }

  DistanceTable { ways }
}

// A row also serves for the way back, unless that has a row of its own.
pub fn DistanceTable.way(self, from: Name, to: Name) -> Way? {
  claim if result is some(way) { way.from == from and way.to == to }

  row = try (@ways.get((from, to)) else @ways.get((to, from)))
  Way { from, to, km: row.km, ferries: row.ferries }
}

// No two rows contradict each other, and a place is no distance from itself.
pub spec fn are_consistent(rows: [Way]) -> Bool {
  every row in rows {
    (row.from != row.to or (row.km == 0 and row.ferries == 0)) and every other in rows {
      if other.from == row.from and other.to == row.to { other == row }
    }
  }
}

// `found` is the row for this direction, or else the row for the way back, or else none.
pub spec fn is_looked_up(found: Way?, rows: [Way], from: Name, to: Name) -> Bool {
  if any row in rows { row.from == from and row.to == to } {
    found is some(way) and way.from == from and way.to == to and rows.has(way)
  } else if any row in rows { row.from == to and row.to == from } {
    found is some(way)
      and way.from == from
      and way.to == to
      and rows.has(Way { ..way, from: to, to: from })
  } else {
    found is none
  }
}
