test "a doorstep has the latest not_before of its entries, and the earliest not_after" {
  doorsteps = doorsteps_of([
    Entry { place: "A", not_after: ClockTime(8, 0) },
    Entry { place: "B", not_before: ClockTime(9, 0), not_after: ClockTime(12, 0) },
    Entry { place: "B", not_before: ClockTime(11, 0) },
    Entry { place: "B", not_after: ClockTime(10, 0) },
    Entry { place: "B", not_before: ClockTime(9, 30), not_after: ClockTime(13, 0) },
    Entry { place: "A" },
  ])

  expect doorsteps.map(doorstep => doorstep.not_before) == [none, ClockTime(11, 0), none]
  expect doorsteps.map(doorstep => doorstep.not_after) == [ClockTime(8, 0), ClockTime(10, 0), none]
}

fn early_until_after(first_wait: Count) -> ClockTime? {
  doorsteps = doorsteps_of([
    Entry { place: "A", wait_minutes: first_wait },
    Entry { place: "A", not_before: ClockTime(0, 30), wait_minutes: 20 },
    Entry { place: "A", not_before: ClockTime(0, 45), wait_minutes: 7 },
  ])

  doorsteps[0].early_until
}

test "an entry's opening only counts as far as the waits before it don't fill the time" {
  expect early_until_after(0) == ClockTime(0, 30)
  expect early_until_after(10) == ClockTime(0, 20)
  expect early_until_after(30) == ClockTime(0, 0)
  expect early_until_after(each(31, Int.max_value() - 27)) is none
}
