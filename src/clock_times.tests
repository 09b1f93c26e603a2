test "a time is written as HH:MM" {
  expect "{ClockTime(0, 0)} {ClockTime(9, 5)} {ClockTime(23, 59)}" == "00:00 09:05 23:59"
}

test "each minute of the day is read back" {
  for since_midnight in 0..1440 {
    time = ClockTime { since_midnight }
    expect ClockTime.read("{time}") == time
  }
}

test "no other form is a time" {
  text = each(
    "",
    ":",
    "9:00",
    "09:0",
    "009:00",
    "0900",
    "09.00",
    "24:00",
    "09:60",
    "09:00:00",
    " 9:00",
    "09:00 ",
    "+9:00",
    "-0:00",
    "09:+1",
    "0a:00",
    "1_:00",
    "é:00",
  )

  expect ClockTime.read(text) is none
}

test "adding minutes stops at the end of the day" {
  expect ClockTime(9, 50).plus(15) == ClockTime(10, 5)
  expect ClockTime(23, 0).plus(59) == ClockTime(23, 59)
  expect ClockTime(23, 0).plus(each(60, 1440, Int.max_value())) is none
}
