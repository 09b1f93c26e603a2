test "amounts round to the nearest cent, and half a cent goes up" {
  expect for_distance(1.00, 2.344) == 2.34
  expect for_distance(1.00, 2.345) == 2.35
  expect percent_of(0.10, 24.99) == 0.02
  expect percent_of(0.10, 25) == 0.03
}

test "an hourly amount is rounded up to a whole cent" {
  expect for_minutes(0.01, 0) == 0
  expect for_minutes(0.01, each(1, 60)) == 0.01
  expect for_minutes(0.01, 61) == 0.02
}

test "a total that doesn't fit is refused" {
  most: Euros = SignedEuros.units(Int.max_value())
  expect add(most, 0) == most
  expect percent_of(most, 100) == most
  expect for_minutes(most, 60) == most
  expect add(most, 0.01) fails TooLarge {}
  expect times(most, 2) fails TooLarge {}
  expect for_distance(most, 1.001) fails TooLarge {}
  expect percent_of(most, 100.01) fails TooLarge {}
  expect for_minutes(most, 61) fails TooLarge {}
}
