const usual = DoorstepRates {
  stop_fee: 2.50,
  per_floor: 0.75,
  per_wait_minute: 0.40,
  free_wait_minutes: 5,
}

fn charge_for(floors: Count, wait_minutes: Count) -> DoorstepCharge {
  price_doorstep(Doorstep { place: "A", floors, wait_minutes }, none, usual)
}

test "each floor is charged" {
  expect charge_for(0, 0).stairs == 0
  expect charge_for(4, 0).stairs == 3
}

test "only the minutes after the free ones are charged" {
  expect charge_for(0, each(0, 4, 5)).waiting == 0
  expect charge_for(0, 6).waiting == 0.40
}

test "the total has every doorstep's fee, stairs and waiting" {
  expect total_of([charge_for(0, 0).doorstep, charge_for(2, 15).doorstep], [], usual) == 10.50
}
