import ./units { Kilograms }

const round = [
  Entry { place: "A", pick_up: ["books"] },
  Entry { place: "B", pick_up: ["tulips"] },
  Entry { place: "C", drop_off: ["books"], pick_up: ["cheese"] },
  Entry { place: "D", drop_off: ["cheese", "tulips"] },
]

fn parcels_with_books_of(kg: Kilograms) -> Parcels {
  var parcels = Parcels()
  parcels["cheese"] = Load { kg: 12.5, litres: 15 }
  parcels["books"] = Load { kg, litres: 40 }
  parcels["tulips"] = Load { kg: 3, litres: 120 }
  parcels
}

test "the load rises with each pickup and falls with each drop" {
  expect loads_on_leaving(round, parcels_with_books_of(30)) == [
    Load { kg: 30, litres: 40 },
    Load { kg: 33, litres: 160 },
    Load { kg: 15.5, litres: 135 },
    Load { kg: 0, litres: 0 },
  ]
}

test "a load that's too large to add up is refused" {
  expect loads_on_leaving(round, parcels_with_books_of(9_223_372_036_854_775)) fails TooLarge {}
}
