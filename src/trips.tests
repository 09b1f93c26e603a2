const bread = Load { kg: 2, litres: 10 }
const pick = Entry { place: "Bakery", pick_up: ["bread"] }
const drop = Entry { place: "Cafe", drop_off: ["bread"] }

fn trips_of(entries: [Entry]) -> List<Trip> {
  var parcels = Parcels()
  parcels["bread"] = bread
  find_trips(entries, parcels)
}

test "a trip runs from the pickup to the drop" {
  expect trips_of([pick, Entry { place: "Depot" }, drop])
    == [Trip { load: bread, on_at: 0, off_at: 2 }]
}

test "a parcel has to be picked up and dropped off" {
  expect trips_of([]) fails :missed("bread", :pick_up)
  expect trips_of([drop]) fails :missed("bread", :pick_up)
  expect trips_of([pick]) fails :missed("bread", :drop_off)
}

test "a parcel isn't handled twice, in one entry or in two" {
  expect trips_of([pick, pick, drop]) fails :repeated("bread", :pick_up)
  expect trips_of([pick, drop, drop]) fails :repeated("bread", :drop_off)
  expect trips_of([pick, drop, pick, drop]) fails :repeated("bread", :pick_up)
  twice = Entry { ..pick, pick_up: ["bread", "bread"] }
  expect trips_of([twice, drop]) fails :repeated("bread", :pick_up)
}

test "a parcel is dropped at a later entry than its pickup" {
  expect trips_of([drop, pick]) fails :dropped_too_soon("bread")
  expect trips_of([Entry { ..pick, drop_off: ["bread"] }]) fails :dropped_too_soon("bread")
}

test "a parcel has to leave its doorstep, and may then come back" {
  drop_here = Entry { ..drop, place: "Bakery" }
  depot = Entry { place: "Depot" }
  expect trips_of([pick, drop_here]) fails :never_rides("bread", "Bakery")
  expect trips_of([depot, pick, drop_here, depot]) fails :never_rides("bread", "Bakery")
  expect trips_of([drop_here, pick]) fails :dropped_too_soon("bread")
  expect trips_of([pick, depot, drop_here]) == [Trip { load: bread, on_at: 0, off_at: 2 }]
}

test "an entry can't name a parcel that isn't listed" {
  expect trips_of([pick, Entry { ..drop, drop_off: ["Bread"] }]) fails :unknown("Bread", :drop_off)
}
