// The library's entry point: `quote` prices a job for the customer and for the rider.
import ./distances { DistanceTable }
import ./doorsteps { DoorstepCharge, DoorstepRates, price_doorstep, total_of }
import ./jobs { Discount, Job, Load, Parcels, Stop }
import ./routes { plan_route }
import ./units { Euros, Name, Percent, Share, SignedEuros, add, percent_of, share_of }
import ./vehicles { Ride, Vehicle, cheapest_ride }

pub data Rates {
  vehicles: Fleet,
  doorstep: DoorstepRates,
  urgencies: Map<Name, Surcharge> = Map(),
  rider_percent: Share,
}

// A quote tells the rider what to take by its name.
pub type Fleet = List<Vehicle>
  where Set.of(it.map(vehicle => vehicle.name)).size == it.size, "two vehicles have the same name"

// A percentage of the ride and the doorsteps, and a fixed amount on top.
pub data Surcharge { percent: Percent = 0, euros: Euros = 0 }

// What a job comes to before any discount.
pub data Fare {
  peak_load: Load,
  ride: Ride,
  doorsteps: List<DoorstepCharge>,
  urgency: Euros,
  total: Euros,
}

pub data Quote {
  fare: Fare,
  discount: Euros,
  price: Euros,  // what the customer pays
  rider_pay: Euros,
  cooperative: SignedEuros,  // what's left of the price, which a deep discount makes negative
}

pub data UnknownUrgency { name: Name }

pub UnknownUrgency is Shown {
  fn text(self) -> Text { "the rates have no urgency named '{@name}'" }
}

pub fn quote(job: Job, distance_table: DistanceTable, rates: Rates) -> Quote {
  fare = fare_for(job.stops, job.parcels, rates.surcharge(job.urgency), distance_table, rates)
  rider_pay = share_of(fare.total, rates.rider_percent)
  discount = discount_on(fare.total, job.discount)
  price = fare.total - discount
  Quote { fare, discount, price, rider_pay, cooperative: price - rider_pay }
}

// This isn't given the whole job, so that the discount can't affect the vehicle or the rider's pay.
fn fare_for(
  stops: [Stop],
  parcels: Parcels,
  surcharge: Surcharge,
  distance_table: DistanceTable,
  rates: Rates,
) -> Fare {
  route = plan_route(stops, parcels, distance_table)
  ride = cheapest_ride(rates.vehicles, route)
  charges = route.doorsteps.map(doorstep => price_doorstep(doorstep, rates.doorstep))
  work = add(ride.total, total_of(charges))
  urgency = surcharge.on(work)
  total = add(work, urgency)
  Fare { peak_load: route.peak_load(), ride, doorsteps: charges, urgency, total }
}

fn Rates.surcharge(self, urgency: Name?) -> Surcharge {
  name = urgency else return Surcharge {}
  @urgencies.get(name) else fail UnknownUrgency { name }
}

pub fn Surcharge.on(self, amount: Euros) -> Euros { add(percent_of(amount, @percent), @euros) }

// A voucher that's worth more than the rest of the fare makes the job free, and isn't paid out.
pub fn discount_on(total: Euros, discount: Discount) -> Euros {
  share = share_of(total, discount.percent)
  share + min(discount.euros, total - share)
}
