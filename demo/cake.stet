// Calls the library for a job that's built in code: with no times, on the clock, and with a
// minimum.
import bike_pricing { ClockTime, Job, Load, Stop, read_distances, read_rates }

const rates: Str = embed "rates.json"
const timed_rates: Str = embed "timed_rates.json"
const distances: Str = embed "distances.csv"

fn main() {
  var job = Job {
    stops: [
      Stop { place: "Westerstraat 40", pick_up: ["cake"] },
      Stop { place: "Singel 600", drop_off: ["cake"], floors: 2 },
    ],
    parcels: Map(),
  }

  job.parcels["cake"] = Load { kg: 3.5, litres: 30 }

  quote = bike_pricing.quote(job, read_distances(distances), read_rates(rates))
  Console.print("{quote.fare.ride.vehicle.name}: price {quote.price}, pay {quote.rider_pay}")

  job.start = ClockTime(9, 0)
  job.stops[1].not_after = ClockTime(9, 11)  // The city bike would be a minute late.
  var clock_rates = read_rates(timed_rates)
  timed = bike_pricing.quote(job, read_distances(distances), clock_rates)
  if timed.fare.doorsteps[1].stay is some(stay) {
    Console.print("{timed.fare.ride.vehicle.name}: there from {stay.arrival} to {stay.departure}")
  }

  clock_rates.rider_minimum_per_hour = 45
  topped_up = bike_pricing.quote(job, read_distances(distances), clock_rates)
  Console.print("at 45.00 an hour: top-up {topped_up.fare.top_up}, pay {topped_up.rider_pay}")
}
