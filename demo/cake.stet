// Calls the library for a job that's built in code.
import bike_pricing { Job, Load, Stop, read_distances, read_rates }

const rates: Str = embed "rates.json"
const distances: Str = embed "distances.csv"

fn main() {
  var job = Job {
    stops: [
      Stop { place: "Westerstraat 40", pick_up: ["cake"] },
      Stop { place: "Singel 600", drop_off: ["cake"], floors: 2 },
    ],
    parcels: Map(),
  }

  job.parcels["cake"] = Load { kg: 3.5, litres: 30 }

  quote = bike_pricing.quote(job, read_distances(distances), read_rates(rates))
  Console.print("{quote.fare.ride.vehicle.name}: price {quote.price}, pay {quote.rider_pay}")
}
