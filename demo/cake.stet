// Calls the library for a job that's built in code.
import /src/inputs
import /src/jobs { Job, Load, Stop }
import /src/quotes

const rates: Str = embed "rates.json"
const distances: Str = embed "distances.csv"

fn main() {
  var job = Job {
    stops: [
      Stop { place: "Westerstraat 40", pick_up: ["cake"] },
      Stop { place: "Singel 600", drop_off: ["cake"], floors: 2 },
    ],
    parcels: Map(),
  }

  job.parcels["cake"] = Load { kg: 3.5, litres: 30 }

  quote = quotes.quote(job, inputs.read_distances(distances), inputs.read_rates(rates))
  Console.print("{quote.fare.ride.vehicle.name}: price {quote.price}, pay {quote.rider_pay}")
}
