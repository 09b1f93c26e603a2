// The cooperative's rates, and the part of them that applies to one job.
import json { Json }
import ./doorstep_charges { DoorstepRates }
import ./fares { Surcharge, Terms }
import ./timings { Minutes }
import ./units { Euros, Name, Share }
import ./vehicles { Vehicle }

pub data Rates {
  vehicles: Fleet,
  doorstep: DoorstepRates,
  urgencies: Map<Name, Surcharge> = Map(),
  rider_percent: Share,
  minutes: Minutes? = none,
  rider_minimum_per_hour: Euros? = none,  // only for timed jobs
}

pub Rates is Json

// A quote tells the rider what to take by its name.
pub type Fleet = List<Vehicle>
  where Set.of(it.map(vehicle => vehicle.name)).size == it.size, "two vehicles have the same name"

pub data UnknownUrgency { name: Name }

pub UnknownUrgency is Shown {
  fn text(self) -> Text { "the rates have no urgency named '{@name}'" }
}

pub fn find_surcharge(rates: Rates, urgency: Name?) -> Surcharge {
  name = urgency else return Surcharge {}
  rates.urgencies.get(name) else fail UnknownUrgency { name }
}

pub fn terms_of(rates: Rates, surcharge: Surcharge) -> Terms {
  Terms {
    doorstep: rates.doorstep,
    surcharge,
    rider_percent: rates.rider_percent,
    minimum_per_hour: rates.rider_minimum_per_hour,
  }
}

pub spec fn has_surcharge(rates: Rates, urgency: Name?) -> Bool {
  if urgency is some(name) { rates.urgencies.has(name) } else { true }
}

pub spec fn surcharge_of(rates: Rates, urgency: Name?) -> Surcharge {
  if urgency is some(name) and rates.urgencies.get(name) is some(surcharge) { return surcharge }
  Surcharge { percent: 0, euros: 0 }
}
