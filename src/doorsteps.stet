// What a visit costs: the stop fee, the stairs and the waiting.
import ./routes { Doorstep }
import ./timetables { Stay }
import ./units { Count, Euros, add, overflows, times }

pub data DoorstepRates {
  stop_fee: Euros,
  per_floor: Euros,
  per_wait_minute: Euros,
  free_wait_minutes: Count,  // at each doorstep
}

pub data DoorstepCharge {
  doorstep: Doorstep,
  stop_fee: Euros,
  stairs: Euros,
  waiting: Euros,
  stay: Stay? = none,  // when the rider is there, if the job is timed
}

pub fn price_doorstep(doorstep: Doorstep, stay: Stay?, rates: DoorstepRates) -> DoorstepCharge {
  claim if fails { overflows(visit_cents(doorstep, rates)) }
  claim if succeeds { result.doorstep == doorstep and is_charged_by(result, rates) }

  DoorstepCharge {
    doorstep,
    stop_fee: rates.stop_fee,
    stairs: times(rates.per_floor, doorstep.floors),
    waiting: price_waiting(doorstep, stay, rates),
    stay,
  }
}

// `stays` is empty if the job isn't timed.
pub fn price_all_waiting(doorsteps: [Doorstep], stays: [Stay], rates: DoorstepRates) -> Euros {
  var total: Euros = 0
  for at, doorstep in doorsteps {
    total = add(total, price_waiting(doorstep, stays.get(at), rates))
  }

  total
}

fn price_waiting(doorstep: Doorstep, stay: Stay?, rates: DoorstepRates) -> Euros {
  times(rates.per_wait_minute, max(total_wait(doorstep, stay) - rates.free_wait_minutes, 0))
}

// With no timetable, the rider is never early.
pub fn total_wait(doorstep: Doorstep, stay: Stay?) -> Count {
  stay?.wait_minutes else doorstep.wait_minutes
}

pub fn total_of(charges: [DoorstepCharge]) -> Euros {
  claim fails == overflows(doorstep_cents(charges))
  claim if succeeds { result.units == doorstep_cents(charges) }

  var total: Euros = 0
  for charge in charges {
    total = add(total, add(charge.stop_fee, add(charge.stairs, charge.waiting)))
  }

  total
}

pub spec fn is_charged_by(charge: DoorstepCharge, rates: DoorstepRates) -> Bool {
  charge.stop_fee == rates.stop_fee
    and charge.stairs.units == stairs_cents(charge.doorstep, rates)
    and charge.waiting.units == waiting_cents(charge.doorstep, rates)
}

pub spec fn visit_cents(doorstep: Doorstep, rates: DoorstepRates) -> Int {
  rates.stop_fee.units + stairs_cents(doorstep, rates) + waiting_cents(doorstep, rates)
}

spec fn stairs_cents(doorstep: Doorstep, rates: DoorstepRates) -> Int {
  rates.per_floor.units * doorstep.floors
}

spec fn waiting_cents(doorstep: Doorstep, rates: DoorstepRates) -> Int {
  if doorstep.wait_minutes <= rates.free_wait_minutes { return 0 }
  rates.per_wait_minute.units * (doorstep.wait_minutes - rates.free_wait_minutes)
}

pub spec fn doorstep_cents(charges: [DoorstepCharge]) -> Int {
  charges.sum(charge => charge.stop_fee.units + charge.stairs.units + charge.waiting.units)
}
