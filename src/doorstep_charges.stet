// What a doorstep costs: the stop fee, the stairs and the waiting.
import ./doorsteps { Doorstep, Stay }
import ./units { Count, Euros, add, overflows, times }
import ./waits { full_wait }

pub data DoorstepRates {
  stop_fee: Euros,
  per_floor: Euros,
  per_wait_minute: Euros,
  free_wait_minutes: Count,  // at each doorstep
}

pub data DoorstepCharge {
  doorstep: Doorstep,
  stop_fee: Euros,
  stairs: Euros,
  waiting: Euros,
  stay: Stay? = none,  // when the rider is there, if the job is timed
}

// `stays` is empty if the job isn't timed.
pub fn price_doorsteps(
  doorsteps: [Doorstep],
  stays: [Stay],
  rates: DoorstepRates,
) -> List<DoorstepCharge> {
  spec cents = all_doorsteps_cents(doorsteps, stays, rates)
  claim if fails { overflows(cents) } else { charges_cents(result) == cents }
  claim if succeeds { result.map(charge => charge.doorstep) == doorsteps }
  claim if succeeds {
    every at, charge in result {
      charge.stay == stays.get(at) and is_charged_by(charge, rates)
    }
  }

  List.filled_by(doorsteps.size, at => price_doorstep(doorsteps[at], stays.get(at), rates))
}

fn price_doorstep(doorstep: Doorstep, stay: Stay?, rates: DoorstepRates) -> DoorstepCharge {
  claim if fails {
    overflows(fee_and_stairs_cents(doorstep, rates))
      or overflows(waiting_cents(full_wait(doorstep, stay), rates))
  }

  claim if succeeds {
    result.doorstep == doorstep and result.stay == stay and is_charged_by(result, rates)
  }

  DoorstepCharge {
    doorstep,
    stop_fee: rates.stop_fee,
    stairs: price_stairs(doorstep, rates),
    waiting: price_waiting(doorstep, stay, rates),
    stay,
  }
}

// What `price_doorsteps` comes to. This is called for every vehicle, so it builds no charges.
pub fn total_of(doorsteps: [Doorstep], stays: [Stay], rates: DoorstepRates) -> Euros {
  claim fails == overflows(all_doorsteps_cents(doorsteps, stays, rates))
  claim if succeeds { result.units == all_doorsteps_cents(doorsteps, stays, rates) }

  var total: Euros = 0
  for at, doorstep in doorsteps {
    waiting = price_waiting(doorstep, stays.get(at), rates)
    total = add(total, add(rates.stop_fee, add(price_stairs(doorstep, rates), waiting)))
  }

  total
}

fn price_stairs(doorstep: Doorstep, rates: DoorstepRates) -> Euros {
  times(rates.per_floor, doorstep.floors)
}

fn price_waiting(doorstep: Doorstep, stay: Stay?, rates: DoorstepRates) -> Euros {
  times(rates.per_wait_minute, max(full_wait(doorstep, stay) - rates.free_wait_minutes, 0))
}

pub spec fn is_charged_by(charge: DoorstepCharge, rates: DoorstepRates) -> Bool {
  charge.stop_fee == rates.stop_fee
    and charge.stairs.units == stairs_cents(charge.doorstep, rates)
    and charge.waiting.units == waiting_cents(full_wait(charge.doorstep, charge.stay), rates)
}

pub spec fn fee_and_stairs_cents(doorstep: Doorstep, rates: DoorstepRates) -> Int {
  rates.stop_fee.units + stairs_cents(doorstep, rates)
}

spec fn stairs_cents(doorstep: Doorstep, rates: DoorstepRates) -> Int {
  rates.per_floor.units * doorstep.floors
}

pub spec fn waiting_cents(minutes: Int, rates: DoorstepRates) -> Int {
  claim result >= 0

  if minutes <= rates.free_wait_minutes { return 0 }
  rates.per_wait_minute.units * (minutes - rates.free_wait_minutes)
}

pub spec fn all_doorsteps_cents(doorsteps: [Doorstep], stays: [Stay], rates: DoorstepRates) -> Int {
  doorsteps.sum(doorstep => fee_and_stairs_cents(doorstep, rates))
    + range_list(0, doorsteps.size)
      .sum(at => waiting_cents(full_wait(doorsteps[at], stays.get(at)), rates))
}

pub spec fn charges_cents(charges: [DoorstepCharge]) -> Int {
  charges.sum(charge => charge.stop_fee.units + charge.stairs.units + charge.waiting.units)
}
