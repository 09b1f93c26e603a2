// The amounts that jobs and rates are written in. All of them are exact, and none is negative.
//
// They have no upper limits, so arithmetic on them is checked, and fails with `TooLarge`.

pub type SignedEuros = Decimal(2)
pub type Euros = SignedEuros where it >= 0, "can't be negative"
pub type Kilograms = Decimal(3) where it >= 0, "can't be negative"
pub type Litres = Decimal(3) where it >= 0, "can't be negative"
pub type Kilometres = Decimal(3) where it >= 0, "can't be negative"
pub type KmPerHour = Decimal(3) where it > 0, "has to be above zero"
pub type Percent = Decimal(2) where it >= 0, "can't be negative"
pub type Share = Percent where it <= 100, "can't be over 100"
pub type Count = Int where it >= 0, "can't be negative"

// The name of a place, a parcel, a vehicle or an urgency.
pub type Name = Text where not it.is_blank(), "can't be blank"

// A total doesn't fit in 64 bits.
pub data TooLarge {}

pub TooLarge is Shown {
  fn text(self) -> Text { "the job's numbers are too large to work with" }
}

pub fn add(a: Euros, b: Euros) -> Euros {
  claim fails == overflows(a.units + b.units)
  claim if succeeds { result == a + b }

  a.checked_add(b) else fail TooLarge {}
}

pub fn times(rate: Euros, count: Count) -> Euros {
  claim fails == overflows(rate.units * count)
  claim if succeeds { result.units == rate.units * count }

  SignedEuros.units(rate.units.checked_mul(count) else fail TooLarge {})
}

// Rounds to the nearest cent, and half a cent up.
pub fn for_distance(per_km: Euros, distance: Kilometres) -> Euros {
  claim fails == overflows((per_km.units * distance.units + 500) / 1000)
  claim if succeeds { result.units == (per_km.units * distance.units + 500) / 1000 }

  per_km.mul(distance, :half_up) else fail TooLarge {}
}

// Rounds up to a whole cent.
pub fn for_minutes(per_hour: Euros, minutes: Count) -> Euros {
  claim fails == overflows(hourly_cents(per_hour, minutes))
  claim if succeeds { result.units == hourly_cents(per_hour, minutes) }

  per_hour.mul_div(minutes, 60, :ceiling) else fail TooLarge {}
}

// Rounds to the nearest cent, and half a cent up.
pub fn percent_of(amount: Euros, percent: Percent) -> Euros {
  claim fails == overflows(percent_of_cents(amount.units, percent))
  claim if succeeds { result.units == percent_of_cents(amount.units, percent) }

  amount.mul_div(percent.units, 10_000, :half_up) else fail TooLarge {}
}

// Like `percent_of`, but a part of an amount always fits.
pub fn share_of(amount: Euros, share: Share) -> Euros {
  claim result.units == percent_of_cents(amount.units, share)
  claim result <= amount

  amount.mul_div(share.units, 10_000, :half_up) else never
}

pub spec fn percent_of_cents(cents: Int, percent: Percent) -> Int {
  (cents * percent.units + 5000) / 10_000
}

pub spec fn hourly_cents(per_hour: Euros, minutes: Int) -> Int {
  (per_hour.units * minutes + 59) / 60
}

pub spec fn overflows(units: Int) -> Bool { units > Int.max_value() }
