// A job, as the dispatcher enters it.
import json { Json }
import ./clock_times { ClockTime }
import ./units { Count, Euros, Kilograms, Litres, Name, Share }

// The size of a parcel or of several together.
pub data Load { kg: Kilograms, litres: Litres }

pub Load is Json

pub Load is Shown {
  fn text(self) -> Text {
    "{@kg.text().without_trailing_zeros()} kg, {@litres.text().without_trailing_zeros()} L"
  }
}

pub type Parcels = Map<Name, Load>

// One item of a job's `stops`. Entries in a row at one place make one doorstep.
pub data Entry {
  place: Name,
  pick_up: List<Name> = [],
  drop_off: List<Name> = [],
  floors: Count = 0,  // climbed by the stairs, so 0 if there's a lift
  wait_minutes: Count = 0,
  not_before: ClockTime? = none,  // a rider who is early waits until then
  not_after: ClockTime? = none,   // the rider has to arrive by then
}

// A percentage off the fare, and then a fixed amount, such as a voucher.
pub data Discount { percent: Share = 0, euros: Euros = 0 }

// `urgency` names one of those in the rates.
pub data Job {
  stops: List<Entry>,
  parcels: Parcels,
  urgency: Name? = none,
  discount: Discount = Discount {},
  start: ClockTime? = none,  // when the rider reaches the first doorstep, if the job is timed
}

pub Job is Json

pub table Handling | words: Str {
  pick_up          | "picked up"
  drop_off         | "dropped off"
}

pub fn Entry.parcels(self, handling: Handling) -> [Name] {
  // The claims about parcels use this too, so they wouldn't notice a slip here.
  claim if handling == :pick_up { result == @pick_up } else { result == @drop_off }

  match handling {
    :pick_up => @pick_up
    :drop_off => @drop_off
  }
}

// The next entry is at a different place.
pub spec fn moves_on(entries: [Entry], at: Int) -> Bool {
  0 <= at < entries.size - 1 and entries[at].place != entries[at + 1].place
}

// The positions of the entries from which the rider goes on to a different place.
pub spec fn moves(entries: [Entry]) -> [Int] {
  range_list(0, entries.size - 1).filter(at => moves_on(entries, at))
}

// The number of the doorstep that an entry is part of, counting from 0.
pub spec fn doorstep_number(entries: [Entry], at: Int) -> Int {
  range_list(0, at).count(i => moves_on(entries, i))
}
