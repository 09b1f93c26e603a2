// Prices a courier job with several pickups and drops, for the customer and for the rider.
//
// This is all that other projects can use. The code and its claims are in src/.
//
// The code in src/ has one word for each thing, and two of them differ from what a user sees:
// - An *entry* is one item of a job's `stops`. Callers know its type as `Stop`.
// - A *doorstep* is all the entries in a row at one place. README.md, the printed quote and the
//   messages call that a stop, and so do public names such as `stop_fee`, `per_stop` and `at_stop`.
pub module

import csv
import json
import ./src/clock_times
import ./src/distances
import ./src/doorstep_charges
import ./src/doorsteps
import ./src/fares
import ./src/inputs
import ./src/jobs
import ./src/offers
import ./src/quotes
import ./src/rates
import ./src/reports
import ./src/routes
import ./src/timetables
import ./src/timings
import ./src/trips
import ./src/units
import ./src/vehicles

// Prices the job on the cheapest vehicle that carries it on time, or fails with why it's refused.
pub fn quote(job: Job, distance_table: DistanceTable, rates: Rates) -> Quote
    fails ParcelProblem | RouteProblem | TimingProblem | NothingCarries | Late | UnknownUrgency | TooLarge {
  claim same as quotes.quote

  quotes.quote(job, distance_table, rates)
}

// Reads a job from JSON.
pub fn read_job(text: Str) -> Job fails json.Error { inputs.read_job(text) }

// Reads the rates from JSON.
pub fn read_rates(text: Str) -> Rates fails json.Error { inputs.read_rates(text) }

// Reads CSV with the columns from, to, km and ferries, in any capitals.
pub fn read_distances(text: Str) -> DistanceTable
    fails csv.ParseError | csv.RecordError | TableProblem {
  inputs.read_distances(text)
}

// Itemizes a quote that `quote` returned.
pub fn as_text(priced: Quote) -> Text { reports.as_text(priced) }

// The job.
pub type Job = jobs.Job
pub type Stop = jobs.Entry
pub type Parcels = jobs.Parcels
pub type Load = jobs.Load
pub type Discount = jobs.Discount

// The distances and the rates.
pub type DistanceTable = distances.DistanceTable
pub type Way = distances.Way
pub type Rates = rates.Rates
pub type Fleet = rates.Fleet
pub type Vehicle = vehicles.Vehicle
pub type DoorstepRates = doorstep_charges.DoorstepRates
pub type Surcharge = fares.Surcharge
pub type Minutes = timings.Minutes

// The quote.
pub type Quote = quotes.Quote
pub type Fare = fares.Fare
pub type Ride = vehicles.Ride
pub type LegCharge = vehicles.LegCharge
pub type Leg = routes.Leg
pub type DoorstepCharge = doorstep_charges.DoorstepCharge
pub type Doorstep = doorsteps.Doorstep
pub type Stay = doorsteps.Stay

// The reasons for a refusal.
pub type ParcelProblem = trips.ParcelProblem
pub type Handling = jobs.Handling
pub type RouteProblem = routes.RouteProblem
pub type TimingProblem = timings.TimingProblem
pub type NothingCarries = offers.NothingCarries
pub type Late = timetables.Late
pub type UnknownUrgency = rates.UnknownUrgency
pub type TooLarge = units.TooLarge
pub type TableProblem = distances.TableProblem

// The units.
pub type Euros = units.Euros
pub type SignedEuros = units.SignedEuros
pub type Kilograms = units.Kilograms
pub type Litres = units.Litres
pub type Kilometres = units.Kilometres
pub type KmPerHour = units.KmPerHour
pub type Percent = units.Percent
pub type Share = units.Share
pub type Count = units.Count
pub type Name = units.Name
pub type ClockTime = clock_times.ClockTime
pub type MinuteOfDay = clock_times.MinuteOfDay
