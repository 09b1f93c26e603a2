# Cargo bike job pricing

This library prices jobs for a courier cooperative, whose riders pick up and drop off parcels at several places in one ride. A dispatcher gives it a job, the rates and a table of distances. It chooses the cheapest bike or trailer that carries the load on time, and returns the customer's price beside the rider's pay. It comes with a small command that prints the quote.

## Quote a job

Run these in the project's folder. The prices in demo/ are made up.

    stet build
    tmp/main demo/job.json --rates demo/rates.json --distances demo/distances.csv

The command prints this quote:

    bakfiets, for a peak load of 59.5 kg, 285 L   7.00
    Stop at Westerstraat 40                       2.50
    Ride 2.1 km with 51.5 kg, 110 L               3.36
    Stop at Singel 600                            2.50
      12 min waiting                              3.50
    Ride 1.6 km with 59.5 kg, 270 L               2.56
    Stop at Albert Cuypstraat 12                  2.50
    Ride 4.3 km with 44.5 kg, 285 L               6.88
      1 ferry                                     2.50
    Stop at NDSM-plein 28                         2.50
      3 floors by stairs                          2.25
    Urgency                                       9.51
    Discount                                     -4.76

    Customer's price (EUR)                       42.80
    Rider's pay                                  33.29
    Left for the cooperative                      9.51

With no job file, the command reads standard input. It exits with 1 if the job is refused, with 2 if an input can't be read, and with 3 if the output can't be written.

A job that has a start time gets a timetable too:

    tmp/main demo/timed_job.json --rates demo/timed_rates.json --distances demo/distances.csv

That prints:

    city bike + trailer, for a peak load of 45 kg, 60 L   9.00
    Stop at Westerstraat 40, 09:00 to 09:04               2.50
    Ride 2.1 km with 45 kg, 60 L                          3.05
    Stop at Singel 600, 09:15 to 09:34                    2.50
      15 min waiting                                      5.00

    Customer's price (EUR)                               22.05
    Rider's pay                                          15.44
    Left for the cooperative                              6.61

The shop at Singel 600 opens at 09:30. The bakfiets has the cheaper ride, but it would wait there for 19 minutes and come to 22.36.

## Four words

- An *entry* is one item in a job's list, with a place and what happens there. The job's file calls that list `stops`.
- A *stop* is all the entries in a row at one place. Coming back to a place later is a new stop.
- A *leg* is the ride from one stop to the next.
- The *fare* is what a job comes to before its discount, and the *price* is what's left after it.

## The inputs

Start from the files in demo/. Euros and percentages have up to two decimals, and minutes are whole. Kilograms, litres, kilometres and speeds have up to three decimals. Times are written as "HH:MM", from "00:00" to "23:59". A negative number or an unknown JSON field is refused.

### The job

[A job](demo/job.json) is JSON. It has `parcels`, each with a name, `kg` and `litres`, and `stops`, which lists its entries in order. It may name an `urgency` from the rates, and may have a `discount` with a `percent` and an amount of `euros`.

An entry has a `place`, and may have `pick_up`, `drop_off`, `wait_minutes` and `floors`. The floors are those that the rider climbs by the stairs.

[A timed job](demo/timed_job.json) has a `start`, which is when the rider reaches the first stop. Its entries may have a `not_before`, which is when they open, and a `not_after`, which is when they're due.

### The rates

[The rates](demo/rates.json) are JSON too. They have the `vehicles`, where a bike with a trailer is a vehicle of its own, the charges for a stop under `doorstep`, and the `rider_percent`. Each of the `urgencies` may have a `percent` and an amount of `euros`.

[Rates for timed jobs](demo/timed_rates.json) also have a `km_per_hour` for each vehicle, and `minutes`, with `per_stop`, `per_floor` and `per_ferry`. An urgency may promise a time with `within_minutes`. The rates may have a `rider_minimum_per_hour` in euros, and there's no minimum if that's left out or `null`.

### The distance table

[The table](demo/distances.csv) is CSV. Its cells are separated by commas, or by semicolons with decimal commas, as a Dutch spreadsheet writes them.

It needs the columns `from`, `to`, `km` and `ferries`, headed in any mix of capital and small letters. A table that has one of those twice is refused. Other columns are ignored, even if they share a heading.

A cell is *blank* if it's empty or holds only spaces and tabs. A blank under `ferries` means 0, but a blank `from`, `to` or `km` is refused, and so is a row with too few cells. A row whose cells are all blank is skipped, above the headings or below, though line numbers in messages still count it.

## The rules

[NOTES.md](NOTES.md) has the finer points.

### Distances and loads

Each leg has the kilometres and ferries of the table's row for that direction, or else those of the row for the way back. A distance is never worked out from other rows. A table is refused if two rows for the same direction differ, or if a row from a place to itself has kilometres or ferries.

A leg's load is the weight and volume of the parcels that are aboard. The peak load is the most weight and the most volume on any leg.

### The timetable

A leg takes its kilometres at the vehicle's speed, rounded up to a whole minute, plus `per_ferry` for each ferry.

The rider takes a stop's entries in the order entered. At each, the rider waits until its `not_before`, if that's still ahead, and then for its own `wait_minutes`. All those minutes are the stop's *waiting*. The stop then takes `per_stop` once, and `per_floor` for each floor that's charged. A job with no start has no timetable, and its waiting is just the entered minutes.

So **the order of a stop's entries counts.** Say that a rider arrives at 09:12 for a drop with 20 minutes' wait, and for a pickup from 10:00. If the drop is entered first, the waiting ends at 10:00. If the pickup is, it ends at 10:20.

A vehicle is *on time* if it reaches each stop by the earliest `not_after` of its entries, reaches the last stop at most `within_minutes` after the start, and leaves it by 23:59. The first two limits are only for arriving, so the waiting may run past them. With no start, every vehicle is on time.

### The price and the pay

1. The ride costs the vehicle's call-out fee, and its rates for each leg's distance and ferries.
2. Each stop costs one stop fee, however many parcels it's for. Its stairs are charged once, up to the highest floor of its entries. Each minute of its waiting is charged, after the free minutes, which come off once.
3. An urgency adds its percentage of the ride and the stops, and then its amount.
4. The rider's *share* is `rider_percent` of the ride, the stops and the urgency.
5. If the share is below the hourly minimum, the difference is added as a *top-up*. That completes the fare, and the rider's pay is the share and the whole top-up.
6. A discount takes its percentage off the fare, and then its amount, until the job is free. The cooperative has what's left of the price once the rider is paid.

The minimum is the hourly rate for the minutes from the start until the rider leaves the last stop, including ferries and all waiting. It's rounded up to a whole cent. Each leg's distance charge, the urgency, the share and the discount are rounded to the nearest cent, and half a cent goes up. No VAT is added.

For example, the timed job above takes 34 minutes. With `"rider_minimum_per_hour": 30.00` added to its rates, its quote ends like this:

    Top-up to the hourly minimum                          1.56

    Customer's price (EUR)                               23.61
    Rider's pay                                          17.00
    Left for the cooperative                              6.61

### The vehicle

The quote is for the vehicle with the lowest fare, among those that carry the load on every leg and are on time. A tie goes to the one that's listed first. The fare includes waiting and any top-up, so a closed door can move a job to a slower bike, and a minimum can move it to a faster one.

### Jobs that are refused

A job is refused unless all of these hold:

- It has an entry, and the table has a row for each leg, in either direction.
- Each parcel is picked up once, and dropped off once at a later stop. No entry names a parcel that isn't listed.
- Its urgency, if it has one, is in the rates.
- If it has no start, it has no `not_before` or `not_after`, and its urgency has no `within_minutes`.
- If it has a start, the rates have `minutes` and a speed for every vehicle, even one that's too small. No entry's `not_before` is later than its own `not_after`.
- If its urgency has `within_minutes`, each entry of the last stop opens by then. Opening on that very minute is fine.
- Some vehicle carries the load on every leg and is on time.

Any such job gets a quote, unless its numbers are too large. That means that the load after some entry, one stop's entered waits or the lowest fare doesn't fit in 64 bits.

The refusal says what's wrong. If no vehicle is on time, it gives the time of the fastest that carries the load:

    bike-quote: no bike or trailer reaches 'NDSM-plein 28' by 09:28; the earliest is 09:29

## Limits

- A timed job has to fit within one day. Ferries take a fixed time, with no sailing times.
- The hourly minimum doesn't cover a job with no start, which is quoted as if there were no minimum. Nor does it cover the rides to the first stop and from the last.
- An urgency without `within_minutes` promises no time, and may even go by a slower bike.
- Each stop has its own free minutes, so moving a wait can change the price.
- If you know that the rider must climb twice at one stop, enter the total in one entry. Two climbs of 3 floors are `"floors": 6`.
- A table that's cut short or mistyped, but still valid, is believed. That includes a ferry that's left blank.

## Calling the library

Add it to a Stet project with `stet add DIR coop/bike_pricing`, where DIR is this folder, and write `import coop/bike_pricing`.

`bike_pricing.quote(job, distance_table, rates)` returns a `Quote`, or fails with the reason that the job is refused. It touches no files. Build its arguments in code, or read them with `read_job`, `read_distances` and `read_rates`, and print its result with `as_text`. [demo/cake.stet](demo/cake.stet) is a whole program, which you can run from this folder:

    stet build demo/cake.stet -o tmp/cake
    tmp/cake

It prints:

    city bike: price 13.02, pay 9.11
    bakfiets: there from 09:11 to 09:17
    at 45.00 an hour: top-up 0.95, pay 12.75

A `Quote` has the `price`, the `rider_pay` and the itemized `fare`. The top-up is `fare.top_up`, which is part of `fare.total`, and is zero if there's none. `fare.doorsteps` has the charges for each stop. In a timed quote, each of those has a `stay`, with its `arrival`, its `departure` and all its waiting as `wait_minutes`.

A job that can't be put on the clock, or whose last stop opens after its urgency's promise, fails with a case of `TimingProblem`. One that no vehicle does on time fails with a case of `Late`. [bike_pricing.stet](bike_pricing.stet) lists all that a caller can use, and explains where a name in the code differs from the words here.

## What's proved, and what's only tested

`stet prove` checks the proofs, and `stet test --scripts` runs the tests. The claims on `quote`, in [src/quotes.stet](src/quotes.stet), are the place to start reading the code.

### Proved

Everything under [The rules](#the-rules) is proved for every input, to the cent and to the minute, apart from what a refusal says. So are these:

- `quote` always ends, and never panics.
- A job is only refused as too heavy or bulky, as late or as too large when that's true.
- Each parcel is aboard on at least one leg, and is within the chosen vehicle's limits.
- The rider never leaves a stop before one of its entries opens. The waiting is enough for all its entries, and a minute less wouldn't be.
- If there's a top-up, a cent less would leave the rider below the minimum.
- Changing the discount never changes the rider's pay, or gets the job refused. With no discount, the price covers the pay.
- The charges and the top-up, less the discount, add up to the price, which is never below zero.
- With no start, the vehicle is chosen by the cost of its ride alone. With no minimum, it's chosen by the cost of its ride and the stops.

The proofs begin once the job, the rates and the table's rows have been read, and end at the `Quote`, before it's printed. They don't cover running out of memory.

### Only tested

- Reading the JSON and the CSV is only tested. That includes all that [The inputs](#the-inputs) says about the table, reading a place the same way from both files, and not panicking on damaged input.
- Printing the quote and the exit codes are only tested.
- So is what a refusal says, apart from the three reasons above. That includes the parcel, place, vehicle, times or peak load that it names, and whether a late job is said to be late at a stop or to run past midnight.
- It's only tested that a job with no start prints the very same quote or refusal, whatever speeds and hourly minimum the rates have.
- Speed is tested by test/large.sh, which quotes a job of 200,000 stops, with and without times, with a top-up, and from a table full of blanks.

src/comparisons.tests checks each printed line and each refusal against the separate slow model in src/model.tests. Its random jobs, from src/draws.tests, often have a tie or a fault, or miss a limit by a gram, a minute or a cent.

### Checked at run time

No amount in the inputs may be negative, no speed zero, and no time outside the day. Neither the rider's percentage nor a discount's may be over 100. No name may be blank, and no two vehicles may share one. An input file that breaks one of these is refused, and a caller's code that builds such a value panics.

Nothing checks a `Quote` that a caller builds or edits, and `as_text` panics on one that lacks a leg between two stops.
