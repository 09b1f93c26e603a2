# Cargo bike job pricing

A library that prices a courier job with several pickups and drops, and a small command that drives it. It follows the load along the route, chooses the cheapest bike or trailer that carries it on time, and charges for each leg, ferry, stop, floor and wait. It then adds urgency and any top-up to the rider's hourly minimum, takes off any discount, and gives the customer's price beside the rider's pay.

## The command

    stet build
    tmp/main demo/job.json --rates demo/rates.json --distances demo/distances.csv

prints

    bakfiets, for a peak load of 59.5 kg, 285 L   7.00
    Stop at Westerstraat 40                       2.50
    Ride 2.1 km with 51.5 kg, 110 L               3.36
    Stop at Singel 600                            2.50
      12 min waiting                              3.50
    Ride 1.6 km with 59.5 kg, 270 L               2.56
    Stop at Albert Cuypstraat 12                  2.50
    Ride 4.3 km with 44.5 kg, 285 L               6.88
      1 ferry                                     2.50
    Stop at NDSM-plein 28                         2.50
      3 floors by stairs                          2.25
    Urgency                                       9.51
    Discount                                     -4.76

    Customer's price (EUR)                       42.80
    Rider's pay                                  33.29
    Left for the cooperative                      9.51

With no job file, it reads standard input. It exits with 1 if the job is refused, 2 if an input can't be read, and 3 if the output can't be written.

## The inputs

Start from the files in demo/, whose prices are made up. Euros and percentages have up to two decimals, and kilograms, litres and kilometres up to three. No VAT is added. A negative number or an unknown JSON field is refused.

- **[The job](demo/job.json)** has `parcels` by name, and `stops` in order. A stop has a `place`, and may have `pick_up`, `drop_off`, `wait_minutes` and `floors`, which are those climbed by the stairs. The job may name an `urgency` from the rates, and may have a `discount`, which takes off a `percent` and then an amount of `euros`.
- **[The rates](demo/rates.json)** have the `vehicles`, where a bike with a trailer is an entry of its own, and the `doorstep` charges. Each of the `urgencies` adds a `percent` and then an amount of `euros`. The rider's *share* is `rider_percent` of the ride, the doorsteps and the urgency.
- **[The distances](demo/distances.csv)** are CSV, with the columns `from`, `to`, `km` and `ferries`, headed in any mix of capital and small letters. A table that has one of those twice, however it's capitalized, is refused. Other columns are ignored, even if they share a heading. A row also serves for the way back, unless that has its own. A file with semicolons has decimal commas, as a Dutch spreadsheet writes them. A cell is *blank* if it's empty or holds only spaces and tabs. A blank under `ferries` means 0, but a blank `from`, `to` or `km` is refused, and so is a row with too few cells. A row whose cells are all blank is skipped, above the headings or below, though line numbers in messages still count it.

Entries in a row at one place are one stop, and a job is refused if a parcel is dropped off without leaving the stop where it's picked up. Stairs are charged once at a stop, for its highest floor. If you know that the rider must climb twice, enter the total in one entry: two climbs of 3 floors are `"floors": 6`.

## Timed jobs

A job with a `start`, which is when the rider reaches the first stop, gets a timetable.

    tmp/main demo/timed_job.json --rates demo/timed_rates.json --distances demo/distances.csv

prints

    city bike + trailer, for a peak load of 45 kg, 60 L   9.00
    Stop at Westerstraat 40, 09:00 to 09:04               2.50
    Ride 2.1 km with 45 kg, 60 L                          3.05
    Stop at Singel 600, 09:15 to 09:34                    2.50
      15 min waiting                                      5.00

    Customer's price (EUR)                               22.05
    Rider's pay                                          15.44
    Left for the cooperative                              6.61

The shop opens at 09:30. The bakfiets has the cheaper ride, but would wait there for 19 minutes and come to 22.36.

- In **[the job](demo/timed_job.json)**, an entry in the stops may have `not_before` and `not_after`. Times are "HH:MM", from "00:00" to "23:59".
- **[The rates](demo/timed_rates.json)** need a `km_per_hour` for every vehicle, above zero and with up to three decimals, and `minutes`, with `per_stop`, `per_floor` and `per_ferry`. An urgency may have `within_minutes`. Minutes are whole.

A leg takes its kilometres at the vehicle's speed, rounded up to a whole minute, plus `per_ferry` for each ferry. **Ferries take a fixed time, with no sailing times.**

The rider takes a stop's entries in the order entered. At each, the rider waits until its `not_before`, if that's still ahead, and then for its own `wait_minutes`. All those minutes are the stop's waiting, and the free minutes come off once. The stop then takes `per_stop` once, and `per_floor` for each floor that's charged.

So **the order of a stop's entries counts.** Say that a rider arrives at 09:12 for a drop with 20 minutes' wait, and for a pickup from 10:00. If the drop is entered first, the waiting ends at 10:00. If the pickup is, it ends at 10:20.

A vehicle is *on time* if it reaches each stop by the earliest `not_after` of its entries, reaches the last stop at most `within_minutes` after the start, and leaves it by 23:59. So **a job fits within one day.** The quote is for the cheapest vehicle that carries the load and is on time, counting its waiting and any top-up. If none is on time, the refusal goes by the fastest that carries it:

    bike-quote: no bike or trailer reaches 'NDSM-plein 28' by 09:28; the earliest is 09:29

An urgency with `within_minutes` is refused if any entry of the last stop opens later than that many minutes after the start. Opening on that very minute is fine, and entered waits may run past it.

    bike-quote: 'Singel 600' doesn't open until 14:00, but the urgency promises 09:45

A job is also refused if it has a `not_before`, a `not_after` or an urgency with `within_minutes`, but no `start`, or if an entry's `not_before` is later than its own `not_after`.

## The hourly minimum

The rates may have a `rider_minimum_per_hour`, in euros. If it's left out or `null`, there's no minimum. With `"rider_minimum_per_hour": 30.00` added to the timed rates, the quote above ends:

    Top-up to the hourly minimum                          1.56

    Customer's price (EUR)                               23.61
    Rider's pay                                          17.00
    Left for the cooperative                              6.61

A timed job's minutes run from its start until the rider leaves the last stop, and include ferries and all waiting. Its minimum is those minutes at the hourly rate, rounded up to a whole cent: here 17.00 for 34 minutes. If the rider's share is less, the difference is a *top-up*. It's added to the customer's fare, and all of it goes to the rider. No urgency is charged on it. A discount comes off the whole fare, top-up included, and the rider is still paid in full.

The top-up counts in choosing the cheapest vehicle, so a minimum can move a job to a faster bike.

**The minimum doesn't cover a job with no start,** which is quoted as if there were no minimum. **Nor does it cover the rides to the first stop and from the last.**

## Limits

- An urgency without `within_minutes` promises no time, and may even go by a slower bike.
- Each stop has its own free minutes, so moving a wait can change the price.
- A table that's cut short or mistyped, but still valid, is believed. That includes a ferry that's left blank.

[NOTES.md](NOTES.md) has the finer rules.

## The library

Add it to a Stet project with `stet add DIR coop/bike_pricing`, where DIR is this folder. Then:

    import coop/bike_pricing

    quote = bike_pricing.quote(job, distance_table, rates)

This returns a `Quote`, with the `price`, the `rider_pay` and the itemized `fare`, or fails with the reason that the job is refused. It touches no files. Build its arguments in code, or read them with `read_job`, `read_distances` and `read_rates`, and print its result with `as_text`. [bike_pricing.stet](bike_pricing.stet) lists all that a caller can use, and [demo/cake.stet](demo/cake.stet) is a whole program:

    stet build demo/cake.stet -o tmp/cake
    tmp/cake    # city bike: price 13.02, pay 9.11
                # bakfiets: there from 09:11 to 09:17
                # at 45.00 an hour: top-up 0.95, pay 12.75

All the fields for times may be left out, and so may `rider_minimum_per_hour`. The top-up is `fare.top_up`, which is part of `fare.total`, and is zero if there's none. In a timed quote, each of `fare.doorsteps` has a `stay`, with its `arrival`, its `departure` and its `wait_minutes`, which include the early ones. A job that can't be put on the clock fails with a case of `TimingProblem`, and one that no vehicle does on time with a case of `Late`. A last stop that opens after the urgency's promise is `TimingProblem.opens_too_late`.

## What's proved

Below, a *stop* is all the entries in a row at one place, and a *leg* is the ride from one stop to the next. The *fare* is what a job comes to before its discount.

**Which jobs are quoted.** A job is *sound* if:

- it has a stop, and the distance table has a row for each leg, in either direction;
- each parcel is picked up once and dropped off once, at a later stop, and no entry names a parcel that isn't listed;
- some vehicle carries the load on every leg;
- its urgency, if it has one, is in the rates;
- with no start, it has no `not_before`, `not_after` or `within_minutes`;
- with a start, the rates have `minutes` and every speed, and no entry's `not_before` is after its own `not_after`;
- if its urgency has `within_minutes`, each entry of the last stop opens by then.

Every other job is refused. A sound job gets a quote, unless it's late or its numbers are too large. `quote` always ends, and never panics.

**Why a job is refused.** These three reasons are only given when they're true:

- *Too heavy or bulky:* no vehicle could carry the job.
- *Late, or past midnight:* some vehicle carries the job, but none that does is on time. Without a start, every vehicle is on time.
- *Too large:* a load or one stop's entered waits don't fit in 64 bits, or the fare doesn't, even on the cheapest vehicle that could do the job on time.

**The distance table** is accepted unless two rows for the same direction differ, or a row from a place to itself has kilometres or ferries. It gives the row for the direction that's asked for, or else the row for the way back, or else nothing.

**The route and the vehicle,** in every quote that the library returns:

- The legs are all there, in order. Each has the table's kilometres and ferries, and the weight and volume of the parcels that are aboard. The peak load is the most weight and the most volume on any leg.
- Each parcel is aboard on at least one leg, and is within the chosen vehicle's limits of weight and volume.
- The chosen vehicle is in the rates, carries the load on every leg, and is on time.
- No other vehicle that carries the load on time would have a lower fare, waiting and top-up included. A tie goes to the one that's listed first. With no hourly minimum, the lowest fare is the one that charges least for the ride and the stops.
- With a start, each stop's arrival, departure and minutes of waiting follow the rules under "Timed jobs". The rider arrives by each entry's `not_after`, doesn't leave before its `not_before`, and reaches the last stop within the urgency's minutes. Those deadlines are for arriving. Any waiting may run past a `not_after`, and entered waits may run past the urgency's minutes.
- With a start, each stop's waiting is enough to take its entries in order, with no entry's wait beginning before its own `not_before`. A minute less wouldn't be enough.
- With no start, the quote has no times, and only the entered waits are charged. The vehicle is chosen by the cost of its ride alone, whatever the speeds and the hourly minimum.

**The money,** in every such quote:

- The call-out fee, and each leg's distance and ferries, are charged at the chosen vehicle's rates.
- Each stop has one stop fee, however many parcels it's for. Its stairs are charged up to the highest floor of its entries. Their waits are added up, and each minute of waiting after the free ones is charged.
- The urgency charge is its percentage of the ride and the stops, plus its amount.
- The discount is its percentage of the fare, top-up included, plus its amount. It's never more than the fare.
- The rider's pay is the rider's percentage of the ride, the stops and the urgency, plus the whole top-up.
- With a start and an hourly minimum, the rider is paid at least that rate, from the start until leaving the last stop. If there's a top-up, a cent less wouldn't be enough. With no start or no minimum, there's no top-up.
- Changing the discount never changes the rider's pay, or gets the job refused. With no discount, the price covers the pay.
- The charges and the top-up, less the discount, add up to the price, which is never below zero. The rider's pay and the cooperative's part add up to the price too.

All of these amounts are proved to the cent. The minimum is rounded up to a whole cent. The others are rounded to the nearest cent, and half a cent goes up.

## Where the proofs stop

They begin once the job, the rates and the table's rows have been read, and end at the `Quote`, before it's printed. They don't cover running out of memory. These are only tested:

- Reading the JSON, its times and the CSV. That includes finding the table's columns by their headings, skipping its blank rows, reading a blank ferry as 0, reading a place the same way from both files, and not panicking on damaged input.
- Printing the quote, and the exit codes.
- That a refusal gives the right reason, apart from the three above, and whether a late job is said to be late at a stop or to run past midnight.
- The parcel, place, vehicle, times or peak load that a refusal names.
- That a job with no start prints the very same quote or refusal, whatever speeds and hourly minimum the rates have.
- Speed. test/large.sh quotes a job of 200,000 stops, with and without times, with a top-up, and from a table full of blanks.

src/model.tests compares each printed line's words and amount, and each refusal, with a separate slow model on random jobs. Those have loads in grams, vehicles that tie or are a gram too small, mishandled parcels, missing rows, limits that are a minute to either side of a timetable, entries at one stop that open at different times, promises that are a minute to either side of the last opening, and shares that are a cent short of the minimum.

These are checked at run time: that no amount in the inputs is negative, no speed is zero, no time is outside the day, neither the rider's percentage nor a discount's is over 100, no name is blank and no two vehicles have one name. An input file that breaks one is refused, and a caller's code that builds such a value panics. Nothing checks a `Quote` that a caller builds or edits, and `as_text` panics on one that lacks a leg between two stops.
