# Cargo bike job pricing

A library that prices a courier job with several pickups and drops, and a small command that drives it. It follows the load along the route, chooses the cheapest bike or trailer that carries it, and charges for each leg, ferry, stop, floor and wait. It then adds urgency, takes off any discount, and gives the customer's price beside the rider's pay.

## The command

    stet build
    tmp/main demo/job.json --rates demo/rates.json --distances demo/distances.csv

prints

    bakfiets, for a peak load of 59.5 kg, 285 L   7.00
    Stop at Westerstraat 40                       2.50
    Ride 2.1 km with 51.5 kg, 110 L               3.36
    Stop at Singel 600                            2.50
      12 min waiting                              3.50
    Ride 1.6 km with 59.5 kg, 270 L               2.56
    Stop at Albert Cuypstraat 12                  2.50
    Ride 4.3 km with 44.5 kg, 285 L               6.88
      1 ferry                                     2.50
    Stop at NDSM-plein 28                         2.50
      3 floors by stairs                          2.25
    Urgency                                       9.51
    Discount                                     -4.76

    Customer's price (EUR)                       42.80
    Rider's pay                                  33.29
    Left for the cooperative                      9.51

With no job file, it reads standard input. It exits with 1 if the job is refused, 2 if an input can't be read, and 3 if the output can't be written.

## The inputs

Start from the files in demo/, whose prices are made up. Euros and percentages have up to two decimals, and kilograms, litres and kilometres up to three. No VAT is added. A negative number or an unknown JSON field is refused.

- **[The job](demo/job.json)** has `parcels` by name, and `stops` in order. A stop has a `place`, and may have `pick_up`, `drop_off`, `wait_minutes` and `floors`, which are those climbed by the stairs. The job may name an `urgency` from the rates, and may have a `discount`, which takes off a `percent` and then an amount of `euros`.
- **[The rates](demo/rates.json)** have the `vehicles`, where a bike with a trailer is an entry of its own, and the `doorstep` charges. Each of the `urgencies` adds a `percent` and then an amount of `euros`. The rider gets `rider_percent` of the price before the discount.
- **[The distances](demo/distances.csv)** are CSV, with the columns `from`, `to`, `km` and `ferries`. A row also serves for the way back, unless that has its own. A file with semicolons has decimal commas, as a Dutch spreadsheet writes them.

[NOTES.md](NOTES.md) has the finer rules, and the questions that the spec left open.

## The library

    quote = quotes.quote(job, distance_table, rates)

This returns a `Quote`, with the `price`, the `rider_pay` and the itemized `fare`, or fails with the reason that the job is refused. It touches no files. Build its arguments in code, or read them with src/inputs.stet, and print its result with src/reports.stet. [demo/cake.stet](demo/cake.stet) is a whole program:

    stet build demo/cake.stet -o tmp/cake
    tmp/cake    # city bike: price 13.02, pay 9.11

## What's proved

For every quote that the library returns:

- The chosen vehicle carries the weight and volume of the parcels that are aboard on every leg.
- No other vehicle that could carry them would charge less for those legs. A job is refused as too heavy or bulky only if no vehicle could.
- Each parcel is picked up once, and dropped off once at a later stop. The check of the parcels accepts exactly those jobs.
- There is one stop fee for each visit to a place, however many parcels it's for.
- With any other discount, the job is still quoted, and the rider's pay is the same.
- The charges, less the discount, add up to the price, and the discount is never more than the charges. The rider's pay and the cooperative's part add up to the price too.

## What's only tested

- Looking up distances and ferries, and the amounts for stairs, waiting, urgency and discounts.
- That a sound job gets a quote at all, and that no input causes a panic.
- Reading the inputs, printing the quote, and the exit codes.

src/model.tests compares whole quotes, and their printed lines, with a separate slow model on random jobs. test/large.sh quotes a job of 200,000 stops. Totals are checked for overflow at run time, and the job is refused if one doesn't fit.
