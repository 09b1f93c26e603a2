# Notes

README.md explains the words *entry*, *stop* and *leg*, and gives the main rules.

## Rules that always hold
1. No rider is given a bike that's too small for the weight or the volume on any leg.
2. No customer pays for a dearer bike when a cheaper one would carry the job on time.
3. Each parcel is picked up once, rides at least one leg, and is then dropped off once. Any other job is refused.
4. Several parcels at one stop cost one stop fee.
5. A customer's discount never reduces the rider's pay.
6. The lines of a quote add up to its price, to the cent, and the price is never below zero.
7. No quote has the rider late, or sells an urgency whose promised time passes before the last stop opens.
8. Any other job that can be done gets a quote, unless a total doesn't fit in 64 bits. So a job is refused as late only if no vehicle that carries it is on time.
9. A stop's waiting is the least that lets the rider take its entries in order, with no entry's wait beginning before its own `not_before`.
10. No timed quote pays the rider less than the hourly minimum for its minutes. A top-up is never more than that takes, and every cent of it goes to the rider.
11. A job with no start gets the same quote or refusal whatever speeds, `minutes` and hourly minimum the rates give.
12. Adding blank rows to a table, or blanking a 0 under `ferries`, never changes a quote.

## Other rules

### Reading the inputs
- Names have to match exactly, including their case, but spaces and tabs around a place or a table's heading are dropped.
- An amount of euros may be written as `24`, `24.000` or `"24.00"`.
- An `urgency`, a time, a speed, `minutes` or `within_minutes` that's `null` counts as left out.
- A row's cells go by the table's own separator, so `;;;` isn't a blank row in a table with commas. Nor is a row that only has a note in a column that's ignored.

### Loads and charges
- One vehicle does the whole job. Its call-out fee covers the rides to the first stop and from the last.
- At a stop, drops and pickups both happen before the next leg is weighed.
- A load that's exactly at a vehicle's limit fits. Volumes are simply added, with no regard to shape.
- A stop with no parcels, and a leg with no load, are charged like any other.
- Waiting for an entry to open is charged at the first stop too. No minutes but those of waiting are charged.
- One entry may be due before another at that stop opens, in either order.
- A discount may leave the cooperative with a loss, which the quote shows.

### Refusals
- A job with several faults is refused for just one of them. Leaving the last stop after 23:59 is reported ahead of any late stop.
- A parcel that's dropped off at a later entry of the stop where it's picked up is refused as "dropped off without leaving" that place, whatever its size or floors. One that rides somewhere else and comes back is quoted.
- A drop in the same entry as its pickup, or in an earlier one, is refused because the parcel "has to be picked up at an earlier stop".
- Numbers have no upper limit. A vehicle whose fare doesn't fit in 64 bits, top-up included, just loses to a cheaper one. A timetable that doesn't fit runs past midnight, but one stop's entered waits that don't add up in 64 bits are too large, timed or not.

### The printed quote
- A control character in a name, such as a line break, is printed as U+FFFD.
- A line whose words are over 80 bytes is printed in full, and its amount isn't lined up with the others.
