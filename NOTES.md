# Notes

## Open questions
None.

## Rules that always hold
1. No rider is given a bike that's too small for the weight or the volume on any leg.
2. No customer pays for a dearer bike when a cheaper one would carry the job on time. Without a start, every bike is on time.
3. Each parcel is picked up once, rides at least one leg, and is then dropped off once, so the chosen bike can carry each of them. Any other job can't be done, and is refused.
4. Several parcels at one stop cost one stop fee.
5. A customer's discount never reduces the rider's pay.
6. The lines of a quote add up to its price, to the cent, and the price is never below zero.
7. A job that can be done on time gets a quote, unless rule 14 forbids it or a total doesn't fit in 64 bits.
8. No quote has the rider late, and a job is refused as late only if no vehicle that carries it is on time.
9. A job with no times, and no `within_minutes` in its urgency, gets the same quote or refusal whatever speeds and `minutes` the rates give.
10. No timed quote pays the rider less than the hourly minimum for its minutes.
11. Every cent of a top-up goes to the rider, and it's never more than is needed to reach the minimum.
12. A job with no start gets the same quote or refusal whatever the hourly minimum. Rates with no minimum never give a top-up.
13. A stop's waiting is the least that lets the rider take its entries in order, with no entry's wait beginning before its own `not_before`.
14. No quote sells an urgency whose promised time passes before the last stop opens.
15. Adding blank rows to a table, or blanking a 0 under `ferries`, never changes a quote.

## Other rules
- The rider's pay is a share of the fare before any top-up or discount, plus the whole top-up. So the rider shares in stairs, waiting, ferries and urgency too.
- The hourly minimum counts every minute of the timetable, including the free minutes of waiting.
- The hourly minimum is read like any other amount of euros, so `24`, `24.000` and `"24.00"` all mean 24.00.
- A discount may leave the cooperative with a loss. The rider is still paid in full, and the quote shows the loss.
- The cheapest bike is the one with the lowest fare for this job before the discount, counting its call-out fee, distance, ferries, waiting, urgency and top-up. A tie goes to the first listed.
- A bike with a trailer is a vehicle of its own in the rates.
- Entries in a row at one place are one stop. Coming back to a place later is a new stop.
- Stairs are charged once at a stop, for its highest floor. A dispatcher who knows that the rider must climb twice enters the total in one entry.
- Waiting for an entry to open is charged at the first stop too. No minutes but those of waiting are charged.
- A `not_after` limits only when the rider arrives at the stop, and not when its entry's turn comes. So one entry may be due before another at that stop opens, in either order.
- Each leg's riding time is rounded up to a whole minute by itself.
- A timed job needs `minutes` and every vehicle's speed, even that of one that's too small for it. A job with a `not_before`, a `not_after` or an urgency with `within_minutes` needs a start.
- A job that no vehicle does on time is refused by the timetable of the fastest that carries it. Leaving the last stop after 23:59 is reported ahead of any late stop.
- A time, a speed, `minutes` or `within_minutes` that's `null` counts as left out, as a job's `urgency` does.
- At a stop, drops and pickups both happen before the next leg is weighed.
- A parcel that's dropped off at a later entry of the stop where it's picked up is refused as "dropped off without leaving" that place, whatever its size or floors. One that rides somewhere else and comes back is quoted.
- A drop in the same entry as its pickup, or in an earlier one, is refused because the parcel "has to be picked up at an earlier stop".
- A load that's exactly at a vehicle's limit fits. Volumes are simply added, with no regard to shape.
- One vehicle does the whole job. The rides to the first stop and from the last are covered by its call-out fee.
- A stop with no parcels, and a leg with no load, are charged like any other. A job with no stops is refused.
- Each leg's distance charge, the urgency, the discount and the rider's pay are each rounded to the nearest cent, and half a cent goes up.
- A discount that's worth more than the fare makes the job free, and the rest isn't paid out.
- Names have to match exactly, including their case, but spaces and tabs around a place are dropped as a job or a table is read. No name may be blank, and no two vehicles may share one.
- A missing distance is refused, and is never worked out from other rows. So are two rows that contradict each other, and a row from a place to itself that isn't zero.
- Spaces and tabs around a heading in the distance table are ignored.
- A row's cells go by the table's own separator, so `;;;` isn't a blank row in a table with commas. Nor is a row that only has a note in a column that's ignored.
- Numbers have no upper limit, but a job is refused if a total doesn't fit in 64 bits. A vehicle whose fare doesn't fit, top-up included, just loses to a cheaper one. A timetable that doesn't fit runs past midnight, but one stop's entered waits that don't add up in 64 bits are too large, timed or not.
- A job with several faults is refused for just one of them.
- A control character in a name, such as a line break, is printed on the quote as U+FFFD.
- A line of the quote whose words are over 80 bytes is printed in full, and its amount isn't lined up with the others.
