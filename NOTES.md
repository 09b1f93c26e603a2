# Notes

## Open questions
SPEC.md leaves these open. Each has the answer that the program gives today.

- **How is the rider's pay worked out?** It's a percentage, set in the rates, of the price before the discount. So the rider shares in stairs, waiting, ferries and urgency too.
- **May a discount take the price below the rider's pay?** Yes. The rider is still paid in full, and the quote shows the cooperative's loss.
- **Which bike is "the cheapest"?** The one with the lowest price for this job, counting its call-out fee, distance and ferries. Of equals, the one listed first is chosen.
- **Does any trailer fit any bike?** That isn't assumed. The rates list each bike with a trailer as a vehicle of its own.
- **What is "one stop"?** All the entries in a row at the same place. Coming back to a place later is a new stop.

## Rules that always hold
1. No rider is given a bike that's too small for the weight or the volume on any leg.
2. No customer pays for a dearer bike when a cheaper one would carry the job.
3. Each parcel is picked up once, and dropped off once after that. Any other job is refused.
4. Several parcels at one stop cost one stop fee.
5. A customer's discount never reduces the rider's pay.
6. The lines of a quote add up to its price, to the cent, and the price is never below zero.
