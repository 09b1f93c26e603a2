# Reviews

## 2027-01-08, of 683c3a8 (after the hourly minimum)

**No bug found.**

What I tried:

- The ticket's eight cases, and 20,000 random jobs against a model of my own, with ties, loads a gram over, tight slots, midnight, minimums and discounts. Every printed line and every refusal matched. 3,755 had a top-up, and 3,947 were late.
- About 190 odd inputs by hand: forms of numbers and times, `null`, repeated and misspelled fields, spreadsheet exports, and names with quotes, accents or control characters. Then 20,000 damaged files, none of which caused a panic.
- A file cut short, given twice over or reached through a link, the output piped back in, and a full or closed output.
- A table of 2.2 million rows, 100,000 columns, 300,000 parcels, 50,000 vehicles, 200,000 stops on 50 vehicles, and names of several megabytes. None took over 2 s.
- A caller in another project. Building a value that breaks a rule panics, as README.md says.

### For the owner to decide

These follow the written rules, but could hurt someone. They use the demo's distances and timed rates, a letter of 1 kg and 1 L, and a start of 09:00.

1. **With a minimum, express can arrive later than an ordinary job.** At 30.00 an hour, a letter from Albert Cuypstraat 12 to NDSM-plein 28 goes by bakfiets, arrives at 09:29 and costs 22.91. As express it goes by city bike, arrives at 09:33 and costs 24.56. That's the cheapest express fare, and express has no `within_minutes`. This bears on the open question in NOTES.md.
2. **A deadline only limits when the rider arrives.** A rush from Westerstraat 40 to Singel 600, whose drop has `not_before` 14:00, counts as within its 45 minutes, since the rider is at the door at 09:12. It's quoted at 234.53, of which 81.51 is for the rush, though nothing can be delivered until 14:00.
3. **Leaving out the start avoids the minimum, and the quote doesn't say so.** At 24.00 an hour, the letter to NDSM-plein 28 pays 14.80 with a start and 11.31 without. The ticket asks for this, but a dispatcher who forgets the start gets no hint.
4. **A sheet whose first row is empty is refused.** A table that begins with the line `;;;`, above `from;to;km;ferries`, exits with 2 and "from: there's no column with this name". The same line below the header is skipped, and so is a wholly empty line above it.
5. **`as_text` trusts a `Quote` that a caller has edited.** With its `price` set to 1.00, it prints that under lines that add up to 19.65. With its legs removed, it panics.
