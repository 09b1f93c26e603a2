# Reviews

The owner has decided all the points below, and none is still open. README.md and NOTES.md say what holds today.

## 2027-01-08, of 683c3a8 (after the hourly minimum)

**No bug found.**

What I tried:

- The ticket's eight cases, and 20,000 random jobs against a model of my own, with ties, loads a gram over, tight slots, midnight, minimums and discounts. Every printed line and every refusal matched. 3,755 had a top-up, and 3,947 were late.
- About 190 odd inputs by hand: forms of numbers and times, `null`, repeated and misspelled fields, spreadsheet exports, and names with quotes, accents or control characters. Then 20,000 damaged files, none of which caused a panic.
- A file cut short, given twice over or reached through a link, the output piped back in, and a full or closed output.
- A table of 2.2 million rows, 100,000 columns, 300,000 parcels, 50,000 vehicles, 200,000 stops on 50 vehicles, and names of several megabytes. None took over 2 s.
- A caller in another project. Building a value that breaks a rule panics, as README.md says.

### For the owner to decide

These follow the written rules, but could hurt someone. They use the demo's distances and timed rates, a letter of 1 kg and 1 L, and a start of 09:00.

1. **With a minimum, express can arrive later than an ordinary job.** At 30.00 an hour, a letter from Albert Cuypstraat 12 to NDSM-plein 28 goes by bakfiets, arrives at 09:29 and costs 22.91. As express it goes by city bike, arrives at 09:33 and costs 24.56. That's the cheapest express fare, and express has no `within_minutes`. This bears on the open question in NOTES.md.
2. **A deadline only limits when the rider arrives.** A rush from Westerstraat 40 to Singel 600, whose drop has `not_before` 14:00, counts as within its 45 minutes, since the rider is at the door at 09:12. It's quoted at 234.53, of which 81.51 is for the rush, though nothing can be delivered until 14:00.
3. **Leaving out the start avoids the minimum, and the quote doesn't say so.** At 24.00 an hour, the letter to NDSM-plein 28 pays 14.80 with a start and 11.31 without. The ticket asks for this, but a dispatcher who forgets the start gets no hint.
4. **A sheet whose first row is empty is refused.** A table that begins with the line `;;;`, above `from;to;km;ferries`, exits with 2 and "from: there's no column with this name". The same line below the header is skipped, and so is a wholly empty line above it.
5. **`as_text` trusts a `Quote` that a caller has edited.** With its `price` set to 1.00, it prints that under lines that add up to 19.65. With its legs removed, it panics.

## 2027-01-08, of e2aa6b6 (a second look at the same code)

**No bug found.**

What I tried, looking where the review above didn't:

- 12,000 random jobs against an exact model of my own, with amounts, loads, distances, speeds and minutes up to the edge of 64 bits. The vehicle, the totals and the kind of refusal always matched, and the lines added up. 2,409 were too large, and 1,074 were quoted with a fare of over 2^53 cents.
- The tickets' promises that other jobs keep their quote or refusal, against builds of earlier versions. 6,926 of those jobs had no start or no minimum, and printed the same bytes as at 52a06d8. The 4,805 with no start also matched 7a64312 and 6dc8c0a.
- 12,000 tables from another CSV writer, with shuffled, repeated and awkward headings, such as ones that hold `km`, a separator or ` (column 2)`. All gave the right quote.
- By hand: empty cells, thousands marks, short and long rows, huge exponents, Unicode line breaks and direction marks in names, and odd command lines. I also cut the demo's table at every byte.
- 300,000 columns with one heading, a number of five million digits, and a name with a million accents. None took over 0.5 s.
- A caller that edits a job and rates after reading them, writes them out as JSON and reads them back, and makes 100,000 quotes on a table of a million rows (0.7 s). An edit that breaks a rule panics, as README.md says.

### For the owner to decide

These follow the written rules too, and use the same distances, rates, letter and start as those above.

1. **A drop's wait is counted after a later pickup opens, though the rider could have sat it out before.** Take a letter from Westerstraat 40 to Singel 600, with `not_after` 09:15 and 20 minutes' wait. A second entry there picks up another, with `not_before` 10:00, for Albert Cuypstraat 12. The rider arrives at 09:12, so the drop's wait could be over by 09:32. The quote has the rider there until 10:24, and costs 47.44, against 10:04 and 37.44 without that wait. If the last drop is due by 10:15, the job is refused as late, though the rider could be there at 10:10.
2. **Entering more work can lower both the price and the pay.** The demo's timed job costs 22.05 and pays 15.44. With 5 minutes' wait at its pickup, it still ends at 09:34, but costs 19.55 and pays 13.69, since each stop has its own free minutes. Likewise, a letter from Westerstraat 40 to Singel 600 with `not_before` 10:00 pays 23.11. With a needless ride to NDSM-plein 28 and back first, it ends at the same time and pays 17.56.
3. **Two kinds of damage to a table give a wrong price with no warning,** since what's left is a valid table. If the demo's is cut after its third line, a letter from Albert Cuypstraat 12 to Singel 600 goes by the row for the way back, and costs 10.92 instead of 11.16. And in a table with commas, a row typed as `Westerstraat 40,Singel 600,2,1`, with a decimal comma and the ferries forgotten, is 2 km and a ferry. The letter then costs 13.40 instead of 11.52.
4. **A blank `ferries` cell gets the whole table refused,** and so does a row whose cells hold only spaces. Both exit with 2 and name the line. A dispatcher may well leave that cell blank where there's no ferry, and README.md doesn't say that it needs a 0.
