# Reviews

## 2027-01-08, at c09d41e
**No bug found.**

### What was tried
All of it ran against the built server, on Postgres.
- About 24,000 drawn movements and cancellations, with changing bands, needs and scrap values, through five closes with a restart after each. Every acceptance or refusal, and all 3,293 lines, matched a separate model that follows each piece in exact fractions. No closed line changed.
- The limits of amounts, dates, years, bands and pages, odd text, unknown fields, wrong roles and strangers.
- A repeated `Idempotency-Key`, 60 issues at once across two copies, two closes at once, writes during a close, and a server that was killed partway through one, which saved no line.
- 50,000 parts with a million movements, counts and scrap values: 6 s for a proposal and 11 s for a close. 100 parts with 2.9 million movements: 25 to 31 s for either.

### For the owner to decide
Each of these follows a rule or a named gap in README.md or NOTES.md, but could hurt a user. Unless it says otherwise, a part has one receipt, of 10 pieces for 10,000 on 2017-03-01. The one band is 90 percent from 60 months and 5 years of supply, and 2024 is closed with a reduction of 9,000 on the part.

1. **Should the preview start from last year's proposal before the first close too?** No year is closed, the band is set from 2026, and 2 are issued on 2027-01-04. 2026 is proposed with a reduction of 9,000, but 2027 shows `last_reduction` 0 and aging 7,200. Once 2026 is closed, it shows 9,000 and usage -1,800. NOTES.md has a rule for each answer: the first year starts from zero, and a preview shows what it would if last year were closed.
2. **Should an issue stay usage when a count shows that the pieces are still there?** All 10 are issued on 2025-12-20, put back with no return recorded, and counted on 2025-12-31. The line has `used` 10, usage -9,000 and no reduction, so the same idle pieces go from 1,000 to 10,000. Only `count_difference` 10 hints at it.
3. **Should an issue on a counted day be held to what the store had?** After a count of 10 on 2025-12-31, a mistyped issue of 1,000 on that day is 201, though on the day before it's 409 `overdrawn`. The line has `used` 1,000, `count_difference` 1,000 and no reduction.
4. **Should scrapping a faulty delivery make the old stock new?** 10 more are received for 10,000 on 2025-06-01, and scrapped the next day. Scrapping takes the oldest, so the stock is now 6 months old, and its reduction falls from 9,000 to 0. It falls to 0 as well if the old 10 are scrapped and booked in again as a receipt.
5. **Is it acceptable that a return recorded just after the close leaves the write-down lifted?** 4 are issued on 2025-12-30, 2025 is closed, and their return is then recorded for 2026-01-02. 2025 keeps no reduction, with recovery -5,400. 2026 puts it back as usage 3,600 and aging 5,400.
6. **Should a close approve each line, and not just the totals?** The accountant reads 2025 with a scrap value of 250 on one of two such parts. It's then moved to the other. The close succeeds, and fixes both lines 1,500 away from what was read.
7. **Should an older build refuse a database that has scrap values?** With a scrap value of 250 and 2024 still open, the build from d02fa4d starts on the same database, and closes 2024 for good with a reduction of 9,000 instead of 7,500. README.md warns of this, but nothing stops it.
8. **Should numbers that look the same be one part?** "P-100" is accepted again with a zero-width space after it or a byte order mark before it, and so are both Unicode spellings of "Ö-1". Stores' names are the same. None of these is white space, but each can split one part's stock and usage in two.
9. **May a close hold up the stores?** With 31 writes waiting on an 11 s close, reading a part's stock took 10 s.

### What README.md calls proved
Two edits to a scratch copy left all 112 claims proved, so README.md now says less about each:
- Reversing which of one day's receipts is the newest, which changes the cost in stock. Two tests catch it.
- Adding a route that cancels a movement without the ledger's check, through a new function in src/access.stet.
