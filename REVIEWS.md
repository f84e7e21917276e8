# Reviews
The owner has settled questions 1 to 17. README.md and NOTES.md say what holds today.

## 2027-01-08, at c09d41e
**No bug found.**

### What was tried
All of it ran against the built server, on Postgres.
- About 24,000 drawn movements and cancellations, with changing bands, needs and scrap values, through five closes with a restart after each. Every acceptance or refusal, and all 3,293 lines, matched a separate model that follows each piece in exact fractions. No closed line changed.
- The limits of amounts, dates, years, bands and pages, odd text, unknown fields, wrong roles and strangers.
- A repeated `Idempotency-Key`, 60 issues at once across two copies, two closes at once, writes during a close, and a server that was killed partway through one, which saved no line.
- 50,000 parts with a million movements, counts and scrap values: 6 s for a proposal and 11 s for a close. 100 parts with 2.9 million movements: 25 to 31 s for either.

### For the owner to decide
Each of these follows a rule or a named gap in README.md or NOTES.md, but could hurt a user. Unless it says otherwise, a part has one receipt, of 10 pieces for 10,000 on 2017-03-01. The one band is 90 percent from 60 months and 5 years of supply, and 2024 is closed with a reduction of 9,000 on the part.

1. **Should the preview start from last year's proposal before the first close too?** No year is closed, the band is set from 2026, and 2 are issued on 2027-01-04. 2026 is proposed with a reduction of 9,000, but 2027 shows `last_reduction` 0 and aging 7,200. Once 2026 is closed, it shows 9,000 and usage -1,800. NOTES.md has a rule for each answer: the first year starts from zero, and a preview shows what it would if last year were closed.
2. **Should an issue stay usage when a count shows that the pieces are still there?** All 10 are issued on 2025-12-20, put back with no return recorded, and counted on 2025-12-31. The line has `used` 10, usage -9,000 and no reduction, so the same idle pieces go from 1,000 to 10,000. Only `count_difference` 10 hints at it.
3. **Should an issue on a counted day be held to what the store had?** After a count of 10 on 2025-12-31, a mistyped issue of 1,000 on that day is 201, though on the day before it's 409 `overdrawn`. The line has `used` 1,000, `count_difference` 1,000 and no reduction.
4. **Should scrapping a faulty delivery make the old stock new?** 10 more are received for 10,000 on 2025-06-01, and scrapped the next day. Scrapping takes the oldest, so the stock is now 6 months old, and its reduction falls from 9,000 to 0. It falls to 0 as well if the old 10 are scrapped and booked in again as a receipt.
5. **Is it acceptable that a return recorded just after the close leaves the write-down lifted?** 4 are issued on 2025-12-30, 2025 is closed, and their return is then recorded for 2026-01-02. 2025 keeps no reduction, with recovery -5,400. 2026 puts it back as usage 3,600 and aging 5,400.
6. **Should a close approve each line, and not just the totals?** The accountant reads 2025 with a scrap value of 250 on one of two such parts. It's then moved to the other. The close succeeds, and fixes both lines 1,500 away from what was read.
7. **Should an older build refuse a database that has scrap values?** With a scrap value of 250 and 2024 still open, the build from d02fa4d starts on the same database, and closes 2024 for good with a reduction of 9,000 instead of 7,500. README.md warns of this, but nothing stops it.
8. **Should numbers that look the same be one part?** "P-100" is accepted again with a zero-width space after it or a byte order mark before it, and so are both Unicode spellings of "Ö-1". Stores' names are the same. None of these is white space, but each can split one part's stock and usage in two.
9. **May a close hold up the stores?** With 31 writes waiting on an 11 s close, reading a part's stock took 10 s.

### What README.md calls proved
Two edits to a scratch copy left all 112 claims proved, so README.md now says less about each:
- Reversing which of one day's receipts is the newest, which changes the cost in stock. Two tests catch it.
- Adding a route that cancels a movement without the ledger's check, through a new function in src/access.stet.

## 2027-01-08, at 271852e
**No bug found.** This review looked where the one above didn't.

### What was tried
All of it ran against the built server, on Postgres.
- Upgrades from the builds at 6d38060 and 301ccb1, each with 60 parts, drawn movements and two closed years. Every line kept its figures, and later years closed. Then a dump and a restore, onto a role with German dates, Berlin time and serializable transactions. No line changed.
- One `Idempotency-Key` on another part, route, body or account, after a refusal, after a new token, and 30 times at once. 30 returns of one piece at once. Two admins revoking each other.
- A close that lost its connection, which saved no line. Its retry, twice at once, among ten previews and a revocation of its own token. Revoking a token that had 50 proposals running or waiting, which took 20 s.
- Every page of 50,000 lines, for proposed, closed and previewed years. They add up to the totals. Paging of needs, another list's `after`, a rename to a number that's taken, misspelled and repeated fields in a policy, and odd forms of numbers and dates.
- 300,000 receipts of the largest quantity and cost, through two closes. One part with 600,000 movements takes 1 s for each new one. With a million, its writes and its stock fail on the memory limit, but it's still valued.

### For the owner to decide
These go on from the nine above, with the same part, band and closed 2024. `max_percent_if_needed` is 10. None breaks a rule in README.md or NOTES.md, but each could hurt a user.

10. **Should a movement that follows a count on the same day write off the old pieces?** 10 are counted on 2025-12-30, and later that day 10 more are received for 10,000. The count stands for the day's end, so the old 10 become a shortage. The line has cost 10,000, scrapping -9,000 and no reduction, where the shelf has 20,000 with a reduction of 9,000. A transfer does the same: with 10 old and 10 new in stock, an empty store is counted on 2025-12-31, and 10 are then moved into it that day. Neither reply mentions the count.
11. **Should an issue that's reversed across the year end value its pieces twice?** The part also had 10 for 10,000 from 2015, used up in 2016. All 10 in stock are issued on paper on 2025-12-30, counted on the shelf on 2025-12-31, and returned on 2026-01-02. The line has `on_hand` 10, but values 20: cost 20,000, value 2,000 instead of 1,000, and scrapping 9,000. The year closes with that, even though the return was recorded first.
12. **Should the admin be able to act as the accountant?** The admin replaces the accountant's token, and closes 2025 with the new one. `closed_by` names the accountant, whose only sign is that the old token has stopped working. NOTES.md says that the admin can't do the other jobs, which holds only for the admin's own token.
13. **How is an old part to be recorded if it was missed before the first close?** 10 pieces from 2017 turn up, of a part that has no receipt. A count is 409 `never_received`, and a receipt with the true date is 409 `year_closed`. The only way in is a receipt in 2025, which values them at the full 10,000.
14. **Should a machine's need count for years before it was in service?** A machine that's added in 2027 and needs all 10 cuts the still open 2025's reduction from 9,000 to 1,000, since a machine has no first day. So does correcting the customer's name on one that retired in 2020, if that `PUT` leaves out `in_service_until`, which clears it.
15. **Should a storekeeper be able to relabel a closed year's line?** A part is given another number and name, and its old number goes to a second part. The closed 2024 now shows the 9,000 under the new number, and the old one isn't kept with it.
16. **Should a quoted amount with a German thousands point be refused?** A receipt with `"cost":"1.000"` is 201, with a cost of 1.00. `"1,50"` is 400.
17. **Should the lines be as quick as the totals straight after a large import?** With 50,000 parts and a million movements that Postgres hadn't yet analyzed (autovacuum was off), the totals took 2 s, but reading all 500 pages of lines took about 50 s. After `analyze` it took 6 s.
