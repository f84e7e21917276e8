# Notes

## Rules that must always hold
1. Moving a part between stores, or issuing and returning it, never makes it younger than if it had stayed on the shelf, and never counts as usage. It changes a valuation only by changing a count's difference.
2. No part is valued above its cost or below zero.
3. Last year's reduction plus the explained changes equals this year's reduction, to the cent.
4. A closed year's figures, bands and scrap values never change, and no movement is added to it or canceled in it. Its totals are the sums of its lines, and its cost, reduction and four changes are the ones that the accountant sent.
5. No store ever holds less than nothing, and no more is returned than was issued.
6. Only storekeepers record movements, only engineers note needs, and only accountants set bands and scrap values and close a year.
7. Once a token has been revoked or replaced, nothing more is saved with it.
8. A line's valued quantity is never below its `on_hand`, and neither changes once the year is closed.
9. At the end of a counted day, a store holds exactly what its last count of that day says, whatever is recorded or canceled around it.
10. A count is never usage, a found piece is never younger than any other in stock, and differences that cancel out within a year change no value or explanation.
11. The year end stays about as quick when every part is counted yearly.
12. No reduction takes a piece below its scrap value, and setting one never makes a reduction larger than it would be without.
13. No new movement changes the difference of a count that's already recorded for its own day.
14. What's already saved stays, counts and holds up no other entry, even if it would be refused today.
15. Closing last year as proposed never changes this year's preview.

## Other rules
- Pieces are used first in, first out, across all stores together. Issues, scrapping and shortages take the oldest, a surplus brings back those that left last, and a piece is as old as its receipt.
- Returned pieces count as having stayed on the shelf. So if newer ones were used up while they were out, they take those ones' age and cost.
- An issue in December that's returned in January is treated as never having happened, so the pieces are valued in December's stock, at their old age. If the year is closed before the return is recorded, the issue stays usage in that year.
- Every receipt counts as new, even one of old pieces.
- A count says what its store held after that day's other movements, and several on one day apply in the order recorded. Its difference changes if a movement is later recorded for an earlier day, or if one that comes before it is canceled, even on its own day.
- No count may be dated before the part's first receipt. Canceling a receipt that would leave one is 409 `never_received`, even if it would overdraw a store too.
- Pieces beyond all that were received have no cost or reduction, and are the oldest of all. Every valued piece counts in the years of supply, so a large surplus can move a part's other pieces into a higher band.
- A part's differences in a year are netted across its stores, and explained as `scrapping` after that year's issues and scrappings. A net shortage takes last year's reduction with it, and like a scrapping, begins with any pieces that were returned late, which then never show as positive `usage` and take no reduction with them. A net surplus is the oldest pieces in stock, older than any that were returned late, and adds this year's reduction on them.
- A machine's need caps the reduction on as many of the newest pieces as are needed, at a percentage that the accountant sets.
- A scrap value only limits the reduction, and never lifts a value above cost. A piece that cost less than it has no reduction, and one without cost stays at zero.
- A rise on the pieces in stock is aging and a fall is recovery, even if it comes from new bands, a new scrap value, a retired machine or an oversized purchase. The two are netted within a part.
- Before the first close, a year that has ended starts from a reduction of zero, so all of its reduction is aging. So does this year's preview if no bands are in force for last year. The same goes for a part with no line last year, whatever was counted. To start from a real figure, record the history and close the year before.
- The accountant can't overrule one part's value, or reopen a year.
- No other program writes to the database.
- Quantities are whole pieces. One movement has at most 1,000,000 of them and costs at most 100,000,000 euros, but a count may be of 0 to 1,000,000,000. A policy has at most 200 bands, with whole percentages, and counts 1 to 30 years of usage.
- A movement may be backdated into any open year, but can't be dated after today in Germany. A store only has to be at zero or more at the end of each day.
- A date before 1900 or a name that would be refused today stays and counts if it's already saved, and such a movement can be canceled. Any change to a part or machine with such a name has to correct it too. A machine keeps such a date if a change leaves it out, but it can't be sent again.
- Opening stock is recorded as receipts with their original dates. Past issues have to be recorded too, or they don't count as usage.
- An issue can be returned in parts, and to any store.
- A canceled movement stays listed, with who canceled it. One that others depend on can't be canceled.
- A return that's recorded or canceled after its issue's year was closed corrects `usage` in the open year, which can then be positive.
- A part that's newer than `usage_years` has its usage averaged over the months since its first receipt, counting that month. Years of supply are rounded down to a tenth.
- Cost and reduction are each rounded once for each receipt, with half a cent going up.
- An open year uses the needs as they're noted now, of machines whose `in_service_until` is empty or after that year's 31 December.
- Every open year uses the scrap value that's set now. So does last year's proposal, when this year's preview starts from it. It can be set before the part's first receipt.
- A policy carries forward until a later year has its own. A year with none can't be valued.
- Bands can't be set for a year before 1900. Any that are already saved still carry forward, and books that were already closed in such a year go on from there.
- The first close may be of any year from 1900 on that has ended, and shuts all earlier ones. After that only the next year can be proposed or closed. The current year can be previewed, as if it were 31 December. If last year is the next to be closed, or it has bands and no year is closed, the preview shows just what it would if last year were closed as proposed. If an earlier year is the next to be closed, there's no preview.
- A closed year shows each part under its present number and name.
- Each account has one role. The admin manages accounts, and the admin's own token can't do the other jobs.
- Revoking or replacing a token waits for any write or valuation that's already running with it.
