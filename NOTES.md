# Notes

## Open questions
- **Is this year's preview wanted before last year is closed?** Case 5 of the ticket on approved closes reads one, so it's given. It shows just what it would if last year were closed as proposed, so its `last_reduction` and changes can still move. The alternative is 409 `not_next_year` until that close.
- **Should a year in a path be 1900 or later too?** Today it needn't be. Bands can be set for the year 26, and the first close can be of that year, after which the years have to be closed one by one from 27.

## Rules that must always hold
1. Moving a part between stores, or issuing and returning it, never makes it younger than if it had stayed on the shelf, and never counts as usage.
2. No part is valued above its cost or below zero.
3. Last year's reduction plus the explained changes equals this year's reduction, to the cent.
4. A closed year's figures and bands never change, and no movement is added to it or canceled in it. Its totals are the sums of its lines, and its cost, reduction and four changes are the ones that the accountant sent.
5. No store ever holds less than nothing, and no more is returned than was issued.
6. Only storekeepers record movements, only engineers note needs, and only accountants set bands and close a year.
7. Once a token has been revoked or replaced, nothing more is saved with it.
8. A line's valued quantity is never below its `on_hand`, and neither changes once the year is closed.

## Other rules
- Pieces are used first in, first out, across all stores together. Issues and scrapping take the oldest, and a piece is as old as its receipt.
- Returned pieces count as having stayed on the shelf. So if newer ones were used up while they were out, they take those ones' age and cost.
- An issue in December that's returned in January is treated as never having happened, so the pieces are valued in December's stock, at their old age. If the year is closed before the return is recorded, the issue stays usage in that year.
- Every receipt counts as new, even one of old pieces.
- A machine's need caps the reduction on as many of the newest pieces as are needed, at a percentage that the accountant sets.
- A rise on the pieces in stock is aging and a fall is recovery, even if it comes from new bands, a retired machine or an oversized purchase. The two are netted within a part.
- In the first year, last year's reduction is zero, so all of the reduction is aging. To start from a real figure, record the history and close the year before.
- The accountant can't overrule one part's value, or reopen a year.
- No other program writes to the database.
- Quantities are whole pieces. One movement has at most 1,000,000 of them and costs at most 100,000,000 euros. A policy has at most 200 bands, with whole percentages, and counts 1 to 30 years of usage.
- A movement may be backdated into any open year, but can't be dated after today in Germany. A store only has to be at zero or more at the end of each day.
- A date before 1900 or a name with white space at an end stays and counts if it's already saved, and such a movement can be canceled. Any change to such a part or machine has to correct it too.
- Opening stock is recorded as receipts with their original dates. Past issues have to be recorded too, or they don't count as usage.
- An issue can be returned in parts, and to any store.
- A canceled movement stays listed, with who canceled it. One that others depend on can't be canceled.
- A return that's recorded or canceled after its issue's year was closed corrects `usage` in the open year, which can then be positive.
- A part that's newer than `usage_years` has its usage averaged over the months since its first receipt, counting that month. Years of supply are rounded down to a tenth.
- Cost and reduction are each rounded once for each receipt, with half a cent going up.
- An open year uses the needs as they're noted now, of machines whose `in_service_until` is empty or after that year's 31 December.
- A policy carries forward until a later year has its own. A year with none can't be valued.
- The first close may be of any year that has ended, and shuts all earlier ones. After that only the next year can be proposed or closed. The current year can be previewed, as if it were 31 December. If last year is the next to be closed, the preview starts from that year's proposal, and with more years open than that, there's none.
- A closed year shows each part under its present number and name.
- Each account has one role. The admin manages accounts, and can't do the other jobs.
- Revoking or replacing a token waits for any write or valuation that's already running with it.
