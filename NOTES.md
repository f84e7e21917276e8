# Notes

## Rules that must always hold
1. Moving a part between stores, or issuing and returning it, never makes it younger than if it had stayed on the shelf, and never counts as usage. It changes a valuation only by changing a count's difference.
2. No part is valued above its cost or below zero.
3. Last year's reduction plus the explained changes equals this year's reduction, to the cent.
4. A closed year's figures, bands and scrap values never change, and no movement is added to it or canceled in it. Its totals are the sums of its lines, and its cost, reduction and four changes are the ones that the accountant sent.
5. No store ever holds less than nothing, and no more is returned than was issued.
6. Only storekeepers record movements, only engineers note needs, and only accountants set bands and scrap values and close a year.
7. Once a token has been revoked or replaced, nothing more is saved with it.
8. A line's valued quantity is never below its `on_hand`, and neither changes once the year is closed.
9. At the end of a counted day, a store holds exactly what its last count of that day says, whatever is recorded or canceled around it.
10. A count is never usage, a found piece is never younger than any other in stock, and differences that cancel out within a year change no value or explanation.
11. The year end stays about as quick when every part is counted yearly.
12. No reduction takes a piece below its scrap value, and setting one never makes a reduction larger than it would be without.
13. No new movement changes the difference of a count that's already recorded for its own day.
14. What's already saved stays, counts and holds up no other entry, even if it would be refused today. Such a movement can be canceled, bands from before 1900 carry forward, and books that were closed in such a year go on from there. But what would be refused can't be sent again, so a change to a part or a machine has to correct such a number or serial, and has to correct or leave out such a date.
15. Closing last year as proposed never changes this year's preview, even if that's the first close.

## Other rules
- An issue can be returned in parts, and to any store.
- Several counts of a store on one day apply in the order recorded, after that day's other movements.
- Canceling a receipt that would leave a count before the part's first receipt is 409 `never_received`, even if it would overdraw a store too.
- A part that's newer than `usage_years` has its usage averaged over the months since its first receipt, including that month. Years of supply are rounded down to a tenth.
- Pieces without cost add to the years of supply, so a large surplus can move a part's other pieces into a higher band. They stay at a value of zero, whatever the scrap value.
- An open year uses the needs as they're noted now, of machines whose `in_service_until` is empty or after that year's 31 December.
- A scrap value can be set before the part's first receipt.
- Cost and reduction are each rounded once for each lot, with half a cent going up.
- A year's net difference is explained after that year's issues and scrappings. A net shortage, like a scrapping, begins with any pieces that were returned after last year's close, which then never show as positive `usage` and take no reduction with them. A net surplus is the oldest pieces in stock, older even than those.
- Canceling a return after its issue's year was closed corrects `usage` in the open year, as recording one does.
