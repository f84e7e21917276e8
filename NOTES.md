# Notes

## Open questions
SPEC.md is a brief. These are the readings that were chosen, and that the accounts office should confirm.

- **Which pieces are left?** First in, first out, across all stores together. Issues and scrapping take the oldest pieces, and a piece is as old as its receipt.
- **What about an issue in December that's returned in January?** It's treated as never having happened, so the pieces are in December's stock, at their old age. The valued quantity can then be higher than the stores' count on 31 December. If those pieces are also booked as work in progress, they're counted twice.
- **What does a machine's need do?** It caps the reduction on as many pieces as are needed, at a percentage that the accountant sets. The newest pieces are the ones that are capped, which is the prudent choice.
- **Where do new bands, a retired machine or an oversized purchase show up?** The brief names four causes. Any rise on the pieces in stock counts as aging, and any fall as recovery.
- **What's last year's reduction in the first year?** Zero, so all of the first reduction is aging. To start from a real figure, record the history and close the year before.
- **May the accountant overrule one part's value, or reopen a year?** No. The brief asks for neither.

## Rules that must always hold
1. Moving a part between stores, or issuing and returning it, never makes it younger, and never counts as usage.
2. No part is valued above its cost or below zero.
3. Last year's reduction plus the explained changes equals this year's reduction, to the cent.
4. A closed year's figures never change, and they're the ones that the accountant saw.
5. No store ever holds less than nothing, and no more is returned than was issued.
6. Only storekeepers record movements, only engineers note needs, and only accountants set bands and close a year.
