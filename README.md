# Writing Down Idle Parts

An HTTP service on Postgres that values an engineering firm's slow-moving spare parts at year end. It sees through transfers and reversed issues, proposes a value for each part, and explains the change since last year. NOTES.md has the finer rules.

## Running it
Build it with `stet build`. It needs Postgres 14 or later, and creates its own tables. Several copies can share a database. A build from before counts can't read a counted part, and one from before scrap values would ignore them, so upgrade them all before the first of either.

    export ADMIN_TOKEN=$(openssl rand -hex 16)
    kit/bin/with-database tmp/main &

That serves 127.0.0.1:8080 on a development database. For a real one, set `DATABASE_URL` and run the program itself. `HOST` and `PORT` say where it listens. Once it's up, this takes one part through two year ends:

    api() { curl -s -X "$2" "127.0.0.1:8080$3" -H "Authorization: Bearer $1" ${4:+--json "$4"}; echo; }
    hire() {
      id=$(api $ADMIN_TOKEN POST /accounts "{\"name\":\"$1\",\"role\":\"$2\"}" | tr -dc 0-9)
      api $ADMIN_TOKEN POST /accounts/$id/token | cut -d'"' -f4
    }
    sam=$(hire Sam storekeeper); ada=$(hire Ada accountant)

    api $sam POST /stores '{"name":"Ulm"}'
    api $sam POST /parts '{"number":"P-100","name":"Pump"}'
    api $sam POST /parts/1/receipts '{"date":"2021-06-01","store_id":1,"quantity":10,"cost":1000}'
    api $ada PUT /years/2025/policy '{"max_percent_if_needed":10,"bands":[
      {"min_age_months":12,"min_years_of_supply":2,"percent":50},{"min_age_months":60,"percent":80}]}'
    api $ada POST /years/2025/close '{"cost":1000,"reduction":500,
      "changes":{"usage":0,"scrapping":0,"aging":500,"recovery":0}}'

    api $sam POST /parts/1/issues '{"date":"2026-02-01","store_id":1,"quantity":2}'
    api $sam POST /parts/1/scrappings '{"date":"2026-03-01","store_id":1,"quantity":3}'
    api $sam POST /parts/1/counts '{"date":"2026-12-31","store_id":1,"quantity":4}'
    api $ada GET /years/2026

The count's reply has `"difference":-1`, and the last reply is:

    {"year":2026,"status":"proposed","figures":{"cost":400.00,"reduction":320.00,"value":80.00,"last_reduction":500.00,"changes":{"usage":-100.00,"scrapping":-200.00,"aging":120.00,"recovery":0.00}}}

## How a part is valued
- **Age.** The pieces in stock are those of the newest receipts. Each receipt's pieces have its cost, and its age in whole months on 31 December.
- **Years of supply** is the stock divided by the yearly usage, which is issues less their returns over the last `usage_years`. A part that wasn't used lasts forever.
- **Bands.** A band applies if both of its thresholds are reached, and the highest one wins. Pieces that a machine still needs lose at most `max_percent_if_needed`.
- **Scrap value.** A piece isn't written down below what it fetches as scrap. That goes piece by piece: one that its band or a need leaves at that value or more keeps its reduction, and one that cost less stays at its cost. The reduction is still rounded once for each receipt, and a lot's `percent` and `needed_percent` show what the policy gives. Every open year uses the scrap value that's set now.
- **Counts.** A count says what a store held at the end of a day. Its `difference` is that less what the store would otherwise have held, and changes if a movement is recorded for an earlier day, or one that came before it is canceled. A shortage takes the oldest pieces, and a surplus brings back those that left last, with their age and cost. Neither is usage.
- **Changes.** Pieces that left take last year's reduction with them, as `usage` or `scrapping`. A year's net shortage is scrapping too, and a net surplus adds this year's reduction on its pieces to `scrapping`, which can then be positive. The part's other pieces are taken together: a rise is `aging`, and a fall is `recovery`, even if it comes from a new scrap value.
- **On hand.** A line's `on_hand` is what all stores together held at the end of the year, by the uncanceled movements dated up to then. The valued `appraisal.quantity` also has the pieces that were out on an issue, and came back after the year end.
- **Beside it,** `count_difference` is the year's net difference, and `uncounted` is how much of `on_hand` is in stores where the part has no count dated in that year. `without_cost` is the pieces beyond all receipts, which are in the valued quantity, but in no lot. `scrap_value` is what the line was valued with, so a close fixes it, and it's 0 in years that were closed before there were any. If it isn't 0, the appraisal and its lots repeat it.

### Limits
- **A counted day takes no more movements,** since a date can't tell which came first. A new movement, other than a count, is 409 `day_counted` if its part has an uncanceled count on its date in its store, or in either store of a transfer. Of the 409s, only `year_closed` comes before that. The way out is to cancel the count, record the movement, and count again. If later movements need pieces that the count found, cancel those first and record them again afterwards. Pieces that a count found can't leave that store until the next day.
- **Old pieces that are booked as a receipt count as new.** So record found pieces as a count, which gives them their old age and cost, even after a close.
- **Found pieces beyond all that were received have no cost,** and a part that was never received can't be counted.
- **An issue whose return is recorded after the close stays usage in the closed year,** and can lower that year's reduction on the rest. The return corrects `usage` in the open year.
- **A count doesn't undo an issue.** If the pieces never left, the issue has to be canceled, or its return dated before the count. Otherwise it stays usage, and a later return adds the pieces twice.
- **Scrapping a faulty new delivery takes the oldest pieces.** In an open year, cancel its receipt instead.
- **A part that was missed before the first close can only be booked as new.**
- **A machine has no first day,** so a new one's needs count in every open year.
- **The admin hands out tokens,** and so can act as any account.

## Routes
Bodies are JSON, amounts are euros, and a field with a ? may be left out. Lists take `limit` (up to 100) and `after`, which is the last page's `next`. A write that's repeated within a day with the same `Idempotency-Key` header is done once, apart from issuing a token. A refusal is `{"error": …}`, often with a `code` or a `field`.

A movement's `date` or a machine's `in_service_until` before 1900-01-01 gets 400, and so does setting bands for a year before 1900, or making one the first close. So does a part's `number`, a store's `name` or a machine's `serial` that begins or ends with white space, as Unicode defines it, has one of Unicode's default ignorable characters anywhere, or isn't in its composed form (NFC).

A receipt's `cost` or a `scrap_value` gets 400 if it's written with more than two digits after the point, even zeros, quoted or not. In Germany, "12.500" is twelve and a half thousand.

| Who | Route | Body, or what it gives |
|-|-|-|
| Admin | `GET`, `POST /accounts` | `name`, `role` (storekeeper, engineer, accountant or admin) |
| | `POST`, `DELETE /accounts/:id/token` | Replaces or revokes the bearer token. Account 1's is `ADMIN_TOKEN`, so change that and restart |
| Storekeeper | `POST /stores` | `name` |
| | `POST /parts`, `PUT /parts/:id` | `number`, `name` |
| | `POST /parts/:id/issues`, `/scrappings` | `date`, `store_id`, `quantity`, `reference`? |
| | `POST /parts/:id/receipts` | The same, and `cost` for the whole quantity |
| | `POST /parts/:id/transfers` | The same, and `to_store_id` |
| | `POST /parts/:id/returns` | The same, and `issue_id` |
| | `POST /parts/:id/counts` | `date`, `store_id`, `quantity` (0 to 1,000,000,000), `reference`? It gives the `difference`, or 409 `never_received` before the part's first receipt |
| | `POST /movements/:id/cancel` | Takes back a mistake |
| Engineer | `POST /machines`, `PUT /machines/:id` | `serial`, `customer`, `in_service_until`? A change that leaves it out keeps the saved date, and only `null` clears it |
| | `PUT`, `DELETE /machines/:id/needs/:part_id` | `quantity` |
| Accountant | `GET`, `PUT /years/:year/policy` | `bands` (each with `percent`, `min_age_months`?, `min_years_of_supply`?), `max_percent_if_needed`, `usage_years`? A policy is sent whole, so one that leaves out `usage_years` has 3 |
| | `PUT /parts/:id/scrap-value` | `scrap_value`, for one piece (0 to 100,000,000, in whole cents). It gives that and `part_id`. It's 0 until it's set, and 0 takes it away |
| | `GET /years/:year` | The firm's totals, proposed or closed |
| | `GET /years/:year/parts`, `/parts/:id` | Each part's `figures`, `on_hand`, `scrap_value`, `count_difference`, `uncounted` and `without_cost`, and the receipts and rates behind them |
| | `POST /years/:year/close` | The proposal's total `cost`, `reduction` and `changes` (with `usage`, `scrapping`, `aging` and `recovery`). If any differs, it's 409 `proposal_changed` and nothing is saved. A close is final |
| Anyone signed in | `GET /stores`, `/parts?number=`, `/machines`, `/needs?part_id=&machine_id=` | Lists. The filters are optional |
| | `GET /parts/:id/stock`, `/parts/:id/movements` | What each store holds, and how it got there, with each uncanceled count's `difference` |

## What's proved, and what's tested
### Proved
These hold whenever a calculation gives an answer. That it always gives one, and never stops on a number that's too large, isn't proved.
- **Moving pieces between stores, or issuing and returning them, changes no age, value or explanation,** unless it changes a count's difference. An issue that partly comes back counts as a smaller issue. Returned pieces count as having stayed on the shelf, so if newer ones were used while they were out, they take those ones' age and cost. This only covers returns that are recorded before the issue's year is closed (see Limits).
- **At the end of a counted day, a store holds what its last count of that day says.** Each difference is the counted quantity less what the store would otherwise have held. That the routes work from those differences, and show them, is only tested.
- **No new movement changes the difference of a count that's already recorded for its own day.** A movement is only recorded if it passes the check for a counted day, which lets every count through, and refuses just the others that would move pieces into or out of a store that's counted on that date. Each count of that day then has the difference that the other movements alone give it. This assumes that the new movement has the highest id. The order of the refusals is only tested.
- **Differences that cancel out within a year change no value or explanation.** Only each year's net difference matters.
- **The pieces left are the newest.** Every piece that was received or found is valued, unless it was issued for good, scrapped or missing at a count. Each has its receipt's age. Pieces beyond all receipts have no cost and count as the oldest, so a found piece is never younger than another in stock. That the last recorded of one day's receipts counts as the newest is only tested.
- **Only pieces that were issued and not returned count as used.** A count never adds to them or takes from them. Years of supply follow from the stock, those pieces and the months since the first receipt, up to `usage_years`.
- **A piece loses the percentage of the highest band that it reaches, unless a need or its scrap value limits that.** More age or supply never gives a lower percentage. The pieces that machines need are the newest, and lose at most `max_percent_if_needed`. Each receipt's cost and reduction are right to the nearest cent.
- **No reduction takes a piece below its scrap value.** That also holds for a receipt's pieces together, after rounding to cents. Setting or raising a scrap value changes no cost, and makes no receipt's or part's reduction larger. Without one, each piece loses its whole percentage.
- **No value is above its cost or below zero,** for a part or for the firm.
- **Last year's reduction plus the four changes equals this year's,** to the cent. For a part with no line last year, it's all `aging`. For any other:
  - `usage` and `scrapping` are each the reduction on their own pieces, and `aging` or `recovery` is the net change on the rest.
  - `scrapping` is only positive if the year's counts found a net surplus. It's zero if nothing was scrapped and the counts have no net difference.
  - `usage` is never positive, and is zero if nothing was used, unless a return that was recorded or canceled after the close has changed last year's stock.
- **`on_hand` is the sum of what each store held on 31 December, and the valued quantity is never below it.** That a line shows those two, and that neither changes after the close, is only tested.
- **The ledger's check refuses exactly the impossible histories:** a store below zero at the end of a day, a return that's without its issue or before it, more returned than was issued, or a count before the first receipt. A counted day ends as its count says, so this check doesn't hold an issue on that day to what the store had. The routes that record or cancel a movement only succeed if that check passes. That they accept what it allows, apart from a closed year or a counted day, is only tested.
- **A close only succeeds with the cost, reduction and four changes that the accountant sent.** Those are the firm's totals, so late changes to movements, needs or scrap values aren't noticed if they cancel out between parts. That the right totals are accepted, and that a refused close saves no line, is only tested.
- **The checks for a storekeeper, an engineer and an accountant each admit just that role.** The admin's role, and that each route asks for the right check, are only tested.

The proofs stop at the database. They start from a part's movements, policy, need, scrap value and last year's line. They assume that no two issues share an id, and that a return is read with its issue's date. Saving all of that, finding it for the right part and year, and adding every part to the firm's totals are only tested.

### Checked as it runs
Each route refuses a movement, a cancellation or bands that are dated in a closed year. Whoever sends the statement, the database refuses to:
- edit or delete a movement, other than to cancel it once;
- add or cancel a movement that's dated in a closed year;
- change or delete a closed year, add, change or delete one of its lines, change its bands, or reopen the books;
- close a year out of order, without a line for each part that it had received, with totals that aren't the sums of its lines, or from another reduction than the last year's;
- save a line whose value is above its cost or below zero, or whose changes don't add up.

It doesn't run the ledger's check, so no other program may write to it. One impossible movement can make the year's proposal fail until it's canceled.

### Only tested
- The calculation and the whole server are compared with a model that follows each piece, through three closes. That has costs in cents, counts, changing needs, bands and scrap values, and returns and cancellations after a close.
- Each line's `count_difference`, `uncounted` and `without_cost`, and that a close fixes them.
- That a line shows the scrap value that it was valued with, that a close fixes it, and that an appraisal that was saved before there were any reads as it did.
- A proposal stays about as quick when every part is counted (test/year_end.py).
- Which machines are still in service, which year's policy applies, sign-in, retries, and a close that fails partway.
- Dates and years before 1900 are refused on each route, and so is a number, a store's name or a serial that has white space at an end, has an invisible character or isn't in NFC. Those that were already saved still work, as does a movement that was saved after its day's count.
- A cost or a scrap value with more than two digits after the point is refused, and a machine keeps its last day when a change leaves it out.
- Days and years turn at midnight in Germany, in winter and in summer. Removing a need removes only that machine's.
- This year's preview, while last year is still to be closed, is the same as after that close. That goes for the first close too. Until then, a year that has ended starts from a reduction of zero, and so does the preview if no bands are in force for last year.
- No route saves anything with a token that has ended, even if its request began earlier.
- A proposal stays quick when Postgres's statistics are old or missing (test/query_plans.py).
- Races. Receipts, issues, scrappings, returns, counts, cancellations, needs, retired machines, bands and scrap values each race a close in a simulation. test/races.py also forces each of those overlaps, in both orders, and that of two closes, across two copies of the server.

## Speed
Measured on four cores: with 50,000 parts and a million movements, a proposal takes 2 to 5 s and a close 4 to 8 s, depending on the machine. Six yearly counts of every part add about a quarter, as that many other movements would. Movements wait while a year is being closed, and if more than a dozen are waiting, so do reads of a part's stock. Parts are valued 100 at a time, and those 100 can have about three million movements between them before a request reaches its 1 GB of memory. A closed year's lines read their parts' movements too, for the numbers of pieces, and so does a page of movements that has a count.
