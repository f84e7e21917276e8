# Writing Down Idle Parts

At year end, the accounts office of a German engineering firm has to decide what its old spare parts are still worth. This HTTP service proposes a value for each part, from its age and from how much of it is really used. Moving a part between stores, or issuing and returning it, doesn't make it look younger or busier. The service also explains the change since last year, to the cent. It keeps its data in Postgres.

NOTES.md has the rules that must always hold and the finer ones, and AGENTS.md shows a programmer around.

## Who does what
Each account has one of four roles.
- **Storekeepers** record each part's *movements*. A *receipt* brings pieces into a store, at a cost. An *issue* hands them out for use, and a *return* brings issued ones back. A *transfer* moves them to another store, and a *scrapping* throws them away. A *count* says how many were really on a store's shelf.
- **Engineers** note the customers' machines, and how many pieces of a part each one still *needs*.
- **The accountant** sets the *policy*, whose *bands* say what percentage a piece loses at each age and supply, and may note a part's *scrap value*, which is what one piece fetches as scrap. The accountant then reads the year's *proposal*, and *closes* the year to make it final. Nobody can overrule one part's value, or reopen a year.
- **The admin** adds the accounts, and hands out their tokens.

## Running a year end
You need Stet, Postgres 14 or later, curl and openssl. In the project's folder, this builds the service and starts it on 127.0.0.1:8080, with a development database:

    stet build
    export ADMIN_TOKEN=$(openssl rand -hex 16)
    kit/bin/with-database tmp/main &
    curl -s --retry 30 --retry-delay 1 --retry-connrefused -o /dev/null 127.0.0.1:8080/healthz

The rest expects that database to be new. First the admin adds Sam, a storekeeper, and Ada, an accountant:

    api() { curl -s -X "$2" "127.0.0.1:8080$3" -H "Authorization: Bearer $1" ${4:+--json "$4"}; echo; }
    hire() {
      id=$(api $ADMIN_TOKEN POST /accounts "{\"name\":\"$1\",\"role\":\"$2\"}" | tr -dc 0-9)
      api $ADMIN_TOKEN POST /accounts/$id/token | cut -d'"' -f4
    }
    sam=$(hire Sam storekeeper); ada=$(hire Ada accountant)

Sam records ten pumps that were bought in 2021 for 1,000 euros. Ada sets two bands, reads the proposal for 2025, and closes the year by sending its totals back:

    api $sam POST /stores '{"name":"Ulm"}'
    api $sam POST /parts '{"number":"P-100","name":"Pump"}'
    api $sam POST /parts/1/receipts '{"date":"2021-06-01","store_id":1,"quantity":10,"cost":1000}'
    api $ada PUT /years/2025/policy '{"max_percent_if_needed":10,"bands":[
      {"min_age_months":12,"min_years_of_supply":2,"percent":50},{"min_age_months":60,"percent":80}]}'
    api $ada GET /years/2025
    api $ada POST /years/2025/close '{"cost":1000,"reduction":500,
      "changes":{"usage":0,"scrapping":0,"aging":500,"recovery":0}}'

In 2026, two pumps are used and three are scrapped. A count then finds one missing, so its reply has `"difference":-1`:

    api $sam POST /parts/1/issues '{"date":"2026-02-01","store_id":1,"quantity":2}'
    api $sam POST /parts/1/scrappings '{"date":"2026-03-01","store_id":1,"quantity":3}'
    api $sam POST /parts/1/counts '{"date":"2026-12-31","store_id":1,"quantity":4}'
    api $ada GET /years/2026

The last reply is the proposal for 2026:

    {"year":2026,"status":"proposed","figures":{"cost":400.00,"reduction":320.00,"value":80.00,"last_reduction":500.00,"changes":{"usage":-100.00,"scrapping":-200.00,"aging":120.00,"recovery":0.00}}}

The four pumps that are left cost 400 euros. They're now five years old, so they're written down by a *reduction* of 320, to a value of 80. Of last year's 500, the used pumps took 100 with them, and the scrapped and missing ones took 200. The rest aged by another 120.

For a real database, set `DATABASE_URL` and `ADMIN_TOKEN`, and run the program itself. It creates its own tables, and `HOST` and `PORT` say where it listens. Several copies can share a database.

## How a part is valued
A year's valuation has a *line* for each part that had been received by its end. A line shows the part's `figures`, like those above, and the `appraisal` behind them. That lists the *lots*, each of which is the pieces that are left of one receipt.
- **Age.** The oldest pieces leave first, across all stores together, so those in stock are from the newest receipts. Each lot has its share of its receipt's cost, and that receipt's age in whole months on 31 December.
- **Years of supply** is the stock divided by the yearly usage, which is issues less their returns over the policy's last `usage_years`. A part that wasn't used lasts forever.
- **Bands.** A band applies if both its age and its years of supply are reached, and the highest one wins. Pieces that a machine still needs lose at most `max_percent_if_needed`. A policy carries forward until a later year has its own, and a year with none can't be valued.
- **Scrap value.** A piece isn't written down below what it fetches as scrap, and one that cost less stays at its cost. That goes piece by piece, and a lot's `percent` and `needed_percent` still show what the policy gives. Every open year uses the scrap value that's set now.
- **Counts.** A count says what a store held at the end of a day. Its `difference` is that less what the store would otherwise have held, and changes if a movement is recorded for an earlier day, or one that came before it is canceled. A shortage takes the oldest pieces, and a surplus brings back those that left last, with their age and cost. Neither is usage.
- **Changes.** Pieces that left take last year's reduction with them, as `usage` or `scrapping`. A year's net shortage is scrapping too, and a net surplus adds this year's reduction on its pieces to `scrapping`, which can then be positive. The part's other pieces are taken together. A rise on them is `aging` and a fall is `recovery`, even if it comes from new bands, a new scrap value, a retired machine or an oversized purchase.

A line also has these fields:
- `on_hand` is what all stores together held at the end of the year. The valued `appraisal.quantity` also has the pieces that were out on an issue, and came back after the year end.
- `count_difference` is the year's net difference, across all stores.
- `uncounted` is how much of `on_hand` is in stores where the part has no count dated in that year.
- `without_cost` is the pieces that were found beyond all receipts. They're in the valued quantity, but in no lot.
- `scrap_value` is what the line was valued with, so it's 0 in years that were closed before there were any. If it isn't 0, the appraisal and its lots repeat it.

## Which years can be valued
The first close may be of any year that has ended, and shuts all earlier ones too. After that, years are proposed and closed one after another. The current year can't be closed, so its proposal is a *preview*, which values it as if it were already 31 December.

| The year | Its changes start from |
|-|-|
| The one after the last that was closed | That close |
| The current year, if last year is the next to be closed or none is closed | Last year's proposal, or zero if last year has no policy |
| A year that has ended, if none is closed | Zero, so all of its reduction is `aging` |
| Any other year that has begun, and has no close of its own | It has no proposal, and gets 409 `not_next_year` |

A movement may be backdated into any open year. So to bring in a firm's existing stock, record it as receipts with their original dates. Record past issues too, or they won't count as usage. To start from a real figure instead of zero, close the year before.

## Routes
Bodies are JSON, amounts are euros, and a field with a ? may be left out. Lists take `limit` (up to 100) and `after`, which is the last page's `next`. A write that's repeated within a day with the same `Idempotency-Key` header is done once, apart from issuing a token. A refusal is `{"error": …}`, often with a `code` or a `field`.

| Who | Route | Body, or what it gives |
|-|-|-|
| Admin | `GET`, `POST /accounts` | `name`, `role` (storekeeper, engineer, accountant or admin) |
| | `POST`, `DELETE /accounts/:id/token` | Replaces or revokes the bearer token. Account 1's is `ADMIN_TOKEN`, so change that and restart |
| Storekeeper | `POST /stores` | `name` |
| | `POST /parts`, `PUT /parts/:id` | `number`, `name` |
| | `POST /parts/:id/issues`, `/scrappings` | `date`, `store_id`, `quantity`, `reference`? |
| | `POST /parts/:id/receipts` | The same, and `cost` for the whole quantity |
| | `POST /parts/:id/transfers` | The same, and `to_store_id` |
| | `POST /parts/:id/returns` | The same, and `issue_id` |
| | `POST /parts/:id/counts` | `date`, `store_id`, `quantity`, `reference`? It gives the `difference`, or 409 `never_received` before the part's first receipt |
| | `POST /movements/:id/cancel` | Takes back a mistake, unless other movements depend on it. It stays listed, with who canceled it |
| Engineer | `POST /machines`, `PUT /machines/:id` | `serial`, `customer`, `in_service_until`? A change that leaves it out keeps the saved date, and only `null` clears it |
| | `PUT`, `DELETE /machines/:id/needs/:part_id` | `quantity` |
| Accountant | `GET`, `PUT /years/:year/policy` | `bands` (each with `percent`, `min_age_months`?, `min_years_of_supply`?), `max_percent_if_needed`, `usage_years`? A policy is sent whole, so one that leaves out `usage_years` has 3 |
| | `PUT /parts/:id/scrap-value` | `scrap_value`, for one piece. It gives that and `part_id`. It's 0 until it's set, and 0 takes it away |
| | `GET /years/:year` | The firm's totals, proposed or closed |
| | `GET /years/:year/parts`, `/years/:year/parts/:id` | The year's lines, or one part's |
| | `POST /years/:year/close` | The proposal's total `cost`, `reduction` and `changes` (with `usage`, `scrapping`, `aging` and `recovery`). If any differs, it's 409 `proposal_changed` and nothing is saved. A close is final |
| Anyone signed in | `GET /stores`, `/parts?number=`, `/machines`, `/needs?part_id=&machine_id=` | Lists. The filters are optional |
| | `GET /parts/:id/stock`, `/parts/:id/movements` | What each store holds, and how it got there, with each uncanceled count's `difference` |

## Limits
### What can be entered
A request that breaks one of these gets 400.
- Quantities are whole pieces. A movement or a need has 1 to 1,000,000 of them, but a count may be of 0 to 1,000,000,000.
- A receipt's `cost` or a `scrap_value` is 0 to 100,000,000. It can't be written with more than two digits after the point, even zeros, quoted or not. In Germany, "12.500" is twelve and a half thousand.
- A policy has at most 200 bands, with whole percentages, and `usage_years` is 1 to 30.
- A movement can't be dated after today in Germany.
- A movement's `date`, a machine's `in_service_until`, a policy's year and the year of the first close can't be before 1900.
- A part's `number`, a store's `name` or a machine's `serial` can't begin or end with white space, as Unicode defines it, or have one of Unicode's default ignorable characters anywhere. It has to be in its composed form (NFC).

### What to watch for
- **A counted day takes no more movements,** since a date can't tell which came first. A new movement, other than a count, is 409 `day_counted` if its part has an uncanceled count on its date in its store, or in either store of a transfer. Of the 409s, only `year_closed` comes before that. The way out is to cancel the count, record the movement, and count again. If later movements need pieces that the count found, cancel those first and record them again afterwards. Pieces that a count found can't leave that store until the next day.
- **Old pieces that are booked as a receipt count as new.** So record found pieces as a count, which gives them their old age and cost, even after a close.
- **Found pieces beyond all that were received have no cost,** and a part that was never received can't be counted.
- **An issue whose return is recorded after the close stays usage in the closed year,** and can lower that year's reduction on the rest. The return corrects `usage` in the open year.
- **A count doesn't undo an issue.** If the pieces never left, the issue has to be canceled, or its return dated before the count. Otherwise it stays usage, and a later return adds the pieces twice.
- **Scrapping a faulty new delivery takes the oldest pieces.** In an open year, cancel its receipt instead.
- **A part that was missed before the first close can only be booked as new.**
- **A machine has no first day,** so a new one's needs count in every open year.
- **A close approves the firm's totals, and not each line.** Late changes to movements, needs or scrap values aren't noticed if they cancel out between parts.
- **A closed year shows each part under its present number and name.** The ones that it had at the close aren't kept.
- **Copies that share a database have to be upgraded together.** A build from before counts can't read a counted part, and one from before scrap values would ignore them, even in a close. Nothing stops such a build from starting, so upgrade them all before the first of either.
- **The admin hands out tokens,** and so can act as any account. What's saved then names that account, whose only sign is that its old token has stopped working.

## What's proved, and what's tested
### Proved
`stet prove` shows that these hold for every input, given the assumptions below.
- **Moving pieces between stores, or issuing and returning them, changes no age, value or explanation,** unless it changes a count's difference. An issue that partly comes back counts as a smaller issue. Returned pieces count as having stayed on the shelf, so if newer ones were used while they were out, they take those ones' age and cost. This only covers returns that are recorded before the issue's year is closed (see Limits).
- **At the end of a counted day, a store holds what its last count of that day says.** Each difference is the counted quantity less what the store would otherwise have held.
- **No new movement changes the difference of a count that's already recorded for its own day.** A movement is only recorded if it passes the check for a counted day, which lets every count through, and refuses just the others that would move pieces into or out of a store that's counted on that date. Each count of that day then has the difference that the other movements alone give it.
- **Differences that cancel out within a year change no value or explanation.** Only each year's net difference matters.
- **The pieces left are the newest.** Every piece that was received or found is valued, unless it was issued for good, scrapped or missing at a count. Each has its receipt's age. Pieces beyond all receipts have no cost and count as the oldest, so a found piece is never younger than another in stock.
- **Only pieces that were issued and not returned count as used.** A count never adds to them or takes from them. Years of supply follow from the stock, those pieces and the months since the first receipt, up to `usage_years`.
- **A piece loses the percentage of the highest band that it reaches, unless a need or its scrap value limits that.** More age or supply never gives a lower percentage. The pieces that machines need are the newest, and lose at most `max_percent_if_needed`. Each receipt's cost and reduction are right to the nearest cent.
- **No reduction takes a piece below its scrap value.** That also holds for a receipt's pieces together, after rounding to cents. Setting or raising a scrap value changes no cost, and makes no receipt's or part's reduction larger. Without one, each piece loses its whole percentage.
- **No value is above its cost or below zero,** for a part or for the firm.
- **Last year's reduction plus the four changes equals this year's,** to the cent. For a part with no line last year, it's all `aging`. For any other:
  - `usage` and `scrapping` are each the reduction on their own pieces, and `aging` or `recovery` is the net change on the rest.
  - `scrapping` is only positive if the year's counts found a net surplus. It's zero if nothing was scrapped and the counts have no net difference.
  - `usage` is never positive, and is zero if nothing was used, unless a return that was recorded or canceled after the close has changed last year's stock.
- **`on_hand` is the sum of what each store held on 31 December, and the valued quantity is never below it.**
- **The check on a part's movements refuses exactly those that can't all have happened:** a store below zero at the end of a day, a return that's without its issue or before it, more returned than was issued, or a count before the first receipt. A counted day ends as its count says, so this check doesn't hold an issue on that day to what the store had. The routes that record or cancel a movement only succeed if that check passes.
- **A close only succeeds with the total cost, reduction and four changes that the accountant sent.**
- **The checks for a storekeeper, an engineer and an accountant each admit just that role.**

### What the proofs assume
The proofs hold whenever a calculation gives an answer. That it always gives one, and never stops on a number that's too large, isn't proved.

They stop at the database, and start from a part's movements, policy, need, scrap value and last year's line. They assume that no two issues share an id, that a new movement has the highest id, and that a return is read with its issue's date.

### Checked as it runs
Each route refuses a movement, a cancellation or bands that are dated in a closed year. Whoever sends the statement, the database refuses to:
- edit or delete a movement, other than to cancel it once;
- add or cancel a movement that's dated in a closed year;
- change or delete a closed year, add, change or delete one of its lines, change its bands, or reopen the books;
- close a year out of order, without a line for each part that it had received, with totals that aren't the sums of its lines, or from another reduction than the last year's;
- save a line whose value is above its cost or below zero, or whose changes don't add up.

It doesn't check that a part's movements are possible, so no other program may write to it. One impossible movement can make the year's proposal fail until it's canceled.

### Only tested
`stet test --scripts` checks these on examples and on drawn inputs.
- **The server saves what the proofs start from,** finds it for the right part and year, and adds every part to the firm's totals. That includes which machines are still in service, and which year's policy applies. The calculation and the whole server are compared with a model that follows each piece through three closes, with costs in cents, counts, changing needs, bands and scrap values, and late returns and cancellations.
- **The routes work from the counts' differences, and show them.** They accept any possible movement, apart from one in a closed year or on a counted day, and give their refusals in the right order.
- **The last recorded of one day's receipts counts as the newest.**
- **A line shows the right valued quantity, `on_hand`, `count_difference`, `uncounted`, `without_cost` and `scrap_value`,** and a close fixes them all.
- **A close with the right totals is accepted.** One that's refused saves no line, and one that fails partway can be sent again.
- **Each year starts from what the table above says.** So closing last year as proposed leaves this year's preview as it was, even if that's the first close.
- **Each route asks for the right role,** and only an admin manages accounts. No route saves anything with a token that has ended, even if its request began earlier.
- **What breaks a limit on entries is refused,** and a repeated write is done once.
- **What's already saved still works,** such as a date or a name that would now be refused, a movement that came after its day's count, or an appraisal from before scrap values.
- **A machine keeps its last day when a change leaves it out,** and removing a need removes only that machine's.
- **Days and years turn at midnight in Germany,** in winter and in summer.
- **Whatever races a close comes wholly before it or after it.** A simulation tries receipts, issues, scrappings, returns, counts, cancellations, needs, retired machines, bands and scrap values. test/races.py also forces each of those overlaps, in both orders, and that of two closes, across two copies of the server.
- **A proposal stays about as quick** when every part is counted (test/year_end.py), and when Postgres's statistics are old or missing (test/query_plans.py).

## Speed
These were measured on four cores, and depend on the machine.
- With 50,000 parts and a million movements, a proposal takes 2 to 6 s, and a close 4 to 11 s. Six yearly counts of every part add about a quarter, as that many other movements would.
- Reading all 500 pages of those lines takes about 6 s. Straight after a large import, it can take 50 s until Postgres has run `analyze`. A closed year's lines read their parts' movements too, and so does a page of movements that has a count.
- Movements wait while a year is being closed. If more than a dozen are waiting, so do reads of a part's stock.
- Revoking or replacing a token waits for any write or valuation that's already running with it. With 50 proposals running or waiting, that took 20 s.
- Parts are valued 100 at a time. Those 100 can have about three million movements between them, which take about 30 s, before a request reaches its 1 GB of memory.
- A part with 600,000 movements takes 1 to 2 s for each new one. With a million, its writes and reads of its stock fail on the memory limit, but it's still valued.
