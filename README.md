# Writing Down Idle Parts

An HTTP service on Postgres that values an engineering firm's slow-moving spare parts at year end. It sees through transfers and reversed issues, proposes a value for each part, and explains the change since last year. NOTES.md has the open questions and the finer rules.

## Running it
Build it with `stet build`. It needs Postgres 14 or later, and creates its own tables. Several copies can share a database.

    export ADMIN_TOKEN=$(openssl rand -hex 16)
    kit/bin/with-database tmp/main &

That serves 127.0.0.1:8080 on a development database. For a real one, set `DATABASE_URL` and run the program itself. `HOST` and `PORT` say where it listens. Once it's up, this takes one part through two year ends:

    api() { curl -s -X "$2" "127.0.0.1:8080$3" -H "Authorization: Bearer $1" ${4:+--json "$4"}; echo; }
    hire() {
      id=$(api $ADMIN_TOKEN POST /accounts "{\"name\":\"$1\",\"role\":\"$2\"}" | tr -dc 0-9)
      api $ADMIN_TOKEN POST /accounts/$id/token | cut -d'"' -f4
    }
    sam=$(hire Sam storekeeper); ada=$(hire Ada accountant)

    api $sam POST /stores '{"name":"Ulm"}'
    api $sam POST /parts '{"number":"P-100","name":"Pump"}'
    api $sam POST /parts/1/receipts '{"date":"2021-06-01","store_id":1,"quantity":10,"cost":1000}'
    api $ada PUT /years/2025/policy '{"max_percent_if_needed":10,"bands":[
      {"min_age_months":12,"min_years_of_supply":2,"percent":50},{"min_age_months":60,"percent":80}]}'
    api $ada POST /years/2025/close '{"cost":1000,"reduction":500}'

    api $sam POST /parts/1/issues '{"date":"2026-02-01","store_id":1,"quantity":2}'
    api $sam POST /parts/1/scrappings '{"date":"2026-03-01","store_id":1,"quantity":3}'
    api $ada GET /years/2026

The last reply is:

    {"year":2026,"status":"proposed","figures":{"cost":500.00,"reduction":400.00,"value":100.00,"last_reduction":500.00,"changes":{"usage":-100.00,"scrapping":-150.00,"aging":150.00,"recovery":0.00}}}

## How a part is valued
- **Age.** The pieces in stock are those of the newest receipts. Each receipt's pieces have its cost, and its age in whole months on 31 December.
- **Years of supply** is the stock divided by the yearly usage, which is issues less their returns over the last `usage_years`. A part that wasn't used lasts forever.
- **Bands.** A band applies if both of its thresholds are reached, and the highest one wins. Pieces that a machine still needs lose at most `max_percent_if_needed`.
- **Changes.** Pieces that left take last year's reduction with them, as `usage` or `scrapping`. A rise on the rest is `aging`, and a fall is `recovery`.

## Routes
Bodies are JSON, amounts are euros, and a field with a ? may be left out. Lists take `limit` (up to 100) and `after`, which is the last page's `next`. A write that's repeated with the same `Idempotency-Key` header is done once, apart from issuing a token. A refusal is `{"error": …}`, often with a `code` or a `field`.

| Who | Route | Body, or what it gives |
|-|-|-|
| Admin | `GET`, `POST /accounts` | `name`, `role` (storekeeper, engineer, accountant or admin) |
| | `POST`, `DELETE /accounts/:id/token` | Replaces or revokes the bearer token |
| Storekeeper | `POST /stores` | `name` |
| | `POST /parts`, `PUT /parts/:id` | `number`, `name` |
| | `POST /parts/:id/issues`, `/scrappings` | `date`, `store_id`, `quantity`, `reference`? |
| | `POST /parts/:id/receipts` | The same, and `cost` for the whole quantity |
| | `POST /parts/:id/transfers` | The same, and `to_store_id` |
| | `POST /parts/:id/returns` | The same, and `issue_id` |
| | `POST /movements/:id/cancel` | Takes back a mistake |
| Engineer | `POST /machines`, `PUT /machines/:id` | `serial`, `customer`, `in_service_until`? |
| | `PUT`, `DELETE /machines/:id/needs/:part_id` | `quantity` |
| Accountant | `GET`, `PUT /years/:year/policy` | `bands` (each with `percent`, `min_age_months`?, `min_years_of_supply`?), `max_percent_if_needed`, `usage_years`? (3) |
| | `GET /years/:year` | The firm's totals, proposed or closed |
| | `GET /years/:year/parts`, `/parts/:id` | Each part's figures, and the receipts and rates behind them |
| | `POST /years/:year/close` | The proposal's total `cost` and `reduction`. This is final |
| Anyone signed in | `GET /stores`, `/parts?number=`, `/machines`, `/needs?part_id=&machine_id=` | Lists. The filters are optional |
| | `GET /parts/:id/stock`, `/parts/:id/movements` | What each store holds, and how it got there |

## What's proved, and what's tested
Proved, for every calculation that gives an answer:
- A transfer, or an issue that's returned in full by one return, changes none of the three things that a valuation reads from the movements to find age and usage: the receipts, the quantity in stock and the quantity used. Returns in several parts, and turning those three into ages, are only tested.
- No part's value, and no total, is above its cost or below zero. The cost of what's left of a receipt is its share to the nearest cent.
- Last year's reduction plus the four changes equals this year's, to the cent. Finding last year's line, and putting each amount under the right cause, are only tested.
- The highest band that applies is the one chosen, and more age or more supply never gives a lower one. Exactly where a band starts, and turning its percentage into euros, are only tested.

Checked on every write: no store goes below zero, no more is returned than was issued, and nothing is dated in a closed year. The database also refuses to change a closed year, to edit or delete a movement, or to close a year that doesn't start from the last one's reduction.

Only tested: the oldest-first order and the explanation (against models that follow each piece), years of supply, machines' needs, adding up the firm's totals, roles, retries, and requests that race each other or a close.

Measured on four cores: with 50,000 parts and a million movements, a proposal takes under 2 s and a close under 3 s. Movements wait while a year is being closed. Parts are valued 100 at a time, and those 100 can have about three million movements between them before a request reaches its 1 GB of memory.
