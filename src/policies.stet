// The accountant sets the bands for a year, and they carry forward until a later year has its own.
import error
import json { Json }
import sql { Row }
import time { Year }
import server/db { Tx }
import server/http
import server/verbs { Verbs }
import ./access { Accountant, Bearer }
import ./bands { Policy }
import ./calendar

pub fn add_routes(edit router: http.Router<Bearer>) {
  router.query("GET /years/:year/policy", show_policy)
  router.change("PUT /years/:year/policy", set_policy)
}

pub data InForce is Json { since_year: Year, set_by: Int, policy: Policy }

fn set_policy(accountant: Accountant, edit tx: Tx, year: Year, policy: Policy) -> InForce {
  calendar.refuse_if_too_early(year)
  books = access.lock_books(edit tx)
  books.refuse_if_closed(year)
  tx.execute("""
    insert into {access.policies_to_change(accountant, books)} (year, policy, set_by)
    values ({year}, {json.AsText(policy)}, {accountant.account_id})
    on conflict (year) do update set policy = excluded.policy, set_by = excluded.set_by
    """)
  InForce { since_year: year, set_by: accountant.account_id, policy }
}

fn show_policy(accountant: Accountant, edit tx: Tx, year: Year) -> InForce {
  error.found(in_force(accountant, edit tx, year))
}

data Saved is Row { year: Year, set_by: Int, policy: json.AsText<Policy> }

pub fn in_force(accountant: Accountant, edit tx: Tx, year: Year) -> InForce? {
  saved = try tx.one<Saved>(
    "select * from {access.policies(accountant)} where year <= {year} order by year desc limit 1"
  )
  InForce { since_year: saved.year, set_by: saved.set_by, policy: saved.policy.value }
}
