// The accountant looks at a year's valuation.
import error
import json { Json }
import time { Year }
import server/db { Page, Tx }
import server/http
import server/verbs { Verbs }
import ./access { Accountant }
import ./bands { Policy }
import ./calendar
import ./catalog { Paging, Part }
import ./figures { Figures }
import ./policies
import ./valuation { Line }

pub fn add_routes(edit router: http.Router<Text>) {
  // These may go through every movement that the firm has recorded.
  router.with(http.Options { cpu: 60s, time_limit: 10m, memory: 1 << 30 }, group => {
    group.query("GET /years/:year", show_year)
    group.query("GET /years/:year/parts", list_lines)
    group.query("GET /years/:year/parts/:id", show_line)
  })
}

// Returns the policy that a year is to be valued by, or fails if it can't be valued yet.
fn policy_to_propose(accountant: Accountant, edit tx: Tx, year: Year) -> Policy {
  if year > calendar.today().year { fail error.not_found("{year} hasn't begun") }
  in_force = policies.in_force(accountant, edit tx, year)
    else fail error.conflict("no bands are set for {year}", code: "no_policy")
  in_force.policy
}

data Summary is Json { year: Year, figures: Figures }

fn show_year(accountant: Accountant, edit tx: Tx, year: Year) -> Summary {
  policy = policy_to_propose(accountant, edit tx, year)
  Summary { year, figures: valuation.propose_all(edit tx, year, policy) }
}

fn list_lines(accountant: Accountant, edit tx: Tx, year: Year, paging: Paging) -> Page<Line> {
  page = tx.page<Part>(valuation.parts_of(year), "id", paging.page())
  Page { items: lines(accountant, edit tx, year, page.items), next: page.next }
}

fn show_line(accountant: Accountant, edit tx: Tx, year: Year, id: Int) -> Line {
  part = error.found(tx.find<Part>(valuation.parts_of(year), id))
  lines(accountant, edit tx, year, [part])[0]
}

fn lines(accountant: Accountant, edit tx: Tx, year: Year, parts: [Part]) -> List<Line> {
  valuation.propose(edit tx, year, policy_to_propose(accountant, edit tx, year), parts)
}
