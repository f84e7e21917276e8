// The accountant looks at a year's valuation, and closes the year to make it final.
import error
import json { Json }
import sql { Row }
import time { Year }
import server/db { Page, Tx }
import server/http
import server/verbs { Verbs }
import ./access { Accountant, Bearer }
import ./amounts { Euros }
import ./calendar
import ./catalog { Paging, Part }
import ./figures { Changes, Figures }
import ./policies
import ./valuation { Basis, Line, Start }

pub fn add_routes(edit router: http.Router<Bearer>) {
  // These may go through every movement that the firm has recorded.
  router.with(http.Options { cpu: 60s, time_limit: 10m, memory: 1 << 30 }, group => {
    group.query("GET /years/:year", show_year)
    group.query("GET /years/:year/parts", list_lines)
    group.query("GET /years/:year/parts/:id", show_line)
    group.change("POST /years/:year/close", close_year)
  })
}

// Returns what a year starts from, or fails if it isn't that year's turn to be valued.
fn start_of(accountant: Accountant, edit tx: Tx, year: Year) -> Start {
  this_year = calendar.today().year
  if year > this_year { fail error.not_found("{year} hasn't begun") }

  // Years are closed one after another, and any may be the first.
  next_to_close = access.closed_through(edit tx).map(closed => closed + 1)
  if next_to_close == year { return :last_close }

  // The current year can be previewed while last year waits for its close.
  if year == this_year and (next_to_close is none or next_to_close == year - 1) {
    last = policies.in_force(accountant, edit tx, year - 1) else return :zero
    return :last_proposal(last.policy)
  }

  next = next_to_close else return :zero
  fail error.conflict("the next year to value is {next}", code: "not_next_year")
}

fn basis_to_propose(accountant: Accountant, edit tx: Tx, year: Year) -> Basis {
  start = start_of(accountant, edit tx, year)
  in_force = policies.in_force(accountant, edit tx, year)
    else fail error.conflict("no bands are set for {year}", code: "no_policy")
  Basis { policy: in_force.policy, start }
}

data ClosedYear is Row { year: Year, closed_by: Int, closed_at: Moment, figures: Figures }

fn find_closed(accountant: Accountant, edit tx: Tx, year: Year) -> ClosedYear? {
  tx.one<ClosedYear>("select * from {access.closed_years(accountant)} where year = {year}")
}

type Status = proposed | closed

data Summary is Json {
  year: Year,
  status: Status,
  closed_by: Int? = none,
  closed_at: Moment? = none,
  figures: Figures,
}

fn ClosedYear.summary(self) -> Summary {
  Summary {
    year: @year,
    status: :closed,
    closed_by: @closed_by,
    closed_at: @closed_at,
    figures: @figures,
  }
}

fn show_year(accountant: Accountant, edit tx: Tx, year: Year) -> Summary {
  if find_closed(accountant, edit tx, year) is some(closed) { return closed.summary() }
  basis = basis_to_propose(accountant, edit tx, year)
  figures = valuation.propose_all(accountant, edit tx, year, basis, (_, _) => {})
  Summary { year, status: :proposed, figures }
}

// The totals that the accountant saw, so that a late entry can't change them unnoticed.
data Approved is Json { cost: Euros, reduction: Euros, changes: ApprovedChanges }

// Unlike a Changes, this has no defaults, so one that's left out isn't taken as zero.
data ApprovedChanges { usage: Euros, scrapping: Euros, aging: Euros, recovery: Euros }

spec fn is_approved(figures: Figures, approved: Approved) -> Bool {
  figures.cost == approved.cost
    and figures.reduction == approved.reduction
    and figures.changes.usage == approved.changes.usage
    and figures.changes.scrapping == approved.changes.scrapping
    and figures.changes.aging == approved.changes.aging
    and figures.changes.recovery == approved.changes.recovery
}

fn close_year(accountant: Accountant, edit tx: Tx, year: Year, approved: Approved) -> Summary {
  claim before Tx.insert<access.ClosedYears, sql.Everyone, ClosedYear>(_, _, saved) {
    is_approved(saved.figures, approved)
  }

  claim if succeeds { is_approved(result.figures, approved) }

  if year >= calendar.today().year {
    fail error.conflict("{year} hasn't ended", code: "year_not_ended")
  }

  books = access.lock_books(edit tx)
  books.refuse_if_closed(year)
  if books.closed_through is none { calendar.refuse_if_too_early(year) }
  basis = basis_to_propose(accountant, edit tx, year)
  figures = valuation.propose_all(accountant, edit tx, year, basis, (same, lines) => {
    valuation.save(accountant, edit same, books, year, lines)
  })

  ApprovedChanges { usage, scrapping, aging, recovery } = approved.changes
  if figures.cost != approved.cost
      or figures.reduction != approved.reduction
      or figures.changes != Changes { usage, scrapping, aging, recovery } {
    fail error.conflict("the proposal has other totals now", code: "proposal_changed")
  }

  closed = ClosedYear { year, closed_by: accountant.account_id, closed_at: Clock.now(), figures }
  tx.insert(access.closed_years_to_add(accountant, books), closed)
  access.close_books(accountant, edit tx, books, year)
  closed.summary()
}

fn list_lines(accountant: Accountant, edit tx: Tx, year: Year, paging: Paging) -> Page<Line> {
  page = tx.page<Part>(valuation.parts_of(year), "id", paging.page())
  Page { items: lines(accountant, edit tx, year, page.items), next: page.next }
}

fn show_line(accountant: Accountant, edit tx: Tx, year: Year, id: Int) -> Line {
  part = error.found(tx.find<Part>(valuation.parts_of(year), id))
  lines(accountant, edit tx, year, [part])[0]
}

fn lines(accountant: Accountant, edit tx: Tx, year: Year, parts: [Part]) -> List<Line> {
  if find_closed(accountant, edit tx, year) is not none {
    return valuation.closed(accountant, edit tx, year, parts)
  }

  valuation.propose(accountant, edit tx, year, basis_to_propose(accountant, edit tx, year), parts)
}
