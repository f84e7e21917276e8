#!/usr/bin/env python3
"""Overlaps a close with each kind of entry, in both orders, on two copies of the built server.

The first request is held up partway, by a lock on a row that it needs. The second is sent
meanwhile, and has to wait for it. Each case has a year and a part of its own.
"""
import os
import subprocess
from concurrent.futures import ThreadPoolExecutor
from contextlib import contextmanager
from itertools import count

from service import approval, call, hire, ok, two_copies

PSQL = ["psql", "-qAtX", "-v", "ON_ERROR_STOP=1", os.environ["DATABASE_URL"]]

# Each entry's status if it comes before the close, and after. What isn't dated in the year is
# accepted either way.
STATUSES = {
    "receipt": (201, 409),
    "issue": (201, 409),
    "scrapping": (201, 409),
    "December return": (201, 409),
    "January return": (201, 201),
    "count": (201, 409),
    "canceled count": (200, 409),
    "canceled scrapping": (200, 409),
    "canceled January return": (200, 200),
    "need": (200, 200),
    "removed need": (204, 204),
    "retired machine": (200, 200),
    "bands": (200, 409),
    "scrap value": (200, 200),
}


def prepare(year):
    """Returns a request for each kind of entry. Each would change the year's totals."""
    part = ok(sam, "POST", "/parts", {"number": str(year), "name": "Pump"})["id"]

    def movement(kind, date=f"{year}-12-31", **more):
        return sam, "POST", f"/parts/{part}/{kind}", {"date": date, "store_id": 1, "quantity": 1, **more}

    def bands(percent):
        return bea, "PUT", f"/years/{year}/policy", {"max_percent_if_needed": 10, "bands": [{"percent": percent}]}

    ok(*bands(80))
    ok(*movement("receipts", quantity=10, cost=1000))
    issue = ok(*movement("issues", quantity=4))["id"]
    january_return = movement("returns", f"{year + 1}-01-01", issue_id=issue)
    returned, scrapped = ok(*january_return)["id"], ok(*movement("scrappings"))["id"]
    counted = ok(*movement("counts", store_id=2))["id"]
    press = {"serial": str(year), "customer": "C"}
    machine = f"/machines/{ok(eva, 'POST', '/machines', press)['id']}"
    ok(eva, "PUT", f"{machine}/needs/{part}", {"quantity": 1})
    return {
        "receipt": movement("receipts", cost=5),
        "issue": movement("issues"),
        "scrapping": movement("scrappings"),
        "December return": movement("returns", issue_id=issue),
        "January return": january_return,
        "count": movement("counts"),
        "canceled count": (sam, "POST", f"/movements/{counted}/cancel"),
        "canceled scrapping": (sam, "POST", f"/movements/{scrapped}/cancel"),
        "canceled January return": (sam, "POST", f"/movements/{returned}/cancel"),
        "need": (eva, "PUT", f"{machine}/needs/{part}", {"quantity": 2}),
        "removed need": (eva, "DELETE", f"{machine}/needs/{part}"),
        "retired machine": (eva, "PUT", machine, {**press, "in_service_until": f"{year}-12-31"}),
        "bands": bands(70),
        "scrap value": (bea, "PUT", f"/parts/{part}/scrap-value", {"scrap_value": 50}),
    }


def close_as_proposed(year):
    figures = ok(ada, "GET", f"/years/{year}")["figures"]
    return ada, "POST", f"/years/{year}/close", approval(figures)


def lines(year):
    return ok(ada, "GET", f"/years/{year}/parts?limit=100")


@contextmanager
def locked(rows):
    with subprocess.Popen(PSQL, stdin=subprocess.PIPE, stdout=subprocess.PIPE, text=True) as session:
        print(f"begin; select count(*) from (select from {rows} for update) held;", file=session.stdin, flush=True)
        assert int(session.stdout.readline()) > 0
        yield


def waiting_for_locks():
    query = "select count(*) from pg_stat_activity where datname = current_database() and wait_event_type = 'Lock'"
    return int(subprocess.check_output([*PSQL, "-c", query]))


def overlap(rows, *requests):
    with ThreadPoolExecutor(2) as pool, locked(rows):
        sent = []
        for copy, request in enumerate(requests):
            sent.append(pool.submit(call, *request, copy=copy))
            while waiting_for_locks() < len(sent):
                early = [reply.result() for reply in sent if reply.done()]
                assert not early, ("a request didn't wait", requests, early)
    return [reply.result() for reply in sent]


def check_close_first(year, kind):
    entry = prepare(year)[kind]
    proposed = lines(year)

    # The close has valued every part by the time that it saves who closed the year.
    closed, entered = overlap("account where name = 'ada'", close_as_proposed(year), entry)
    assert (closed[0], entered[0]) == (200, STATUSES[kind][1]), (kind, closed, entered)
    assert entered[0] != 409 or entered[1]["code"] == "year_closed", (kind, entered)
    assert lines(year) == proposed, kind


def check_entry_first(year, kind):
    entry = prepare(year)[kind]
    rows = "account, machine, need, policy where name <> 'ada'"
    entered, closed = overlap(rows, entry, close_as_proposed(year))
    assert (entered[0], closed[1].get("code")) == (STATUSES[kind][0], "proposal_changed"), (kind, entered, closed)
    ok(*close_as_proposed(year))


def check_two_closes(year):
    close = close_as_proposed(year)
    first, second = overlap("account where name = 'ada'", close, (bea, *close[1:]))
    assert (first[0], second[1].get("code")) == (200, "year_closed"), (first, second)


with two_copies():
    sam, eva = hire("storekeeper"), hire("engineer")
    ada, bea = hire("accountant", "ada"), hire("accountant", "bea")
    for name in ["Ulm", "Kiel"]:
        ok(sam, "POST", "/stores", {"name": name})
    years = count(1990)
    for kind in STATUSES:
        check_close_first(next(years), kind)
        check_entry_first(next(years), kind)
    check_two_closes(next(years))
