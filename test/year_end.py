#!/usr/bin/env python3
"""Runs two copies of the built server on a large firm's stock, and closes three years.

PARTS sets how many ordinary parts there are, each with 20 movements. One more part has a very
long history.
"""
import os
import subprocess
import time
from concurrent.futures import ThreadPoolExecutor

from service import approval, call, hire, ok, two_copies

PARTS = int(os.environ.get("PARTS", 5000))
BUSY_ROUNDS = 20000
BUSY_PART = PARTS + 1


def timed(token, method, path, body=None):
    start = time.monotonic()
    reply = ok(token, method, path, body)
    print(f"{time.monotonic() - start:6.2f} s  {method} {path}", flush=True)
    return reply


def load_history():
    """Every piece costs 10 euros, and was received in 2020."""
    columns = "movement (part_id, kind, date, store_id, quantity, cost, to_store_id, recorded_by)"
    statements = f"""
        insert into store (name) values ('Ulm'), ('Kiel');
        insert into part (number, name) select n, 'Part ' || n from generate_series(1, {BUSY_PART}) n;

        insert into {columns}
        select part, kind, date::date, 1, quantity, cost, to_store, 1
        from generate_series(1, 4), generate_series(1, {PARTS}) part, (values
          ('receipt', '2020-06-01', 10, 100, null), ('issue', '2023-03-01', 1, null, null),
          ('transfer', '2024-03-01', 1, null, 2), ('issue', '2025-03-01', 2, null, null),
          ('scrap', '2025-04-01', 3, null, null)) step (kind, date, quantity, cost, to_store);

        insert into {columns}
        select {BUSY_PART}, kind, date::date, 1, quantity, cost, null, 1
        from generate_series(1, {BUSY_ROUNDS}) round, (values
          ('receipt', '2020-06-01', 3, 30), ('issue', '2025-03-01', 1, null),
          ('scrap', '2025-03-01', 1, null)) step (kind, date, quantity, cost)
        order by round;
        analyze part, movement"""
    subprocess.run(["psql", "-q", os.environ["DATABASE_URL"], "-c", statements], check=True)


def close(accountant, year):
    figures = timed(accountant, "GET", f"/years/{year}")["figures"]
    assert timed(accountant, "POST", f"/years/{year}/close", approval(figures))["figures"] == figures
    return figures


def check_year_ends(accountant):
    bands = [{"min_age_months": 48, "percent": 50}, {"min_age_months": 60, "percent": 80}]
    ok(accountant, "PUT", "/years/2024/policy", {"max_percent_if_needed": 0, "bands": bands})
    before = 36 * PARTS + 3 * BUSY_ROUNDS
    used, scrapped = 8 * PARTS + BUSY_ROUNDS, 12 * PARTS + BUSY_ROUNDS
    left = before - used - scrapped

    assert close(accountant, 2024)["reduction"] == 5 * before
    timed(accountant, "GET", "/years/2025/parts")
    timed(accountant, "GET", f"/years/2025/parts/{BUSY_PART}")
    timed(accountant, "GET", "/years/2024/parts?limit=100")
    assert timed(accountant, "GET", f"/years/2024/parts/{BUSY_PART}")["on_hand"] == 3 * BUSY_ROUNDS
    assert close(accountant, 2025) == {
        "cost": 10 * left,
        "reduction": 8 * left,
        "value": 2 * left,
        "last_reduction": 5 * before,
        "changes": {"usage": -5 * used, "scrapping": -5 * scrapped, "aging": 3 * left, "recovery": 0},
    }


def check_race(storekeeper):
    """Store 1 has 12 pieces of part 1 left, and 40 requests to both copies ask for one each."""
    issue = {"date": "2026-01-05", "store_id": 1, "quantity": 1}
    timed(storekeeper, "POST", f"/parts/{BUSY_PART}/issues", issue)
    with ThreadPoolExecutor(20) as pool:
        replies = pool.map(lambda n: call(storekeeper, "POST", "/parts/1/issues", issue, n % 2), range(40))
        assert sorted(status for status, _ in replies) == [201] * 12 + [409] * 28
    assert ok(storekeeper, "GET", "/parts/1/stock")["stores"] == [{"store_id": 2, "quantity": 4}]


def seconds_to_propose(accountant, year):
    start = time.monotonic()
    ok(accountant, "GET", f"/years/{year}")
    return time.monotonic() - start


def check_counts(accountant, storekeeper):
    """Both stores are counted, and all but 5 of each part are missing. The busy one is counted often."""
    usual = seconds_to_propose(accountant, 2026)
    statement = f"""
        insert into movement (part_id, kind, date, store_id, quantity, recorded_by)
        select {BUSY_PART}, 'count', date '2026-01-01' + n % 364, 1, n, 1 from generate_series(1, {BUSY_ROUNDS}) n
        union all select part, 'count', '2026-12-31', store, store + 1, 1
        from generate_series(1, {BUSY_PART}) part, generate_series(1, 2) store"""
    subprocess.run(["psql", "-q", os.environ["DATABASE_URL"], "-c", statement], check=True)
    counted = seconds_to_propose(accountant, 2026)
    assert counted < 3 * usual + 2, f"2026 took {counted:.1f} s with counts, and {usual:.1f} s without"

    recount = {"date": "2026-12-31", "store_id": 1, "quantity": 2}
    assert timed(storekeeper, "POST", f"/parts/{BUSY_PART}/counts", recount)["difference"] == 0
    listing, after = f"/parts/{BUSY_PART}/movements?limit=100&after=", ""
    for _ in range(3 * BUSY_ROUNDS // 100 + 1):
        after = ok(storekeeper, "GET", listing + after)["next"]
    assert all("difference" in count for count in timed(storekeeper, "GET", listing + after)["items"])

    before, used, left = 16 * PARTS + BUSY_ROUNDS, 13, 5 * BUSY_PART
    assert close(accountant, 2026) == {
        "cost": 10 * left,
        "reduction": 8 * left,
        "value": 2 * left,
        "last_reduction": 8 * before,
        "changes": {"usage": -8 * used, "scrapping": -8 * (before - used - left), "aging": 0, "recovery": 0},
    }


def check_scrap_values(accountant):
    """Each part's 5 pieces were closed at 2 euros each, and now fetch 3."""
    statement = f"insert into scrap_value select n, 3, 1 from generate_series(1, {PARTS}) n"
    subprocess.run(["psql", "-q", os.environ["DATABASE_URL"], "-c", statement], check=True)
    timed(accountant, "PUT", f"/parts/{BUSY_PART}/scrap-value", {"scrap_value": 3})
    figures, left = timed(accountant, "GET", "/years/2027")["figures"], 5 * BUSY_PART
    assert figures["value"] == 3 * left
    assert figures["changes"] == {"usage": 0, "scrapping": 0, "aging": 0, "recovery": -left}


with two_copies():
    load_history()
    ada, sam = hire("accountant"), hire("storekeeper")
    check_year_ends(ada)
    check_race(sam)
    check_counts(ada, sam)
    check_scrap_values(ada)
