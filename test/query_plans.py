#!/usr/bin/env python3
"""Checks that a proposal stays quick when Postgres's statistics are missing or old."""
import os
import subprocess
import time

from service import approval, hire, ok, two_copies

PARTS = 10000
TABLES = ["part", "movement", "machine", "need", "scrap_value", "closed_line"]
MAX_READS_PER_ROW = 10


def sql(statements):
    psql = ["psql", "-qAtX", "-v", "ON_ERROR_STOP=1", os.environ["DATABASE_URL"]]
    return subprocess.check_output([*psql, "-c", statements], text=True)


def add_parts():
    """Each has two receipts, an issue that's partly returned, a machine that needs it, and a scrap value."""
    ids = f"generate_series(1, {PARTS}) n"
    sql(f"""
        insert into part select n, n, 'Pump' from {ids};
        insert into machine select n, n, 'Customer' from {ids};
        insert into need select n, n, 1, 1 from {ids};
        insert into scrap_value select n, 7, 1 from {ids};
        insert into movement (part_id, kind, date, store_id, quantity, cost, recorded_by)
        select n, kind, '2010-06-01', 1, 10, cost, 1
        from (values ('receipt', 100), ('receipt', 120), ('issue', null)) step (kind, cost), {ids};
        insert into movement (part_id, kind, date, store_id, quantity, issue_id, recorded_by)
        select part_id, 'issue_return', date, 1, 1, id, 1 from movement where kind = 'issue'
        """)


def analyze():
    sql(f"analyze {', '.join(TABLES)}")


def rows_read():
    # A connection has reported all of its reads by the time that it ends.
    others = """select count(*) from pg_stat_activity
        where datname = current_database() and usename = current_user and pid <> pg_backend_pid()"""
    while int(sql(others)):
        time.sleep(0.05)
    count = "select seq_tup_read + idx_tup_fetch from pg_stat_user_tables where relid = '{}'::regclass"
    return {table: int(sql(count.format(table))) for table in TABLES}


def time_proposal(year):
    # New connections have no plans from earlier requests.
    with two_copies():
        start = time.monotonic()
        ok(ada, "GET", f"/years/{year}")
        return time.monotonic() - start


def check_reads(year):
    before = rows_read()
    time_proposal(year)
    after = rows_read()
    for table in TABLES:
        read, size = after[table] - before[table], int(sql(f"select count(*) from {table}"))
        assert read <= MAX_READS_PER_ROW * size, f"{year} read {read} rows of {table}, which has {size}"


def check_nothing_is_compiled(year):
    """Postgres compiles a statement that it expects to be slow, which takes about 75 ms each time.

    It expects that of a million movements that it hasn't analyzed. These settings stand in for those.
    """
    usual = time_proposal(year)
    role = f'current_user in database "{sql("select current_database()").strip()}"'
    for setting in ["jit_above_cost", "jit_inline_above_cost", "jit_optimize_above_cost"]:
        sql(f"alter role {role} set {setting} = 100")
    eager = time_proposal(year)
    assert eager < 10 * usual + 3, f"{year} took {eager:.1f} s, and usually takes {usual:.1f} s"


def close(year):
    with two_copies():
        figures = ok(ada, "GET", f"/years/{year}")["figures"]
        ok(ada, "POST", f"/years/{year}/close", approval(figures))


with two_copies():
    ada = hire("accountant")
    ok(ada, "PUT", "/years/2010/policy", {"max_percent_if_needed": 0, "bands": [{"percent": 50}]})
sql("insert into store (name) values ('Ulm')")
for table in TABLES:
    sql(f"alter table {table} set (autovacuum_enabled = false)")
add_parts()
check_reads(2020)  # There are no statistics yet.
close(2020)
check_reads(2021)
analyze()
check_reads(2021)
close(2021)
check_reads(2022)  # The statistics don't know of last year's lines.
check_nothing_is_compiled(2022)
