import tasks
import server/scenarios { Reply, TestClient, anonymous, served_routes, wait }
import server/test_db
import ./firm { admin, hire, is_conflict, test_keys, with_server }

with scenarios
with Keys, KeyChecks = test_keys()

test "only the admin hands out tokens, and a new token ends the last one" {
  with_server(() => {
    sam = hire("sam", "storekeeper")
    expect anonymous().post("/parts", `{"number":"A","name":"Axle"}`).status() == 401
    expect sam.post("/parts", `{"number":"A","name":"Axle"}`).status() == 201
    expect sam.post("/accounts/2/token", "").status() == 403
    expect admin().post("/accounts/2/token", "").status() == 201
    expect sam.post("/parts", `{"number":"B","name":"Bolt"}`).status() == 401
  })
}

test "someone who has left can no longer sign in, and is still listed" {
  with_server(() => {
    sam = hire("sam", "storekeeper")
    expect admin().delete("/accounts/2/token").status() == 204
    expect sam.get("/parts").status() == 401
    expect admin().get("/accounts").json_at("items.1")
      == `{"id":2,"name":"sam","role":"storekeeper"}`
  })
}

test "ADMIN_TOKEN can't be revoked by a request, and the reply says so" {
  with_server(() => {
    reply = hire("bob", "admin").delete("/accounts/1/token")
    expect is_conflict(reply, "token_is_a_setting")
  })
}

test "any account's token stops working just when the admin is told that it has ended" {
  ending = each("DELETE", "POST")
  with_server(() => {
    people = [admin()] + Role.all.map(role => hire(role.name, role.name))
    for at, person in people {
      has_ended = admin().call(ending, "/accounts/{at + 1}/token", "").status() < 300
      expect person.get("/parts").status() == if has_ended { 401 } else { 200 }
    }
  })
}

// Calls `meanwhile` once the request has signed in, and before all of its body has arrived.
fn call_slowly(person: TestClient, method: Str, path: Str, meanwhile: fn()) -> Reply {
  (reply, _) = tasks.all(
    () => person.with_slow_body(1s).call(method, path, `{        }`),
    () => {
      wait(700ms)
      meanwhile()
    },
  )

  reply
}

test "an admin whose token is revoked can't get another with a request that had begun" {
  with_server(() => {
    bob = hire("bob", "admin")
    reply = call_slowly(bob, "POST", "/accounts/2/token", () => {
      expect admin().delete("/accounts/2/token").status() == 204
    })

    expect reply.status() == 401
  })
}

// Each route, and the one role that may use it.
const jobs: List<(Text, Text, Text)> = [
  ("GET", "/accounts", "admin"),
  ("POST", "/accounts", "admin"),
  ("POST", "/accounts/99/token", "admin"),
  ("DELETE", "/accounts/99/token", "admin"),
  ("POST", "/parts", "storekeeper"),
  ("PUT", "/parts/1", "storekeeper"),
  ("POST", "/stores", "storekeeper"),
  ("POST", "/parts/1/receipts", "storekeeper"),
  ("POST", "/parts/1/issues", "storekeeper"),
  ("POST", "/parts/1/returns", "storekeeper"),
  ("POST", "/parts/1/transfers", "storekeeper"),
  ("POST", "/parts/1/scrappings", "storekeeper"),
  ("POST", "/parts/1/counts", "storekeeper"),
  ("POST", "/movements/1/cancel", "storekeeper"),
  ("POST", "/machines", "engineer"),
  ("PUT", "/machines/1", "engineer"),
  ("PUT", "/machines/1/needs/1", "engineer"),
  ("DELETE", "/machines/1/needs/1", "engineer"),
  ("GET", "/years/2026/policy", "accountant"),
  ("PUT", "/years/2026/policy", "accountant"),
  ("PUT", "/parts/1/scrap-value", "accountant"),
  ("GET", "/years/2026", "accountant"),
  ("GET", "/years/2026/parts", "accountant"),
  ("GET", "/years/2026/parts/1", "accountant"),
  ("POST", "/years/2026/close", "accountant"),
]

const open_to_all_roles: List<Text> = [
  "/parts", "/stores", "/machines", "/needs", "/parts/1/stock", "/parts/1/movements",
]

fn is_path_of(pattern: Str, path: Str) -> Bool {
  (wanted, found) = (pattern.split('/').list(), path.split('/').list())
  wanted.size == found.size
    and List
      .filled_by(wanted.size, at => at)
      .all(at => wanted[at].starts_with(":") or wanted[at] == found[at])
}

test "those lists have every route, so a new one can't miss the tests below" {
  with_server(() => {
    for (method, pattern) in served_routes() {
      expect jobs.any(job => job.0 == method and is_path_of(pattern, job.1))
        or (method == "GET"
          and (pattern == "/healthz" or open_to_all_roles.any(path => is_path_of(pattern, path))))
    }
  })
}

test "each role does its own job, and no other" {
  with_server(() => {
    for role in Role.all {
      person = hire(role.name, role.name)
      for (method, path, allowed) in jobs {
        status = person.call(method, path, "").status()
        expect (status == 403) == (role.name != allowed) and status != 401 and status < 500
      }
    }

    for (method, path, _) in jobs { expect anonymous().call(method, path, "").status() == 401 }
    for path in open_to_all_roles { expect anonymous().get(path).status() == 401 }
  })
}

test "no write gets through on a token that ended while it was being sent" {
  ending = each("DELETE", "POST")
  with_server(() => {
    for at, (method, path, role) in jobs.filter(job => job.0 != "GET") {
      reply = call_slowly(hire(role, role), method, path, () => {
        expect admin().call(ending, "/accounts/{at + 2}/token", "").status() < 300
      })

      expect reply.status() == 401
    }
  })
}

test "nothing more is saved once a token has ended, even by a write that was waiting its turn" {
  ending = each("DELETE", "POST")
  with_server(() => {
    sam = firm.storekeeper()
    (_, _, saved_by_then) = tasks.all(
      () => {
        with db.Pool = db.new_pool(), db.Db = test_db.of_scene() {
          db.transaction_no_retry(tx => {
            _ = access.lock_books(edit tx)
            wait(2s)
          })
        }
      },
      () => {
        wait(500ms)
        firm.record(sam, "1/receipts", "2026-01-10", 1, `,"cost":1`)
      },
      () => {
        wait(1s)
        expect admin().call(ending, "/accounts/2/token", "").status() < 300
        admin().get("/parts/1/movements").body
      },
    )

    expect admin().get("/parts/1/movements").body == saved_by_then
  })
}
