import server/scenarios { anonymous }
import ./firm { admin, hire, test_keys, with_server }

with scenarios
with Keys, KeyChecks = test_keys()

test "only the admin hands out tokens, and a new token ends the last one" {
  with_server(() => {
    sam = hire("sam", "storekeeper")
    expect anonymous().post("/parts", `{"number":"A","name":"Axle"}`).status() == 401
    expect sam.post("/parts", `{"number":"A","name":"Axle"}`).status() == 201
    expect sam.post("/accounts/2/token", "").status() == 403
    expect admin().post("/accounts/2/token", "").status() == 201
    expect sam.post("/parts", `{"number":"B","name":"Bolt"}`).status() == 401
  })
}
