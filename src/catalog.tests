import keys
import server/scenarios
import ./firm { hire, test_keys, with_server }

with scenarios
with Keys, keys.KeyChecks = test_keys()

test "a storekeeper adds a part, and its number is its own" {
  with_server(() => {
    (sam, pump) = (hire("sam", "storekeeper"), `{"number":"P-1","name":"Pumpengehäuse"}`)
    expect hire("eva", "engineer").post("/parts", pump).status() == 403
    expect sam.post("/parts", pump).text_at("name") == "Pumpengehäuse"
    expect sam.post("/parts", pump).text_at("code") == "number_taken"
  })
}
