import keys
import server/scenarios
import ./firm { hire, test_keys, with_server }

with scenarios
with Keys, keys.KeyChecks = test_keys()

test "a storekeeper adds a part, and its number is its own" {
  with_server(() => {
    (sam, pump) = (hire("sam", "storekeeper"), `{"number":"P-1","name":"Pumpengehäuse"}`)
    expect hire("eva", "engineer").post("/parts", pump).status() == 403
    expect sam.post("/parts", pump).text_at("name") == "Pumpengehäuse"
    expect sam.post("/parts", pump).text_at("code") == "number_taken"
  })
}

test "a part is found by its number, and can be renamed" {
  with_server(() => {
    sam = hire("sam", "storekeeper")
    _ = sam.post("/parts", `{"number":"P-1","name":"Pump"}`)
    _ = sam.post("/parts", `{"number":"W/2","name":"Wele"}`)
    expect sam.put("/parts/2", `{"number":"W/2","name":"Welle"}`).status() == 200
    expect sam.put("/parts/2", `{"number":"P-1","name":"Welle"}`).status() == 409
    expect sam.put("/parts/3", `{"number":"X","name":"X"}`).status() == 404
    expect sam.get("/parts?number=W%2F2").json_at("items")
      == `[{"id":2,"number":"W/2","name":"Welle"}]`
  })
}

test "stores have different names" {
  with_server(() => {
    sam = hire("sam", "storekeeper")
    expect sam.post("/stores", `{"name":"Ulm"}`).status() == 201
    expect sam.post("/stores", `{"name":"Ulm"}`).text_at("code") == "name_taken"
    expect sam.get("/stores").int_at("items.size") == 1
  })
}

test "white space at an end doesn't make a second part or store" {
  with_server(() => {
    (sam, _) = firm.one_part_in_ulm()
    for number in ["P-100 ", " P-100", " ", "P-100\u{a0}"] {
      body = json.object().put("number", number).put("name", "Pump").finish()
      for reply in [sam.post("/parts", body), sam.put("/parts/1", body)] {
        expect reply.status() == 400 and reply.text_at("field") == "number"
      }
    }

    expect sam.post("/parts", `{"number":"P 100","name":"Pump"}`).status() == 201
    reply = sam.post("/stores", `{"name":"Ulm "}`)
    expect reply.status() == 400 and reply.text_at("field") == "name"
  })
}
