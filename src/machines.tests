import keys
import tasks
import server/scenarios
import ./figures { Changes }
import ./firm { Firm, d, figures_of, hire, is_bad_field, storekeeper, test_keys, with_server }

with scenarios
with Keys, keys.KeyChecks = test_keys()

test "an engineer adds a machine, and later notes its last day" {
  with_server(() => {
    (eva, press) = (hire("eva", "engineer"), `{"serial":"M-1","customer":"Müller"}`)
    expect eva.post("/machines", press).status() == 201
    expect eva.post("/machines", press).text_at("code") == "serial_taken"
    retired = `{"serial":"M-1","customer":"Müller","in_service_until":"2028-06-30"}`
    expect eva.put("/machines/1", retired).status() == 200
    expect eva.put("/machines/2", retired).status() == 404
    expect eva.get("/machines").text_at("items.0.in_service_until") == "2028-06-30"
  })
}

test "a change to another machine's serial is refused whole" {
  with_server(() => {
    eva = hire("eva", "engineer")
    expect eva.post("/machines", `{"serial":"M-1","customer":"C"}`).status() == 201
    expect eva.post("/machines", `{"serial":"M-2","customer":"C"}`).status() == 201
    expect eva.put("/machines/2", `{"serial":"M-1","customer":"D"}`).status() == 409
    listed = eva.get("/machines")
    expect listed.text_at("items.1.serial") == "M-2" and listed.text_at("items.1.customer") == "C"
  })
}

test "correcting a retired machine's customer doesn't bring its needs back" {
  with_server(() => {
    office = Firm.with_idle_parts(["Ulm"])
    retired = `{"serial":"M-1","customer":"Muller","in_service_until":"2020-12-31"}`
    expect office.eva.post("/machines", retired).status() == 201
    expect office.eva.put("/machines/1/needs/{d}", `{"quantity":10}`).status() == 200

    corrected = office.eva.put("/machines/1", `{"serial":"M-1","customer":"Müller"}`)
    expect figures_of(office.line(d)) == (10_000, 9_000, Changes {})
    expect corrected.status() == 200 and corrected.text_at("customer") == "Müller"
    expect corrected.text_at("in_service_until") == "2020-12-31"

    in_service = `{"serial":"M-1","customer":"Müller","in_service_until":null}`
    expect office.eva.put("/machines/1", in_service).status() == 200
    expect figures_of(office.line(d)) == (10_000, 1_000, Changes { recovery: -8_000 })
  })
}

type LastDay = left_out | null | on(EnteredDate)

test "a machine's last day is the one that was last sent for it" (changes: [(Bool, LastDay); 12]) {
  with_server(() => {
    eva = hire("eva", "engineer")
    var last_days = List<Date?>()
    for at, (is_second, sent) in changes {
      // The first two add a machine each.
      index = if at < 2 { at } else if is_second { 1 } else { 0 }
      if at < 2 { last_days.push(none) }

      var body = json.object().put("serial", "M-{at}").put("customer", "C")
      match sent {
        :left_out => {}
        :null => {
          body = body.raw("in_service_until", "null")
          last_days[index] = none
        }
        :on(date) => {
          body = body.put("in_service_until", date)
          last_days[index] = date
        }
      }

      reply = if at < 2 {
        eva.post("/machines", body.finish())
      } else {
        eva.put("/machines/{index + 1}", body.finish())
      }

      listed = json.decode<List<Machine>>(eva.get("/machines").json_at("items"))
      expect listed.map(machine => machine.in_service_until) == last_days
      expect reply.body == json.encode(listed[index]) and listed[index].serial == "M-{at}"
    }
  })
}

test "when one engineer retires a machine while others correct it, the last day stays" {
  with_server(() => {
    (eva, press) = (hire("eva", "engineer"), `{"serial":"M-1","customer":"C"}`)
    retired = `{"serial":"M-1","customer":"C","in_service_until":"2020-12-31"}`
    expect eva.post("/machines", press).status() == 201
    statuses = simulate(only: [], () => tasks.map_index(3, i => {
      eva.put("/machines/1", if i == 1 { retired } else { press }).status()
    }))

    expect statuses == [200, 200, 200]
    expect eva.get("/machines").text_at("items.0.in_service_until") == "2020-12-31"
  })
}

test "a machine's last day can't be before 1900, whether it's added or changed" {
  with_server(() => {
    eva = hire("eva", "engineer")
    expect eva.post("/machines", `{"serial":"M-1","customer":"C"}`).status() == 201
    mistyped = `{"serial":"M-2","customer":"C","in_service_until":"0030-12-31"}`
    for reply in [eva.post("/machines", mistyped), eva.put("/machines/1", mistyped)] {
      expect is_bad_field(reply, "in_service_until")
    }
  })
}

test "a serial can't end with white space" {
  with_server(() => {
    reply = hire("eva", "engineer").post("/machines", `{"serial":"M-2\t","customer":"C"}`)
    expect is_bad_field(reply, "serial")
  })
}

test "a need is noted, replaced and removed" {
  with_server(() => {
    (sam, eva) = (storekeeper(), hire("eva", "engineer"))
    _ = eva.post("/machines", `{"serial":"M-1","customer":"Müller"}`)
    expect sam.put("/machines/1/needs/1", `{"quantity":2}`).status() == 403
    for path in ["1/needs/3", "2/needs/1"] {
      expect eva.put("/machines/{path}", `{"quantity":2}`).status() == 404
    }

    for path in ["1/needs/1", "1/needs/2"] {
      expect eva.put("/machines/{path}", `{"quantity":2}`).status() == 200
    }

    expect eva.put("/machines/1/needs/2", `{"quantity":5}`).status() == 200
    expect sam.get("/needs?part_id=2").json_at("items")
      == `[{"part_id":2,"machine_id":1,"quantity":5,"noted_by":3}]`

    expect eva.delete("/machines/1/needs/2").status() == 204
    expect eva.delete("/machines/1/needs/2").status() == 404
    expect sam.get("/needs?machine_id=1").int_at("items.size") == 1
  })
}

test "removing one machine's need leaves another's, which still protects the part" {
  with_server(() => {
    (_, ada) = firm.one_part_in_ulm()
    eva = hire("eva", "engineer")
    for (id, quantity) in [(1, 2), (2, 3)] {
      expect eva.post("/machines", "\{\"serial\":\"M-{id}\",\"customer\":\"C\"}").int_at("id") == id
      expect eva.put("/machines/{id}/needs/1", "\{\"quantity\":{quantity}}").status() == 200
    }

    expect eva.delete("/machines/1/needs/1").status() == 204
    expect eva.get("/needs").json_at("items")
      == `[{"part_id":1,"machine_id":2,"quantity":3,"noted_by":4}]`
    line = ada.get("/years/2026/parts/1")
    expect line.int_at("appraisal.needed_by_machines") == 3
    expect line.json_at("figures.reduction") == "380.00"
    expect eva.delete("/machines/1/needs/1").status() == 404
  })
}
