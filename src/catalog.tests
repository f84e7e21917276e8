import keys
import server/scenarios { Reply, TestClient }
import ./figures { Changes }
import ./firm { Firm, d, figures_of, hire, is_bad_field, test_keys, with_server }

with scenarios
with Keys, keys.KeyChecks = test_keys()

test "a storekeeper adds a part, and its number is its own" {
  with_server(() => {
    (sam, pump) = (hire("sam", "storekeeper"), `{"number":"P-1","name":"Pumpengehäuse"}`)
    expect hire("eva", "engineer").post("/parts", pump).status() == 403
    expect sam.post("/parts", pump).text_at("name") == "Pumpengehäuse"
    expect sam.post("/parts", pump).text_at("code") == "number_taken"
  })
}

test "a part is found by its number, and can be renamed" {
  with_server(() => {
    sam = hire("sam", "storekeeper")
    _ = sam.post("/parts", `{"number":"P-1","name":"Pump"}`)
    _ = sam.post("/parts", `{"number":"W/2","name":"Wele"}`)
    expect sam.put("/parts/2", `{"number":"W/2","name":"Welle"}`).status() == 200
    expect sam.put("/parts/2", `{"number":"P-1","name":"Welle"}`).status() == 409
    expect sam.put("/parts/3", `{"number":"X","name":"X"}`).status() == 404
    expect sam.get("/parts?number=W%2F2").json_at("items")
      == `[{"id":2,"number":"W/2","name":"Welle"}]`
  })
}

test "a closed year shows a part under its present number and name" {
  with_server(() => {
    office = Firm.with_idle_parts(["Ulm"])
    expect office.sam.put("/parts/{d}", `{"number":"D-2","name":"Welle"}`).status() == 200
    line = office.line(d, 2024)
    expect line.text_at("part.number") == "D-2" and line.text_at("part.name") == "Welle"
    expect figures_of(line) == (10_000, 9_000, Changes { aging: 9_000 })
  })
}

test "stores have different names" {
  with_server(() => {
    sam = hire("sam", "storekeeper")
    expect sam.post("/stores", `{"name":"Ulm"}`).status() == 201
    expect sam.post("/stores", `{"name":"Ulm"}`).text_at("code") == "name_taken"
    expect sam.get("/stores").int_at("items.size") == 1
  })
}

test "white space at an end doesn't make a second part or store" {
  with_server(() => {
    (sam, _) = firm.one_part_in_ulm()
    for number in ["P-100 ", " P-100", " ", "P-100\u{a0}"] {
      body = json.object().put("number", number).put("name", "Pump").finish()
      for reply in [sam.post("/parts", body), sam.put("/parts/1", body)] {
        expect is_bad_field(reply, "number")
      }
    }

    expect sam.post("/parts", `{"number":"P 100","name":"Pump"}`).status() == 201
    reply = sam.post("/stores", `{"name":"Ulm "}`)
    expect is_bad_field(reply, "name")
  })
}

// A route that saves an identifier in `field`. Its `other` field, if it has one, identifies
// nothing.
data Route { person: TestClient, method: Text, path: Text, field: Text, other: Text? }

// Adds a part and a machine for those routes to change.
fn identifier_routes() -> List<Route> {
  (sam, eva) = (firm.storekeeper(), hire("eva", "engineer"))
  expect eva.post("/machines", `{"serial":"M-1","customer":"C"}`).status() == 201
  [
    Route { person: sam, method: "POST", path: "/parts", field: "number", other: "name" },
    Route { person: sam, method: "PUT", path: "/parts/1", field: "number", other: "name" },
    Route { person: sam, method: "POST", path: "/stores", field: "name", other: none },
    Route { person: eva, method: "POST", path: "/machines", field: "serial", other: "customer" },
    Route { person: eva, method: "PUT", path: "/machines/1", field: "serial", other: "customer" },
  ]
}

fn Route.send(self, identifier: Str, free_text: Str) -> Reply {
  var body = json.object().put(@field, identifier)
  if @other is some(name) { body = body.put(name, free_text) }
  @person.call(@method, @path, body.finish())
}

// All that Unicode lists as White_Space.
const white_space: Text =
  "\t\n\u{b}\u{c}\r \u{85}\u{a0}\u{1680}\u{2000}\u{2001}\u{2002}\u{2003}\u{2004}"
    + "\u{2005}\u{2006}\u{2007}\u{2008}\u{2009}\u{200a}\u{2028}\u{2029}\u{202f}\u{205f}\u{3000}"

test "on every route, what identifies something may have white space inside, but not at an end" {
  with_server(() => {
    free_text = " Pump "  // The other field may have white space anywhere.
    for route in identifier_routes() {
      for space in white_space.chars {
        for text in ["{space}A", "A{space}", "{space}"] {
          expect is_bad_field(route.send(text, free_text), route.field)
        }

        // The last byte of "à" is that of a no-break space.
        inside = "{route.method}{space}à"
        reply = route.send(inside, free_text)
        if space is '\u{2000}' | '\u{2001}' {  // In NFC, these are U+2002 and U+2003.
          expect is_bad_field(reply, route.field)
        } else {
          expect reply.status() < 300 and reply.text_at(route.field) == inside
        }
      }
    }
  })
}

test "a spelling that only looks the same doesn't make a second part, store or machine" {
  with_server(() => {
    Firm { sam, eva, .. } = Firm.with_idle_parts(["Ulm", "Köln"])
    expect sam.post("/parts", `{"number":"P-100","name":"Pump"}`).status() == 201
    expect sam.post("/parts", `{"number":"\u00d6-1","name":"Pump"}`).status() == 201
    for number in ["P-100\u{200b}", "\u{feff}P-100", "P-1\u{ad}00", "O\u{308}-1"] {
      body = json.object().put("number", number).put("name", "Pump").finish()
      expect is_bad_field(sam.post("/parts", body), "number")
      expect is_bad_field(sam.put("/parts/1", body), "number")
    }

    expect is_bad_field(sam.post("/stores", `{"name":"Ko\u0308ln"}`), "name")
    expect eva.post("/machines", `{"serial":"M-1","customer":"C"}`).status() == 201
    machine = `{"serial":"M-1\u200b","customer":"C"}`
    expect is_bad_field(eva.post("/machines", machine), "serial")
    expect is_bad_field(eva.put("/machines/1", machine), "serial")
    expect sam.post("/parts", `{"number":"F","name":"O\u0308lpumpe, Ko\u0308ln"}`).status() == 201
  })
}

// All that Unicode lists as Default_Ignorable_Code_Point, as each range's first and last.
const ignorable: List<(u32, u32)> = [
  (0xad, 0xad),
  (0x34f, 0x34f),
  (0x61c, 0x61c),
  (0x115f, 0x1160),
  (0x17b4, 0x17b5),
  (0x180b, 0x180f),
  (0x200b, 0x200f),
  (0x202a, 0x202e),
  (0x2060, 0x206f),
  (0x3164, 0x3164),
  (0xfe00, 0xfe0f),
  (0xfeff, 0xfeff),
  (0xffa0, 0xffa0),
  (0xfff0, 0xfff8),
  (0x1bca0, 0x1bca3),
  (0x1d173, 0x1d17a),
  (0xe0000, 0xe0fff),
]

test "an identifier has no invisible character anywhere" {
  for (first, last) in ignorable {
    for code in first..=last {
      hidden = Char.of(code) else panic("each of those is a character")
      for text in ["{hidden}AB", "A{hidden}B", "AB{hidden}", "{hidden}"] {
        expect Identifier.of(text) is none
      }
    }
  }
}

// Each row has several spellings of one text, and begins with the one that's allowed.
const spellings: List<List<Text>> = [
  ["AB", "\u{feff}AB", "A\u{ad}B", "AB\u{e0001}"],
  ["\u{c5}", "A\u{30a}", "\u{212b}"],
  ["\u{3a9}", "\u{2126}"],
  ["\u{1ec7}", "\u{ea}\u{323}", "\u{1eb9}\u{302}", "e\u{323}\u{302}"],
  ["q\u{323}\u{307}", "q\u{307}\u{323}"],
  ["\u{d55c}", "\u{1112}\u{1161}\u{11ab}"],
  ["½ m²", "½ m²\u{fe0f}"],
]

test "on every route, what identifies something has just one spelling" {
  with_server(() => {
    free_text = "o\u{308}\u{200b}"  // The other field may be spelled in any way.
    for route in identifier_routes() {
      for alike in spellings {
        for at, spelling in alike {
          text = "{route.method} {spelling}"
          reply = route.send(text, free_text)
          if at == 0 {
            expect reply.status() < 300 and reply.text_at(route.field) == text
          } else {
            expect is_bad_field(reply, route.field)
          }
        }
      }
    }
  })
}

const untrimmed_names: Sql = """
  insert into store (name) values ('Ulm ');
  insert into part (number, name) values ('P-100 ', 'Pump');
  insert into machine (serial, customer) values (' M-1', 'C')
  """

test "what's already saved with white space at an end can still be found, used and corrected" {
  firm.with_saved([untrimmed_names], () => {
    (sam, eva) = (hire("sam", "storekeeper"), hire("eva", "engineer"))
    expect sam.get("/stores").text_at("items.0.name") == "Ulm "
    expect sam.get("/parts?number=P-100%20").int_at("items.0.id") == 1
    expect eva.get("/machines").text_at("items.0.serial") == " M-1"

    expect firm.record(sam, "1/receipts", "2021-06-01", 10, `,"cost":1000`).status() == 201
    expect eva.put("/machines/1/needs/1", `{"quantity":2}`).status() == 200
    expect firm.accountant().get("/years/2026/parts/1").text_at("part.number") == "P-100 "

    expect sam.put("/parts/1", `{"number":"P-100 ","name":"Pumpe"}`).status() == 400
    expect sam.put("/parts/1", `{"number":"P-100","name":"Pumpe"}`).status() == 200
    expect eva.put("/machines/1", `{"serial":"M-1","customer":"C"}`).status() == 200
  })
}

const second_spellings: Sql = """
  insert into store (name) values ('Ko\u{308}ln');
  insert into part (number, name) values ('P-100\u{200b}', 'Pump');
  insert into machine (serial, customer) values ('\u{feff}M-1', 'C')
  """

test "what's already saved in another spelling can still be found and used, and a change corrects it" {
  firm.with_saved([second_spellings], () => {
    (sam, eva) = (hire("sam", "storekeeper"), hire("eva", "engineer"))
    expect sam.get("/stores").text_at("items.0.name") == "Ko\u{308}ln"
    expect sam.get("/parts?number=P-100%E2%80%8B").int_at("items.0.id") == 1
    expect eva.get("/machines").text_at("items.0.serial") == "\u{feff}M-1"
    expect firm.record(sam, "1/receipts", "2021-06-01", 10, `,"cost":1000`).status() == 201
    expect eva.put("/machines/1/needs/1", `{"quantity":2}`).status() == 200

    expect sam.put("/parts/1", `{"number":"P-100\u200b","name":"Pumpe"}`).status() == 400
    expect sam.put("/parts/1", `{"number":"P-100","name":"Pumpe"}`).status() == 200
    expect eva.put("/machines/1", `{"serial":"\ufeffM-1","customer":"D"}`).status() == 400
    expect eva.put("/machines/1", `{"serial":"M-1","customer":"D"}`).status() == 200
  })
}
