import keys
import server/scenarios { Reply }
import ./scenes { admin, enroll, site_json, system_json, test_keys, with_server }

with scenarios
with Keys, keys.KeyChecks = test_keys()

// Delta and Charlie are on the very edges of their bands.
fn set_up_club() {
  for body in [
    system_json(
      [
        site_json(420_100_000, "King"),
        site_json(420_200_000, "King"),
        site_json(420_300_000, "Pierce"),
      ],
      "Bravo",
    ),
    system_json(
      [site_json(420_100_000, "Pierce"), site_json(420_200_000, "Doña Ana", false)],
      "Delta",
      148_000_000,
    ),
    system_json([site_json(420_100_000, "King")], "Charlie", 420_000_000, 5_000_000),
    system_json([site_json(420_100_000, "Kingman")], "Alfa", 224_100_000, -1_600_000),
  ] {
    expect admin().post("/systems", body).status() == 201
  }
}

fn names(reply: Reply) -> Text {
  List.filled_by(reply.int_at("items.size"), at => reply.text_at("items.{at}.name")).join(" ")
}

test "a member searches by band, by county or by both" {
  with_server(() => {
    set_up_club()
    mel = enroll("mel", "member")
    for (query, expected) in [
      ("", "Alfa Bravo Charlie Delta"),
      ("band=&county=", "Alfa Bravo Charlie Delta"),
      ("band=2m", "Bravo Delta"),
      ("band=70cm", "Charlie"),
      ("band=1.25m", "Alfa"),
      ("band=6m", ""),
      ("county=King", "Bravo Charlie"),
      ("county=%20PIERCE", "Bravo Delta"),
      ("county=DO%C3%91A+ANA", "Delta"),
      ("county=K%25", ""),
      ("county=x'%20or%20''='", ""),
      ("band=2m&county=king", "Bravo"),
      ("band=70cm&county=Pierce", ""),
    ] {
      expect names(mel.get("/systems?{query}")) == expected
    }

    expect mel.get("/systems?band=70cm").json_at("items.0")
      == `{"id":3,"name":"Charlie","band":"70cm","output_hz":420000000,"offset_hz":5000000,"input_hz":425000000,"tone_hz":100.0}`
    expect mel.get("/systems?band=11m").status() == 400
    expect mel.get("/systems?county=a%00b").status() == 400
  })
}

test "a search follows a change of band or county" {
  with_server(() => {
    set_up_club()
    _ = admin().patch("/systems/1", `{"output_hz":52810000,"offset_hz":-1700000}`)
    _ = admin().patch("/systems/1/sites/3", `{"county":"Skagit"}`)
    expect names(admin().get("/systems?band=6m&county=skagit")) == "Bravo"
    expect names(admin().get("/systems?band=2m")) == "Delta"
    expect names(admin().get("/systems?county=pierce")) == "Delta"
  })
}

test "results come a page at a time" {
  with_server(() => {
    set_up_club()
    first = admin().get("/systems?limit=3")
    expect names(first) == "Alfa Bravo Charlie"
    expect names(admin().get("/systems?limit=3&after={first.text_at("next")}")) == "Delta"
  })
}
