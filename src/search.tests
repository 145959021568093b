import keys
import sql
import unicode
import server/db
import server/scenarios { Reply, becomes_true, start }
import server/test_db
import ./main
import ./old_data { Release, insert_system }
import ./scenes {
  admin, enroll, listed, site_json, system_json, test_keys, test_settings, with_saved, with_server,
}

with scenarios
with Keys, keys.KeyChecks = test_keys()

// Delta and Charlie are on the very edges of their bands.
fn set_up_club() {
  for body in [
    system_json(
      [
        site_json(420_100_000, "King"),
        site_json(420_200_000, "King"),
        site_json(420_300_000, "Pierce"),
      ],
      "Bravo",
    ),
    system_json(
      [site_json(420_100_000, "Pierce"), site_json(420_200_000, "Doña Ana", false)],
      "Delta",
      148_000_000,
    ),
    system_json([site_json(420_100_000, "King")], "Charlie", 420_000_000, 5_000_000),
    system_json([site_json(420_100_000, "Kingman")], "Alfa", 224_100_000, -1_600_000),
  ] {
    expect admin().post("/systems", body).status() == 201
  }
}

fn names(reply: Reply) -> Text {
  List.filled_by(reply.int_at("items.size"), at => reply.text_at("items.{at}.name")).join(" ")
}

test "a member searches by band, by county or by both" {
  with_server(() => {
    set_up_club()
    mel = enroll("mel", "member")
    for (query, expected) in [
      ("", "Alfa Bravo Charlie Delta"),
      ("band=&county=", "Alfa Bravo Charlie Delta"),
      ("band=2m", "Bravo Delta"),
      ("band=70cm", "Charlie"),
      ("band=1.25m", "Alfa"),
      ("band=6m", ""),
      ("county=King", "Bravo Charlie"),
      ("county=%20PIERCE", "Bravo Delta"),
      ("county=DO%C3%91A+ANA", "Delta"),
      ("county=K%25", ""),
      ("county=x'%20or%20''='", ""),
      ("band=2m&county=king", "Bravo"),
      ("band=70cm&county=Pierce", ""),
    ] {
      expect names(mel.get("/systems?{query}")) == expected
    }

    expect mel.get("/systems?band=70cm").json_at("items.0")
      == `{"id":3,"name":"Charlie","band":"70cm","output_hz":420000000,"offset_hz":5000000,"input_hz":425000000,"tone_hz":100.0}`
    expect mel.get("/systems?band=11m").status() == 400
    expect mel.get("/systems?county=a%00b").status() == 400
  })
}

test "a search follows a change of band or county" {
  with_server(() => {
    set_up_club()
    _ = admin().patch("/systems/1", `{"output_hz":52810000,"offset_hz":-1700000}`)
    _ = admin().patch("/systems/1/sites/3", `{"county":"Skagit"}`)
    expect names(admin().get("/systems?band=6m&county=skagit")) == "Bravo"
    expect names(admin().get("/systems?band=2m")) == "Delta"
    expect names(admin().get("/systems?county=pierce")) == "Delta"
  })
}

test "results come a page at a time" {
  with_server(() => {
    set_up_club()
    first = admin().get("/systems?limit=3")
    expect names(first) == "Alfa Bravo Charlie"
    expect names(admin().get("/systems?limit=3&after={first.text_at("next")}")) == "Delta"
  })
}

fn ids(reply: Reply) -> List<Int> {
  List.filled_by(reply.int_at("items.size"), at => reply.int_at("items.{at}.id"))
}

test "systems that share a name are paged by id, even if a page's last one is removed" {
  with_server(() => {
    for name in ["W7ABC", "W7ABC", "W7ABC", "K7XYZ"] {
      expect admin().post("/systems", system_json([site_json(420_100_000)], name)).status() == 201
    }

    first = admin().get("/systems?limit=2")
    expect names(first) == "K7XYZ W7ABC" and ids(first) == [4, 1]
    expect admin().delete("/systems/1").status() == 204
    second = admin().get("/systems?limit=2&after={first.text_at("next")}")
    expect ids(second) == [2, 3] and not second.body.contains(`"next"`)
    for limit in [0, 101] { expect admin().get("/systems?limit={limit}").status() == 400 }
  })
}

// ## Counties that look the same

// Systems 1 to 5 are named by their ids, and each has one site.
const five_counties: List<Text> = [
  "St. Mary's",
  "Prince George\u{2019}s",
  "San  Juan",
  "San\u{a0}Juan",
  "King \u{200b}",
]

fn found_in(county: Str) -> Text {
  names(admin().get("/systems?county={county.percent_encode()}"))
}

fn expect_the_five_to_be_found() {
  for (county, expected) in [
    ("st. mary\u{2019}s", "1"),
    ("Prince George's", "2"),
    ("San Juan", "3 4"),
    ("King", "5"),
    ("St. Marys", ""),
    ("SanJuan", ""),
    ("King County", ""),
  ] {
    expect found_in(county) == expected
  }

  for at, county in five_counties {
    expect admin().get("/systems/{at + 1}").text_at("sites.0.county") == county
  }

  expect listed("county") == five_counties
}

fn add_a_system_in_each(counties: [Text]) {
  for at, county in counties {
    body = system_json([site_json(420_100_000, county)], "{at + 1}")
    expect admin().post("/systems", body).status() == 201
  }
}

test "a search finds a county that looks the same, which is still shown as it was typed" {
  with_server(() => {
    add_a_system_in_each(five_counties)
    expect_the_five_to_be_found()
  })
}

// Saves a system as an earlier release did, whose key for a county was its `unicode.name_key`.
fn insert_with_old_key(name: Str, county: Str) -> Sql {
  insert_system([420_100_000], name, county: county, county_key: unicode.name_key(county))
}

test "an upgrade lets a search find the sites that were saved already, and keeps their marks" {
  var saved = List<Sql>()
  for at, county in five_counties { saved.push(insert_with_old_key("{at + 1}", county)) }
  saved.push("insert into plan values (1, 442200000, 5000000, 67.0)")
  saved.push("update site set ready = true where id = 1")
  with_saved(Release.before_folded_keys.migrations(), saved, () => {
    expect_the_five_to_be_found()
    expect admin().get("/systems/1").json_at("plan.sites.0.ready") == "true"
    for id in 1..=5 {
      expect admin().patch("/systems/{id}/sites/{id}", `{"antenna":"Collinear"}`).status() == 200
    }

    expect_the_five_to_be_found()
  })
}

// A way to type a county, and what it counts as in plain lower case.
data Spelling { typed: Text, plain: Text }

fn Spelling.reading(self) -> Text { unicode.nfd(@plain.words().list().join(" ")) }

// Each is saved once before the upgrade and once after it, and is searched for both ways.
fn expect_to_find_just_the_like(spellings: [Spelling]) {
  old_steps = Release.before_folded_keys.migrations()
  test_db.run(main.main, old_steps, autostart: false, settings: test_settings, () => {
    with db.Pool = db.new_pool(), db.Db = test_db.of_scene() {
      for at, spelling in spellings {
        db.transaction(
          tx => tx.execute(db.unchecked(insert_with_old_key("{at + 1}", spelling.typed)))
        )
      }
    }

    start([])
    expect becomes_true(1m, () => admin().get("/healthz").end is :status(200))
    add_a_system_in_each(spellings.map(spelling => copy spelling.typed))

    for searched in spellings {
      alike = List
        .filled_by(spellings.size, at => at)
        .filter(at => spellings[at].reading() == searched.reading())
      expected = alike.flat_map(at => ["{at + 1}", "{at + 1}"]).sorted().join(" ")
      expect found_in(searched.typed) == expected
      if searched.reading() != "" { expect found_in(searched.plain) == expected }
    }
  })
}

table Piece        | typed: Str | plain: Str {
  small_n          | "n"        | "n"
  capital_n        | "N"        | "n"
  n_with_tilde     | "Ñ"        | "ñ"
  lone_tilde       | "\u{303}"  | "\u{303}"
  space            | " "        | " "
  no_break_space   | "\u{a0}"   | " "
  line_break       | "\r\n"     | " "
  zero_width_space | "\u{200b}" | ""
  apostrophe       | "'"        | "'"
  curly_apostrophe | "\u{2019}" | "'"
  okina            | "\u{2bb}"  | "'"
  apostrophe_and_n | "\u{149}"  | "'n"
  backtick         | "`"        | "`"
}

type Pieces = List<Piece> where it.size <= 6
type Counties = List<Pieces> where it.size <= 12

test "a search finds just the counties that read the same, whenever they were saved" (
  counties: Counties,
) {
  set_time_limit(5m)
  spellings = counties.map(pieces => Spelling {
    typed: pieces.map(piece => piece.typed).join(""),
    plain: pieces.map(piece => piece.plain).join(""),
  })

  // A blank county is refused, both in a site and in a search.
  expect_to_find_just_the_like(spellings.filter(one => not unicode.trim(one.typed).is_empty()))
}

test "every kind of white space and apostrophe counts as the plain one, whenever it was saved" {
  spaces = List
    .filled_by(0x1_0000, code => Char.of(u32(code)))
    .filter_map(c => c)
    .filter(c => c.is_space())
  expect spaces.size == 25

  expect_to_find_just_the_like(
    spaces.map(c => Spelling { typed: "\u{200b}{c}San{c}\u{200b}{c}Juan", plain: "san juan" })
      + "\u{2018}\u{2019}\u{2bb}\u{2bc}".char_list()
        .map(c => Spelling { typed: "Kaua{c}i", plain: "kaua'i" })
      + [
        Spelling { typed: "Don\u{200b}\u{303}a Ana", plain: "doña ana" },
        Spelling { typed: "Dona Ana", plain: "dona ana" },
        Spelling { typed: "San\u{200b}Juan", plain: "sanjuan" },
        Spelling { typed: "\u{149}", plain: "'n" },
        Spelling { typed: "\u{200b}", plain: "" },
      ]
  )
}
