import json
import keys
import server/scenarios { Reply }
import ./scenes {
  admin, cells_under, enroll, listed, set_up_system, site_json, system_json, test_keys, with_server,
}

with scenarios
with Keys, keys.KeyChecks = test_keys()

const headings = "system_id|system|band|output_hz|offset_hz|input_hz|tone_hz|site_id|location|county|antenna|link_path|link_hz|enabled|needs_retuning"
  + "|planned_output_hz|planned_offset_hz|planned_input_hz|planned_tone_hz|planned_link_hz|ready"

// Each is a field of a site, and a column of the listing.
const site_texts: [Str] = ["location", "county", "antenna", "link_path"]

fn rows_of(reply: Reply) -> List<Text> { csv.rows(reply.body, ',').map(row => row.join("|")) }

test "the listing has every site, in order of output frequency" {
  with_server(() => {
    cora = enroll("cora", "coordinator")
    expect rows_of(cora.get("/listing.csv")) == [headings]

    _ = admin()
      .post("/systems", system_json([site_json(420_700_000)], "UHF", 442_500_000, 5_000_000, "67"))
    _ = admin().post("/systems", system_json([
      site_json(420_900_000),
      site_json(420_800_000, "Pierce", false),
    ]))
    listing = cora.get("/listing.csv")
    expect listing.header("content-type") == "text/csv; charset=utf-8"
    expect listing.header("content-disposition").contains("listing.csv")
    expect listing.header("content-security-policy").starts_with("sandbox")
    expect listing.body.starts_with("\u{feff}system_id,")
    expect rows_of(listing) == [
      headings,
      "2|W7ABC|2m|146940000|-600000|146340000|100.0|2|Bald Hill|King|Four dipoles|Yagi to the main site|420900000|yes|no||||||",
      "2|W7ABC|2m|146940000|-600000|146340000|100.0|3|Bald Hill|Pierce|Four dipoles|Yagi to the main site|420800000|no|no||||||",
      "1|UHF|70cm|442500000|5000000|447500000|67.0|1|Bald Hill|King|Four dipoles|Yagi to the main site|420700000|yes|no||||||",
    ]
  })
}

test "a text stays in its cell, and can't run as a formula" {
  with_server(() => {
    _ = admin().post("/systems", system_json([site_json(420_100_000, "a,\"b\"\nc")], "=1+1"))
    expect listed("system") == ["'=1+1"] and listed("county") == ["a,\"b\"\nc"]
  })
}

// Puts `text` in system 1's name and in each text of its one site.
fn expect_to_be_listed_as(text: Str, cell: Str) {
  quoted = json.quote(text)
  _ = admin().patch("/systems/1", "\{\"name\":{quoted}\}")
  for field in site_texts {
    _ = admin().patch("/systems/1/sites/1", "\{\"{field}\":{quoted}\}")
  }

  expect rows_of(admin().get("/listing.csv")) == [
    headings,
    "1|{cell}|2m|146940000|-600000|146340000|100.0|1|{cell}|{cell}|{cell}|{cell}|420100000|yes|no||||||",
  ]
}

// Such a cell gets a ' at its start. A spreadsheet then takes it for text, though most show the '.
test "no text column lets a spreadsheet run a cell, or turn it into a number or a date" {
  with_server(() => {
    _ = set_up_system([420_100_000])
    for text in ["007", "3-4", "1E5", "true", "=1+1", "@SUM(A1)"] {
      expect_to_be_listed_as(text, "'{text}")
    }
  })
}

test "a date with letters gets no ', and a typed ' or a comma doesn't spare a text from one" {
  with_server(() => {
    _ = set_up_system([420_100_000])
    expect_to_be_listed_as("May 5", "May 5")
    expect_to_be_listed_as("'007", "''007")
    expect_to_be_listed_as("1,000", "'1,000")
    expect_to_be_listed_as("=1,=2", "'=1,=2")
  })
}

test "a comma in a text is no reason for a ', but another separator is" {
  with_server(() => {
    _ = set_up_system([420_100_000])
    for text in ["Tiger Mountain (47.49,-121.95)", "Yagi,+10 dBd", "Dish,@120 ft", "a,'-1"] {
      expect_to_be_listed_as(text, text)
    }

    expect_to_be_listed_as("x;=1+1", "x;'=1+1")
    expect_to_be_listed_as("Yagi,+10 dBd;=2", "Yagi,+10 dBd;'=2")

    // A spreadsheet might take all of this for a number.
    expect_to_be_listed_as("47.49,-121.95", "'47.49,-121.95")
  })
}

// Every text of up to four of the characters that bear on a ', apart from the blank ones.
fn short_texts() -> List<Text> {
  var texts = List<Text>(), last: List<Text> = [""]
  for _ in 0..4 {
    last = last.flat_map(text => ",;\t\n\"'=@-1a".char_list().map(c => "{text}{c}"))
    texts.extend(last)
  }

  texts.filter(text => not text.is_blank())
}

// Returns the places in `text` at which `cell` has an extra '. It may differ in nothing else.
fn added_apostrophes(cell: Str, text: Str) -> List<Int> {
  var places = List<Int>(), at = 0
  for byte in cell.bytes {
    if text.get(at) == byte {
      at += 1
    } else {
      expect byte == '\''
      places.push(at)
    }
  }

  expect at == text.size
  places
}

fn apostrophes_from_the_library(text: Str) -> List<Int> {
  var sheet = csv.Writer.for_people(',', [:words])
  sheet.write_cell(text)
  added_apostrophes(csv.rows(sheet.take_text(), ',')[0][0], text)
}

// Adds a site for every four texts, and returns the listing.
fn listing_of(texts: [Text]) -> Text {
  sites = List.filled_by(texts.size.ceil_div(4), n => {
    var site = json.object().put("link_hz", 420_000_000 + n)
    for at, field in site_texts { site = site.put(field, texts[(4 * n + at) % texts.size]) }

    site.finish()
  })

  for some_sites in sites.chunks(100) {
    expect admin().post("/systems", system_json(some_sites)).status() == 201
  }

  admin().get("/listing.csv").body
}

test "each short text gets a ' where the csv library adds one, but not after a comma, and none can run" {
  set_time_limit(5m)
  with_server(() => {
    texts = short_texts()
    listing = listing_of(texts)
    cells = cells_under(site_texts, listing).flat_map(row => copy row)
    for at, text in texts {
      wanted = apostrophes_from_the_library(text)
        .filter(place => not text[..place].replace("\"", "").replace("'", "").ends_with(","))
      expect (text, added_apostrophes(cells[at], text)) == (text, wanted)
    }

    // A spreadsheet that's set to another separator may split a cell wherever it finds one.
    pieces = listing.split_in(ascii_set(";\t\r\n")).map(piece => piece.trim_chars("\""))
    for piece in cells.map(cell => cell[..]) + pieces {
      expect not ["=", "@", "-a", "-=", "-@"].any(start => piece.starts_with(start))
    }
  })
}

test "a plain member can't download the listing" {
  with_server(() => {
    expect enroll("mel", "member").get("/listing.csv").status() == 403
  })
}
