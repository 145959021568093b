// The coordinator's listing, which has a row for every site of every system.
import csv
import json { Json }
import sql { Row }
import server/db
import server/http
import server/sheets
import server/verbs { Verbs }
import ./access { Coordinator }
import ./bands
import ./linked { Site }
import ./tones { Tone }

pub fn add_routes(edit router: http.Router<Text>) {
  router.read("GET /listing.csv", download_listing)
}

// One site's row.
data Entry is Row {
  repeater_id: Int,
  system_name: Text,
  output_hz: Int,
  id: Int,
  site: Site,
  plan: json.AsText<ListedPlan>?,  // A row can't have an optional record, except as JSON.
}

// This has none of a `linked.Plan`'s limits, so that one plan that was broken by hand doesn't stop
// the whole listing.
data ListedPlan is Json { output_hz: Int, offset_hz: Int, tone_hz: Tone }

// Each column's heading, and what a spreadsheet has to be kept from doing to its cells.
table Column        | format: csv.ColumnFormat {
  system_id         | :general
  system            | :words
  band              | :general
  output_hz         | :general
  offset_hz         | :general
  input_hz          | :general
  tone_hz           | :general
  site_id           | :general
  location          | :words
  county            | :words
  antenna           | :words
  link_path         | :words
  link_hz           | :general
  enabled           | :general
  needs_retuning    | :general
  planned_output_hz | :general
  planned_offset_hz | :general
  planned_input_hz  | :general
  planned_tone_hz   | :general
  planned_link_hz   | :general
  ready             | :general
}

fn Entry.cell(self, column: Column) -> Text {
  match column {
    :system_id => "{@repeater_id}"
    :system => @system_name
    :band => bands.band_of(@output_hz)?.label else ""
    :output_hz => "{@output_hz}"
    :offset_hz => "{@site.offset_hz}"
    :input_hz => "{@site.input_hz}"
    :tone_hz => "{@site.tone_hz}"
    :site_id => "{@id}"
    :location => @site.details.location
    :county => @site.details.county
    :antenna => @site.details.antenna
    :link_path => @site.details.link_path
    :link_hz => "{@site.details.link_hz}"
    :enabled => yes_or_no(@site.details.enabled)
    :needs_retuning => yes_or_no(@site.details.needs_retuning)
    :planned_output_hz => @if_planned(plan => "{plan.output_hz}")
    :planned_offset_hz => @if_planned(plan => "{plan.offset_hz}")
    :planned_input_hz => @if_planned(plan => "{plan.output_hz + plan.offset_hz}")
    :planned_tone_hz => @if_planned(plan => "{plan.tone_hz}")
    :planned_link_hz => @if_planned(_ => "{@site.planned_link_hz()}")
    :ready => @if_planned(_ => yes_or_no(@site.plan.ready))
  }
}

// The cell is empty if the system has no plan.
fn Entry.if_planned(self, cell: fn(ListedPlan) -> Text) -> Text {
  if @plan is some(plan) { cell(plan.value) } else { "" }
}

fn yes_or_no(is_so: Bool) -> Text {
  if is_so { "yes" } else { "no" }
}

// The rows come from one snapshot, so a system that's being changed is listed all old or all new.
fn download_listing(coordinator: Coordinator) -> http.Response {
  var sheet = csv.Writer.for_people(',', Column.all.map(column => column.format))

  // Excel needs the byte-order mark, to show letters outside ASCII.
  var file = "\u{feff}"
  file.add(line_for(edit sheet, Column.all.map(column => copy column.name)))

  // In this subquery Postgres builds a plan's JSON once. `to_json` would run again for each site,
  // and a `with` would keep the sites from being read in parallel.
  db.each_batch(
    """
      select site.*, repeater.name as system_name, repeater.output_hz, planned.plan
      from {access.sites(coordinator.caller)}
      join {access.repeaters(coordinator.caller)} on repeater.id = site.repeater_id
      left join (
        select repeater_id,
          json_build_object(
            'output_hz', output_hz, 'offset_hz', offset_hz, 'tone_hz', tone_hz) as plan
        from {access.plans(coordinator.caller)}) as planned on planned.repeater_id = repeater.id
      order by repeater.output_hz, repeater.id, site.id
      """,
    (batch: List<Entry>) => {
      for entry in batch {
        file.add(line_for(edit sheet, Column.all.map(column => entry.cell(column))))
      }
    },
  )

  http.user_file_download(sheets.content_type, "listing.csv", file.into_bytes())
}

// ## Writing a line

// `sheet` adds a ' before what looks like a formula after any separator in a cell, in case the
// spreadsheet is set to that one. None is needed after a comma, since a spreadsheet that's set to
// the comma keeps a quoted cell whole. The csv library has no way to leave those out.
fn line_for(edit sheet: csv.Writer, cells: [Text]) -> Text {
  sheet.write_row(cells)
  line = sheet.take_text()
  if not line.has('\'') or not cells.any(cell => cell.has(',')) { return line }
  without_apostrophes_added_after_commas(line, cells)
}

// `line` was written from `cells`. The sheet adds no comma inside a cell, so splitting both at
// every comma gives pieces that match, one for one.
fn without_apostrophes_added_after_commas(line: Str, cells: [Text]) -> Text {
  var pieces = line.split(','), kept = ""
  kept.reserve(line.size + 1)
  for cell in cells {
    for at, typed in cell.split(',') {
      written = pieces.next() else panic("the sheet keeps every comma")
      if at > 0 and leading_apostrophes(written) > leading_apostrophes(typed) {
        apostrophe_at = written.skip(0, "\"")
        kept.add(written[..apostrophe_at])
        kept.add(written[apostrophe_at + 1..])
      } else {
        kept.add(written)
      }

      kept.push(',')
    }
  }

  _ = kept.pop()  // No comma follows the last piece.
  kept
}

// The sheet puts its ' after any opening quotes, and beside any ' that was typed.
fn leading_apostrophes(piece: Str) -> Int {
  start = piece.skip(0, "\"")
  piece.skip(start, "'") - start
}
