// Members search the club's systems by band and county.
import error
import filters { Filter }
import sql { Row }
import server/db { Page }
import server/db_query
import server/http
import server/owned
import server/verbs { Verbs }
import ./access { Member }
import ./bands { Band }
import ./linked { Label, Repeater }
import ./views { RepeaterView }

pub fn add_routes(edit router: http.Router<Text>) { router.read("GET /systems", search_systems) }

data Search is http.Query { band: Text? = none, county: Label? = none }
data Found is Row { id: Int, repeater: Repeater }

fn search_systems(member: Member, search: Search, wanted: owned.Wanted<100>) -> Page<RepeaterView> {
  by_name = [filters.Sort { path: ["name"] }]
  query = db_query.build("repeaters", filter_for(search), by_name, name => table_for(member, name))
  page = query.page<Found>(wanted.page())
  Page { items: page.items.map(row => views.of_repeater(row.id, row.repeater)), next: page.next }
}

fn filter_for(search: Search) -> Filter {
  var conditions = List<Filter>()
  if search.band is some(label) { conditions.push(is_on(band_labeled(label))) }
  if search.county is some(county) { conditions.push(has_a_site_in(county)) }
  :all_of(conditions)
}

fn band_labeled(label: Str) -> Band {
  band = Band.all.first_where(band => band.label == label)
  error.check_field("band", band, "must be a band that has repeaters, such as 2m or 70cm")
}

// A system's band isn't stored, so it can't disagree with its output.
fn is_on(band: Band) -> Filter {
  :all_of([
    filters.compare("output_hz", :at_least, :int(band.low_hz)),
    filters.compare("output_hz", :at_most, :int(band.high_hz)),
  ])
}

fn has_a_site_in(county: Str) -> Filter {
  is_there = filters.compare("county_key", :equal, :text(linked.county_key(county)))
  :exists(filters.Name { text: "sites" }, is_there)
}

fn table_for(member: Member, name: Str) -> db_query.Table {
  from constants

  match name {
    "repeaters" => db_query.table(
      access.repeaters(member),
      fields: [
        db_query.column("id", :int),
        db_query.column("name", :text),
        db_query.column("output_hz", :int),
        db_query.column("offset_hz", :int),
        db_query.column("tone_hz", :decimal),
      ],
      rule: filters.everything(),
      relations: [db_query.relation("sites", "id", "sites", "repeater_id")],
    )
    "sites" => db_query.table(
      access.sites(member),
      fields: [
        db_query.column("id", :int),
        db_query.column("repeater_id", :int),
        db_query.column("county_key", :text),
      ],
      rule: filters.everything(),
    )
    else => panic("a search reaches only these two tables")
  }
}
