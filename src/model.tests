// Runs generated requests on the server and on a plain list, and compares all that each shows. The
// list's rules are written from SPEC.md, README.md and NOTES.md, so don't call the server's code
// from them.
import csv
import json
import keys
import server/scenarios { Reply, kill, start }
import ./scenes { admin, refusal, test_keys, with_old_system }

with scenarios
with Keys, keys.KeyChecks = test_keys()

// There are few of each thing, so that requests often clash.
type Pick = Int where 0 <= it <= 3

table Pair      | output_hz: Int | offset_hz: Int | band: Str | problem: Str {
  minus_on_2m   | 146_940_000    | -600_000       | "2m"      | ""
  plus_on_2m    | 147_400_000    | 600_000        | "2m"      | ""
  on_70cm       | 442_500_000    | 5_000_000      | "70cm"    | ""
  old_pair      | 444_100_000    | 5_000_000      | "70cm"    | ""
  old_reversed  | 444_100_000    | -5_000_000     | "70cm"    | ""
  on_23cm       | 1_300_000_000  | -20_000_000    | "23cm"    | ""
  odd_split     | 146_940_000    | 5_000_000      | "2m"      | "422 offset_not_allowed"
  over_the_edge | 147_400_001    | 600_000        | "2m"      | "422 input_outside_band"
}

table Link     | hz: Int       | problem: Str {
  first        | 420_100_000   | ""
  second       | 420_200_000   | ""
  third        | 420_300_000   | ""
  fourth       | 420_400_000   | ""
  microwave    | 5_800_000_000 | ""
  input_on_2m  | 146_340_000   | ""
  old_output   | 444_100_000   | ""
  old_input    | 449_100_000   | ""
  typed_in_mhz | 420           | "422 link_in_no_band"
  above_70cm   | 450_000_001   | "422 link_in_no_band"
}

table Tone     | hz: Str | problem: Str {
  lowest       | "67.0"  | ""
  usual        | "100.0" | ""
  highest      | "254.1" | ""
  not_standard | "100.1" | "422 tone_not_standard"
}

table County | typed: Str | searched: Str {
  king       | "King"     | "king"
  loud_king  | " KING "   | "king"
  pierce     | "Pierce"   | "pierce"
}

data NewSite { county: County, link: Link, enabled: Bool, needs_retuning: Bool = false }
type NewSites = List<NewSite> where it.size <= 3

data SitePatch {
  county: County? = none,
  link: Link? = none,
  enabled: Bool? = none,
  needs_retuning: Bool? = none,
}

// Each Pick chooses among the systems or the sites that there are by then.
type Action =
  | add_system(Pair, Tone, NewSites)
  | change_system(Pick, Pair?, Tone?)
  | remove_system(Pick)
  | add_site(Pick, NewSite)
  | change_site(Pick, Pick, SitePatch)
  | remove_site(Pick, Pick)
  | crash

type Actions = List<Action> where it.size <= 16

// A site has no settings of its own here, so it can't be out of step.
data Site { id: Int, county: County, link: Link, enabled: Bool, needs_retuning: Bool = false }
data System { id: Int, pair: Pair, tone: Tone, sites: List<Site> }

// ## The rules

// `was` is the system before the request, if there was one.
fn System.problems(self, was: System?) -> List<Text> {
  var found: List<Text> = [@pair.problem, @tone.problem]
  for site in @sites {
    is_new_link = was?.sites.first_where(old_site => old_site.id == site.id)?.link != site.link
    if is_new_link { found.push(site.link.problem) }
    if site.enabled and site.needs_retuning { found.push("409 site_not_ready") }
    if (is_new_link or was?.pair != @pair) and @is_on_the_pair(site) {
      found.push("409 link_on_repeater_pair")
    }
  }

  if Set.of(@sites.map(site => site.link.hz)).size < @sites.size {
    found.push("409 link_frequency_taken")
  }

  if not @sites.any(site => site.enabled) { found.push("409 no_enabled_site") }
  found.filter(problem => problem != "")
}

fn System.is_on_the_pair(self, site: Site) -> Bool {
  [@pair.output_hz, @input_hz()].has(site.link.hz)
}

// Expects the server to have accepted a request just if the system that it asks for has no problem.
fn was_accepted(reply: Reply, status: Int, was: System?, wanted: System) -> Bool {
  problems = wanted.problems(was)
  if problems.is_empty() {
    expect reply.status() == status
  } else {
    expect problems.has(refusal(reply))
  }

  problems.is_empty()
}

// ## What's sent and shown

fn object(members: [Text]) -> Text { "\{{members.join(",")}\}" }

fn Pair.members(self) -> Text { "\"output_hz\":{@output_hz},\"offset_hz\":{@offset_hz}" }
fn Link.member(self) -> Text { "\"link_hz\":{@hz}" }
fn Tone.member(self) -> Text { "\"tone_hz\":{@hz}" }
fn County.member(self) -> Text { "\"county\":{json.quote(@typed)}" }

fn NewSite.with_id(self, id: Int) -> Site {
  Site { id, county: @county, link: @link, enabled: @enabled, needs_retuning: @needs_retuning }
}

fn Site.details(self) -> Text {
  `"location":"Hill",`
    + @county.member()
    + `,"antenna":"Whip","link_path":"Yagi",`
    + "{@link.member()},\"enabled\":{@enabled},\"needs_retuning\":{@needs_retuning}"
}

fn System.input_hz(self) -> Int { @pair.output_hz + @pair.offset_hz }

fn System.site_json(self, site: Site) -> Text {
  object([
    "\"id\":{site.id}",
    site.details(),
    "\"input_hz\":{@input_hz()},\"offset_hz\":{@pair.offset_hz}",
    @tone.member(),
  ])
}

fn System.members(self) -> Text {
  "\"id\":{@id},\"name\":\"W7ABC\",\"band\":\"{@pair.band}\",{@pair.members()},"
    + "\"input_hz\":{@input_hz()},{@tone.member()}"
}

fn System.json(self) -> Text {
  object([
    @members(),
    "\"sites\":[{@sites.map(site => @site_json(site)).join(",")}]",
    `"plan":null`,
  ])
}

fn yes_or_no(is_so: Bool) -> Str {
  if is_so { "yes" } else { "no" }
}

fn System.listing_rows(self) -> List<Text> {
  settings = "{@pair.band}|{@pair.output_hz}|{@pair.offset_hz}|{@input_hz()}|{@tone.hz}"
  @sites.map(site => {
    "{@id}|W7ABC|{settings}|{site.id}|Hill|{site.county.typed}|Whip|Yagi|{site.link.hz}|"
      + "{yes_or_no(site.enabled)}|{yes_or_no(site.needs_retuning)}||||||"
  })
}

fn expect_server_to_show(club: [System]) {
  for system in club {
    expect admin().get("/systems/{system.id}").body == system.json()
  }

  listed = csv.rows(admin().get("/listing.csv").body, ',').map(row => row.join("|"))
  by_output = club.sorted_by(system => system.pair.output_hz)
  expect listed[1..] == by_output.flat_map(system => system.listing_rows())

  for (band, county) in [("", ""), ("2m", ""), ("", "king"), ("70cm", "pierce")] {
    found = club
      .filter(system => band == "" or system.pair.band == band)
      .filter(system => county == "" or system.sites.any(site => site.county.searched == county))
    expect admin().get("/systems?band={band}&county={county}").json_at("items")
      == "[{found.map(system => object([system.members()])).join(",")}]"
  }
}

// ## Taking each action on both

fn add_system(edit club: List<System>, pair: Pair, tone: Tone, sites: [NewSite]) {
  var wanted = System { id: 0, pair, tone, sites: sites.map(site => site.with_id(0)) }
  sites_json = wanted.sites.map(site => object([site.details()])).join(",")
  body = object([`"name":"W7ABC"`, pair.members(), tone.member(), "\"sites\":[{sites_json}]"])
  reply = admin().post("/systems", body)
  if not was_accepted(reply, 201, none, wanted) { return }

  wanted.id = reply.int_at("id")
  for at in 0..sites.size { wanted.sites[at].id = reply.int_at("sites.{at}.id") }
  expect reply.body == wanted.json()
  club.push(wanted)
}

fn change_system(edit system: System, pair: Pair?, tone: Tone?) {
  wanted = System { ..copy system, pair: pair else system.pair, tone: tone else system.tone }
  members = [pair?.members(), tone?.member()].filter_map(member => member)
  reply = admin().patch("/systems/{system.id}", object(members))
  if not was_accepted(reply, 200, system, wanted) {
    if reply.status() == 409 {
      in_the_way = wanted.sites.filter(site => wanted.is_on_the_pair(site)).map(site => site.id)
      expect reply.text_at("error").words().filter_map(word => word.to_int())
        == in_the_way.sorted()[..1]
    }

    return
  }

  expect reply.body == wanted.json()
  system = wanted
}

fn add_site(edit system: System, new: NewSite) {
  wanted = System { ..copy system, sites: system.sites + [new.with_id(0)] }
  reply = admin().post("/systems/{system.id}/sites", object([new.with_id(0).details()]))
  if not was_accepted(reply, 201, system, wanted) { return }

  site = new.with_id(reply.int_at("id"))
  expect reply.body == system.site_json(site)
  system.sites.push(site)
}

fn change_site(edit system: System, at: Int, patch: SitePatch) {
  was = system.sites[at]
  var wanted = copy system
  wanted.sites[at] = Site {
    id: was.id,
    county: patch.county else was.county,
    link: patch.link else was.link,
    enabled: patch.enabled else was.enabled,
    needs_retuning: patch.needs_retuning else was.needs_retuning,
  }

  members = [
    patch.county?.member(),
    patch.link?.member(),
    patch.enabled.map(is_on => "\"enabled\":{is_on}"),
    patch.needs_retuning.map(is_so => "\"needs_retuning\":{is_so}"),
  ].filter_map(member => member)

  reply = admin().patch("/systems/{system.id}/sites/{was.id}", object(members))
  if not was_accepted(reply, 200, system, wanted) { return }

  expect reply.body == wanted.site_json(wanted.sites[at])
  system = wanted
}

fn remove_site(edit system: System, at: Int) {
  var wanted = copy system
  site = wanted.sites.remove(at)
  reply = admin().delete("/systems/{system.id}/sites/{site.id}")
  if was_accepted(reply, 204, system, wanted) { system = wanted }
}

fn act(edit club: List<System>, action: Action) {
  if club.is_empty() and action is not :add_system(_, _, _) { return }

  match action {
    :add_system(pair, tone, sites) => add_system(edit club, pair, tone, sites)
    :change_system(pick, pair, tone) => change_system(edit club[pick % club.size], pair, tone)
    :remove_system(pick) => {
      removed = club.remove(pick % club.size)
      expect admin().delete("/systems/{removed.id}").status() == 204
    }
    :add_site(pick, new) => add_site(edit club[pick % club.size], new)
    :change_site(pick, site_pick, patch) => {
      edit system = club[pick % club.size]
      change_site(edit system, site_pick % system.sites.size, patch)
    }
    :remove_site(pick, site_pick) => {
      edit system = club[pick % club.size]
      remove_site(edit system, site_pick % system.sites.size)
    }
    :crash => {
      kill()
      start([])
    }
  }
}

// What `with_old_system` starts with.
fn old_system() -> System {
  sites = [(1, Link.old_output), (2, :old_input), (3, :typed_in_mhz)].map(((id, link)) => Site {
    id,
    county: :king,
    link,
    enabled: true,
  })

  System { id: 1, pair: :old_pair, tone: :usual, sites }
}

// The club starts with an old system, whose links need mending, and two new ones. Each of those has
// one site that's enabled and one that isn't.
fn play(actions: [Action]) {
  with_old_system(() => {
    sites = [
      NewSite { county: :king, link: :first, enabled: true },
      NewSite { county: :pierce, link: :second, enabled: false },
    ]

    var club: List<System> = [old_system()]
    for pair in [Pair.on_70cm, :minus_on_2m] { add_system(edit club, pair, :usual, sites) }
    for action in actions {
      act(edit club, action)
      expect_server_to_show(club)
    }
  })
}

test "the server agrees with a plain list of systems" (actions: Actions) {
  set_time_limit(5m)
  play(actions)
}

// A quick run generates only a few lists, so this one has each action accepted and refused.
test "the server agrees with the list on each kind of action" {
  new = NewSite { county: :loud_king, link: :third, enabled: true }
  play([
    :add_system(:on_23cm, :highest, [new]),
    :add_system(:odd_split, :usual, [new]),
    :remove_site(1, 0),
    :add_site(1, new),
    :add_site(1, new),
    :change_site(1, 0, SitePatch { county: some(:pierce), link: some(:fourth), enabled: false }),
    :change_site(1, 0, SitePatch { needs_retuning: true }),
    :change_site(1, 0, SitePatch { enabled: true }),
    :change_site(1, 1, SitePatch { link: some(:fourth) }),
    :change_system(1, some(:minus_on_2m), some(:lowest)),
    :change_system(2, some(:over_the_edge), none),
    :crash,
    :remove_site(1, 0),
    :remove_system(2),
  ])
}

test "the server agrees with the list on each link, in an old system and in a new one" {
  link = each(Link.all)
  new = NewSite { county: :king, link, enabled: true }
  play([
    :add_system(:minus_on_2m, :usual, [new]),
    :add_site(2, new),
    :change_site(1, 1, SitePatch { link }),
    :change_system(1, some(:old_pair), none),
    :change_site(0, 0, SitePatch { county: some(:pierce), link }),
    :change_system(0, some(:old_reversed), none),
  ])
}
