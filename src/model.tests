// Runs generated requests on the server and on a plain list, and compares all that each shows. The
// list's rules are written from SPEC.md, README.md and NOTES.md, so don't call the server's code
// from them.
import csv
import json
import keys
import server/scenarios { Reply, kill, start }
import ./old_data { with_old_system }
import ./scenes { admin, refusal, test_keys }

with scenarios
with Keys, keys.KeyChecks = test_keys()

// There are few of each thing, so that requests often clash.
type Pick = Int where 0 <= it <= 3

table Pair      | output_hz: Int | offset_hz: Int | band: Str | problem: Str {
  minus_on_2m   | 146_940_000    | -600_000       | "2m"      | ""
  plus_on_2m    | 147_400_000    | 600_000        | "2m"      | ""
  on_70cm       | 442_500_000    | 5_000_000      | "70cm"    | ""
  old_pair      | 444_100_000    | 5_000_000      | "70cm"    | ""
  old_reversed  | 444_100_000    | -5_000_000     | "70cm"    | ""
  on_23cm       | 1_300_000_000  | -20_000_000    | "23cm"    | ""
  odd_split     | 146_940_000    | 5_000_000      | "2m"      | "422 offset_not_allowed"
  over_the_edge | 147_400_001    | 600_000        | "2m"      | "422 input_outside_band"
}

table Link     | hz: Int       | problem: Str {
  first        | 420_100_000   | ""
  second       | 420_200_000   | ""
  third        | 420_300_000   | ""
  fourth       | 420_400_000   | ""
  microwave    | 5_800_000_000 | ""
  input_on_2m  | 146_340_000   | ""
  old_output   | 444_100_000   | ""
  old_input    | 449_100_000   | ""
  typed_in_mhz | 420           | "422 link_in_no_band"
  above_70cm   | 450_000_001   | "422 link_in_no_band"
}

table Tone     | hz: Str | problem: Str {
  lowest       | "67.0"  | ""
  usual        | "100.0" | ""
  highest      | "254.1" | ""
  not_standard | "100.1" | "422 tone_not_standard"
}

table County | typed: Str | searched: Str {
  king       | "King"     | "king"
  loud_king  | " KING "   | "king"
  pierce     | "Pierce"   | "pierce"
}

data NewSite { county: County, link: Link, enabled: Bool, needs_retuning: Bool = false }
type NewSites = List<NewSite> where it.size <= 3

data SitePatch {
  county: County? = none,
  link: Link? = none,
  enabled: Bool? = none,
  needs_retuning: Bool? = none,
}

// Each Pick chooses a site. If two choose the same one, it's listed twice.
type ListedLinks = List<(Pick, Link)> where it.size <= 3

// Each Pick chooses among the systems or the sites that there are by then.
type Action =
  | add_system(Pair, Tone, NewSites)
  | change_system(Pick, Pair?, Tone?)
  | remove_system(Pick)
  | add_site(Pick, NewSite)
  | change_site(Pick, Pick, SitePatch)
  | remove_site(Pick, Pick)
  | set_plan(Pick, Pair, Tone, ListedLinks)
  | drop_plan(Pick)
  | mark(Pick, Pick, Bool)
  | plan_link(Pick, Pick, Link?, Bool?)  // With no Link, it takes the site off the list.
  | cut_over(Pick)
  | crash

type Actions = List<Action> where it.size <= 16

// A site has no settings of its own here, so it can't be out of step.
data Site { id: Int, county: County, link: Link, enabled: Bool, needs_retuning: Bool = false }
data System { id: Int, pair: Pair, tone: Tone, sites: List<Site>, plan: Plan? = none }

// What a site has to be set to.
data Tuning { pair: Pair, tone: Tone, link: Link }

// A mark holds how its site stood when it was given.
data Mark { on_the_air: Tuning, planned: Tuning }

// The Maps' keys are sites' ids.
data Plan { pair: Pair, tone: Tone, listed: Map<Int, Link>, marks: Map<Int, Mark> }

// ## The rules

// `was` is the system before the request, if there was one.
fn System.problems(self, was: System?) -> List<Text> {
  var found: List<Text> = [@pair.problem, @tone.problem]
  for site in @sites {
    is_new_link = was?.sites.first_where(old_site => old_site.id == site.id)?.link != site.link
    if is_new_link { found.push(site.link.problem) }
    if site.enabled and site.needs_retuning { found.push("409 site_not_ready") }
    if (is_new_link or was?.pair != @pair) and @is_on_the_pair(site) {
      found.push("409 link_on_repeater_pair")
    }
  }

  if Set.of(@sites.map(site => site.link.hz)).size < @sites.size {
    found.push("409 link_frequency_taken")
  }

  if not @sites.any(site => site.enabled) { found.push("409 no_enabled_site") }
  found.filter(problem => problem != "")
}

fn Plan.tuning(self, site: Site) -> Tuning {
  Tuning { pair: @pair, tone: @tone, link: @listed.get(site.id) else site.link }
}

fn System.tuning(self, site: Site) -> Tuning {
  Tuning { pair: @pair, tone: @tone, link: site.link }
}

// A plan is lawful if a new system could be added with its pair, tone and links.
fn System.plan_problems(self) -> List<Text> {
  plan = @plan else return []
  sites = @sites.map(site => Site { ..site, link: plan.tuning(site).link })
  System { id: 0, pair: plan.pair, tone: plan.tone, sites }.problems(none)
}

fn Plan.mark(edit self, site: Site, on_the_air: Tuning) {
  @marks[site.id] = Mark { on_the_air, planned: @tuning(site) }
}

fn System.forget_stale_marks(edit self) {
  for site in @sites {
    on_the_air = @tuning(site)
    edit plan = @plan else return
    if plan.marks.get(site.id) != (Mark { on_the_air, planned: plan.tuning(site) }) {
      _ = plan.marks.swap_remove(site.id)
    }
  }
}

fn System.is_on_the_pair(self, site: Site) -> Bool {
  [@pair.output_hz, @input_hz()].has(site.link.hz)
}

// Expects the server to have accepted a request just if the system that it asks for has no problem.
fn was_accepted(reply: Reply, status: Int, was: System?, wanted: System) -> Bool {
  var problems = wanted.problems(was)
  if problems.is_empty() and not wanted.plan_problems().is_empty() {
    problems.push("409 clashes_with_plan")
  }

  was_accepted_unless(problems, reply, status)
}

fn was_accepted_unless(problems: [Text], reply: Reply, status: Int) -> Bool {
  if problems.is_empty() {
    expect reply.status() == status
  } else {
    expect problems.has(refusal(reply))
  }

  problems.is_empty()
}

fn expect_to_name_the_first(sites: [Site], reply: Reply) {
  expect reply.text_at("error").words().filter_map(word => word.to_int())
    == sites.map(site => site.id).sorted()[..1]
}

// ## What's sent and shown

fn object(members: [Text]) -> Text { "\{{members.join(",")}\}" }

fn Pair.members(self) -> Text { "\"output_hz\":{@output_hz},\"offset_hz\":{@offset_hz}" }
fn Link.member(self) -> Text { "\"link_hz\":{@hz}" }
fn Tone.member(self) -> Text { "\"tone_hz\":{@hz}" }
fn County.member(self) -> Text { "\"county\":{json.quote(@typed)}" }

fn NewSite.with_id(self, id: Int) -> Site {
  Site { id, county: @county, link: @link, enabled: @enabled, needs_retuning: @needs_retuning }
}

fn Site.details(self) -> Text {
  `"location":"Hill",`
    + @county.member()
    + `,"antenna":"Whip","link_path":"Yagi",`
    + "{@link.member()},\"enabled\":{@enabled},\"needs_retuning\":{@needs_retuning}"
}

fn Pair.input_hz(self) -> Int { @output_hz + @offset_hz }
fn System.input_hz(self) -> Int { @pair.input_hz() }

fn System.site_json(self, site: Site) -> Text {
  object([
    "\"id\":{site.id}",
    site.details(),
    "\"input_hz\":{@input_hz()},\"offset_hz\":{@pair.offset_hz}",
    @tone.member(),
  ])
}

fn System.members(self) -> Text {
  "\"id\":{@id},\"name\":\"W7ABC\",\"band\":\"{@pair.band}\",{@pair.members()},"
    + "\"input_hz\":{@input_hz()},{@tone.member()}"
}

fn System.json(self) -> Text {
  object([
    @members(),
    "\"sites\":[{@sites.map(site => @site_json(site)).join(",")}]",
    "\"plan\":{@plan_json()}",
  ])
}

fn System.plan_json(self) -> Text {
  plan = @plan else return "null"
  sites = @sites.map(site => object([
    "\"site_id\":{site.id}",
    plan.tuning(site).link.member(),
    "\"ready\":{plan.marks.has(site.id)}",
  ]))

  object([
    "\"band\":\"{plan.pair.band}\",{plan.pair.members()},\"input_hz\":{plan.pair.input_hz()}",
    plan.tone.member(),
    "\"sites\":[{sites.join(",")}]",
  ])
}

fn Plan.cells(self, site: Site) -> Text {
  "{@pair.output_hz}|{@pair.offset_hz}|{@pair.input_hz()}|{@tone.hz}|{@tuning(site).link.hz}|"
    + yes_or_no(@marks.has(site.id))
}

fn yes_or_no(is_so: Bool) -> Str {
  if is_so { "yes" } else { "no" }
}

fn System.listing_rows(self) -> List<Text> {
  settings = "{@pair.band}|{@pair.output_hz}|{@pair.offset_hz}|{@input_hz()}|{@tone.hz}"
  @sites.map(site => {
    "{@id}|W7ABC|{settings}|{site.id}|Hill|{site.county.typed}|Whip|Yagi|{site.link.hz}|"
      + "{yes_or_no(site.enabled)}|{yes_or_no(site.needs_retuning)}|"
      + (@plan?.cells(site) else "|||||")
  })
}

fn expect_server_to_show(club: [System]) {
  for system in club {
    expect admin().get("/systems/{system.id}").body == system.json()
  }

  listed = csv.rows(admin().get("/listing.csv").body, ',').map(row => row.join("|"))
  by_output = club.sorted_by(system => system.pair.output_hz)
  expect listed[1..] == by_output.flat_map(system => system.listing_rows())

  for (band, county) in [("", ""), ("2m", ""), ("", "king"), ("70cm", "pierce")] {
    found = club
      .filter(system => band == "" or system.pair.band == band)
      .filter(system => county == "" or system.sites.any(site => site.county.searched == county))
    expect admin().get("/systems?band={band}&county={county}").json_at("items")
      == "[{found.map(system => object([system.members()])).join(",")}]"
  }
}

// ## Taking each action on both

fn add_system(edit club: List<System>, pair: Pair, tone: Tone, sites: [NewSite]) {
  var wanted = System { id: 0, pair, tone, sites: sites.map(site => site.with_id(0)) }
  sites_json = wanted.sites.map(site => object([site.details()])).join(",")
  body = object([`"name":"W7ABC"`, pair.members(), tone.member(), "\"sites\":[{sites_json}]"])
  reply = admin().post("/systems", body)
  if not was_accepted(reply, 201, none, wanted) { return }

  wanted.id = reply.int_at("id")
  for at in 0..sites.size { wanted.sites[at].id = reply.int_at("sites.{at}.id") }
  expect reply.body == wanted.json()
  club.push(wanted)
}

fn change_system(edit system: System, pair: Pair?, tone: Tone?) {
  wanted = System { ..copy system, pair: pair else system.pair, tone: tone else system.tone }
  members = [pair?.members(), tone?.member()].filter_map(member => member)
  reply = admin().patch("/systems/{system.id}", object(members))
  if not was_accepted(reply, 200, system, wanted) {
    if reply.status() == 409 {
      expect_to_name_the_first(wanted.sites.filter(site => wanted.is_on_the_pair(site)), reply)
    }

    return
  }

  system = wanted
  system.forget_stale_marks()
  expect reply.body == system.json()
}

fn add_site(edit system: System, new: NewSite) {
  wanted = System { ..copy system, sites: system.sites + [new.with_id(0)] }
  reply = admin().post("/systems/{system.id}/sites", object([new.with_id(0).details()]))
  if not was_accepted(reply, 201, system, wanted) { return }

  site = new.with_id(reply.int_at("id"))
  expect reply.body == system.site_json(site)
  system.sites.push(site)
}

fn change_site(edit system: System, at: Int, patch: SitePatch) {
  was = system.sites[at]
  var wanted = copy system
  wanted.sites[at] = Site {
    id: was.id,
    county: patch.county else was.county,
    link: patch.link else was.link,
    enabled: patch.enabled else was.enabled,
    needs_retuning: patch.needs_retuning else was.needs_retuning,
  }

  members = [
    patch.county?.member(),
    patch.link?.member(),
    patch.enabled.map(is_on => "\"enabled\":{is_on}"),
    patch.needs_retuning.map(is_so => "\"needs_retuning\":{is_so}"),
  ].filter_map(member => member)

  reply = admin().patch("/systems/{system.id}/sites/{was.id}", object(members))
  if not was_accepted(reply, 200, system, wanted) { return }

  expect reply.body == wanted.site_json(wanted.sites[at])
  system = wanted
  system.forget_stale_marks()
  if patch.needs_retuning == true and edit system.plan is some(plan) {
    _ = plan.marks.swap_remove(was.id)
  }
}

fn remove_site(edit system: System, at: Int) {
  var wanted = copy system
  site = wanted.sites.remove(at)
  reply = admin().delete("/systems/{system.id}/sites/{site.id}")
  if was_accepted(reply, 204, system, wanted) { system = wanted }
}

fn set_plan(edit system: System, pair: Pair, tone: Tone, links: [(Pick, Link)]) {
  by_id = links.map(((pick, link)) => (system.sites[pick % system.sites.size].id, link))
  links_json = by_id.map(((id, link)) => object(["\"site_id\":{id}", link.member()])).join(",")
  body = object([pair.members(), tone.member(), "\"links\":[{links_json}]"])
  reply = admin().put("/systems/{system.id}/plan", body)
  listed = Map.of_pairs(by_id)
  if listed.size < links.size {
    expect reply.status() == 400
    return
  }

  var wanted = copy system
  wanted.plan = Plan { pair, tone, listed, marks: system.plan?.marks else Map() }
  if not was_accepted_unless(wanted.plan_problems(), reply, 200) { return }

  system = wanted
  system.forget_stale_marks()
  expect reply.body == system.json()
}

fn drop_plan(edit system: System) {
  reply = admin().delete("/systems/{system.id}/plan")
  if system.plan is none { return expect_no_plan(reply) }

  expect reply.status() == 204
  system.plan = none
}

fn mark(edit system: System, at: Int, ready: Bool) {
  site = system.sites[at]
  reply = admin().patch("/systems/{system.id}/plan/sites/{site.id}", "\{\"ready\":{ready}\}")
  on_the_air = system.tuning(site)
  edit plan = system.plan else return expect_no_plan(reply)
  if ready { plan.mark(site, on_the_air) } else { _ = plan.marks.swap_remove(site.id) }
  expect reply.status() == 200 and reply.body == system.json()
}

fn plan_link(edit system: System, at: Int, link: Link?, ready: Bool?) {
  site = system.sites[at]
  var members: List<Text> = [link?.member() else `"link_hz":null`]
  if ready is some(is_ready) { members.push("\"ready\":{is_ready}") }
  reply = admin().patch("/systems/{system.id}/plan/sites/{site.id}", object(members))

  var wanted = copy system
  edit plan = wanted.plan else return expect_no_plan(reply)
  if link is some(listed) {
    plan.listed[site.id] = listed
  } else {
    _ = plan.listed.swap_remove(site.id)
  }

  if ready == true { plan.mark(site, system.tuning(site)) }
  if ready == false { _ = plan.marks.swap_remove(site.id) }
  if not was_accepted_unless(wanted.plan_problems(), reply, 200) { return }

  system = wanted
  system.forget_stale_marks()
  expect reply.body == system.json()
}

fn cut_over(edit system: System) {
  reply = admin().post("/systems/{system.id}/plan/cutover", "")
  plan = system.plan else return expect_no_plan(reply)
  var wanted = System { id: system.id, pair: plan.pair, tone: plan.tone, sites: system.sites }
  for edit site in wanted.sites {
    if plan.marks.has(site.id) {
      site.needs_retuning = false
    } else if plan.tuning(site) != system.tuning(site) {
      site.needs_retuning = true
    }

    site.link = plan.tuning(site).link
  }

  in_the_way = wanted.sites.filter(site => site.enabled and site.needs_retuning)
  if not in_the_way.is_empty() {
    expect refusal(reply) == "409 site_not_ready"
    return expect_to_name_the_first(in_the_way, reply)
  }

  expect reply.status() == 200 and reply.body == wanted.json()
  system = wanted
}

fn expect_no_plan(reply: Reply) { expect refusal(reply) == "404 no_plan" }

fn act(edit club: List<System>, action: Action) {
  if club.is_empty() and action is not :add_system(_, _, _) { return }

  match action {
    :add_system(pair, tone, sites) => add_system(edit club, pair, tone, sites)
    :change_system(pick, pair, tone) => change_system(edit club[pick % club.size], pair, tone)
    :remove_system(pick) => {
      removed = club.remove(pick % club.size)
      expect admin().delete("/systems/{removed.id}").status() == 204
    }
    :add_site(pick, new) => add_site(edit club[pick % club.size], new)
    :change_site(pick, site_pick, patch) => {
      edit system = club[pick % club.size]
      change_site(edit system, site_pick % system.sites.size, patch)
    }
    :remove_site(pick, site_pick) => {
      edit system = club[pick % club.size]
      remove_site(edit system, site_pick % system.sites.size)
    }
    :set_plan(pick, pair, tone, links) => set_plan(edit club[pick % club.size], pair, tone, links)
    :drop_plan(pick) => drop_plan(edit club[pick % club.size])
    :mark(pick, site_pick, ready) => {
      edit system = club[pick % club.size]
      mark(edit system, site_pick % system.sites.size, ready)
    }
    :plan_link(pick, site_pick, link, ready) => {
      edit system = club[pick % club.size]
      plan_link(edit system, site_pick % system.sites.size, link, ready)
    }
    :cut_over(pick) => cut_over(edit club[pick % club.size])
    :crash => {
      kill()
      start([])
    }
  }
}

// What `with_old_system` starts with.
fn old_system() -> System {
  sites = [(1, Link.old_output), (2, :old_input), (3, :typed_in_mhz)].map(((id, link)) => Site {
    id,
    county: :king,
    link,
    enabled: true,
  })

  System { id: 1, pair: :old_pair, tone: :usual, sites }
}

// The club starts with an old system, whose links need mending, and two new ones. Each of those has
// one site that's enabled and one that isn't.
fn play(actions: [Action]) {
  with_old_system(() => {
    sites = [
      NewSite { county: :king, link: :first, enabled: true },
      NewSite { county: :pierce, link: :second, enabled: false },
    ]

    var club: List<System> = [old_system()]
    for pair in [Pair.on_70cm, :minus_on_2m] { add_system(edit club, pair, :usual, sites) }
    for action in actions {
      act(edit club, action)
      expect_server_to_show(club)
    }
  })
}

test "the server agrees with a plain list of systems" (actions: Actions) {
  set_time_limit(5m)
  play(actions)
}

// Few generated lists get as far as a cutover. So here every system starts with a plan and its
// first site ready, and is cut over at the end.
test "the server agrees with the list while there are plans" (actions: Actions) {
  set_time_limit(5m)
  planning: List<Action> = [
    :set_plan(0, :old_pair, :usual, [(0, :first), (1, :second), (2, :third)]),
    :set_plan(1, :old_pair, :lowest, [(1, :third)]),
    :set_plan(2, :minus_on_2m, :usual, [(0, :second), (1, :first)]),
    :mark(0, 0, true),
    :mark(1, 0, true),
    :mark(2, 0, true),
  ]

  play(planning + actions + [:cut_over(0), :cut_over(1), :cut_over(2)])
}

// A quick run generates only a few lists, so this one has each action accepted and refused.
test "the server agrees with the list on each kind of action" {
  new = NewSite { county: :loud_king, link: :third, enabled: true }
  play([
    :add_system(:on_23cm, :highest, [new]),
    :add_system(:odd_split, :usual, [new]),
    :remove_site(1, 0),
    :add_site(1, new),
    :add_site(1, new),
    :change_site(1, 0, SitePatch { county: some(:pierce), link: some(:fourth), enabled: false }),
    :change_site(1, 0, SitePatch { needs_retuning: true }),
    :change_site(1, 0, SitePatch { enabled: true }),
    :change_site(1, 1, SitePatch { link: some(:fourth) }),
    :change_system(1, some(:minus_on_2m), some(:lowest)),
    :change_system(2, some(:over_the_edge), none),
    :cut_over(1),
    :set_plan(1, :on_70cm, :usual, [(0, :third)]),
    :set_plan(1, :on_70cm, :usual, [(0, :first), (0, :first)]),
    :set_plan(1, :on_70cm, :usual, [(0, :third), (2, :first)]),
    :add_site(1, NewSite { ..new, link: :first }),
    :cut_over(1),
    :mark(1, 2, true),
    :cut_over(1),
    :mark(1, 2, false),
    :set_plan(2, :on_70cm, :usual, []),
    :plan_link(2, 0, some(:second), true),
    :plan_link(2, 0, some(:third), true),
    :plan_link(2, 0, none, none),
    :drop_plan(2),
    :drop_plan(2),
    :plan_link(2, 0, none, false),
    :crash,
    :remove_site(1, 0),
    :remove_system(2),
  ])
}

test "the server agrees with the list on each link, in an old system and in a new one" {
  link = each(Link.all)
  new = NewSite { county: :king, link, enabled: true }
  play([
    :add_system(:minus_on_2m, :usual, [new]),
    :add_site(2, new),
    :change_site(1, 1, SitePatch { link }),
    :change_system(1, some(:old_pair), none),
    :change_site(0, 0, SitePatch { county: some(:pierce), link }),
    :change_system(0, some(:old_reversed), none),
    :set_plan(0, :old_pair, :usual, [(0, :first), (1, :second), (2, :third)]),
    :mark(0, 0, true),
    :plan_link(0, 0, link, none),
    :plan_link(0, 0, none, true),
  ])
}

// Few generated lists change a site that's ready. Here the plan lists one of the two, both are
// ready, and the cutover follows the change.
test "the server agrees with the list on what a change does to the marks" {
  site = each(0, 1)
  change: Action = each(
    :change_system(1, some(:on_70cm), some(:usual)),
    :change_system(1, some(:old_pair), none),
    :change_system(1, none, some(:lowest)),
    :change_site(1, site, SitePatch { county: some(:loud_king) }),
    :change_site(1, site, SitePatch { link: some(:first) }),
    :change_site(1, site, SitePatch { link: some(:third) }),
    :change_site(1, site, SitePatch { link: some(:fourth) }),
  )

  play([
    :set_plan(1, :old_pair, :lowest, [(1, :third)]),
    :mark(1, 0, true),
    :mark(1, 1, true),
    change,
    :cut_over(1),
  ])
}

test "the server agrees with the list on marks and flags, in any order" {
  steps: List<Action> = [
    :mark(1, 1, true),
    :change_site(1, 1, SitePatch { needs_retuning: true }),
    :change_site(1, 1, SitePatch { needs_retuning: false }),
    :change_site(1, 1, SitePatch { enabled: false }),
  ]

  planning: List<Action> = [:set_plan(1, :old_pair, :lowest, []), :mark(1, 0, true)]
  play(planning + List.filled_by(3, _ => steps[each(0..steps.size)]) + [:cut_over(1)])
}
