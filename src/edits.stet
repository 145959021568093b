// The changes that a trustee can make to a system. Each either keeps the rules, or is refused. One
// that's refused may leave its System partly changed, since that's never saved.

import maps
import ./bands { Hertz }
import ./linked { Plan, Repeater, Site, SiteDetails, SitePlan, System }
import ./tones

// A quota, since each change loads the whole system. The claims give README.md's number instead.
pub const max_sites = 100

pub type Refusal =
  | no_such_system
  | no_such_site
  | no_plan
  | output_in_no_band
  | offset_not_allowed
  | input_outside_band
  | tone_not_standard
  | link_in_no_band
  | link_frequency_taken
  | link_on_repeater_pair
  | pair_on_link(site_id: Int)
  | clashes_with_plan
  | no_enabled_site
  | enabled_but_not_tuned
  | cutover_held_up(site_id: Int)
  | too_many_sites

// ## The edits

// Makes a system with its first sites.
pub fn new_system(repeater: Repeater, sites: [SiteDetails]) -> System {
  claim succeeds
    == (repeater.follows_the_band_plan()
      and tones.standard.has(repeater.tone_hz)
      and sites.size <= 100
      and sites.any(details => details.enabled)
      and (every details in sites { details.is_tuned_or_disabled() })
      and (every details in sites { repeater.may_have_link(details.link_hz) })
      and every i in 0..sites.size {
        every j in 0..i { sites[i].link_hz != sites[j].link_hz }
      })

  claim if succeeds { result.is_valid() }
  claim if succeeds {
    result.repeater == repeater and result.sites.size == sites.size and result.plan is none
  }

  claim if succeeds {
    every details in sites {
      any _, site in result.sites { site.details == details }
    }
  }

  check_repeater(repeater)
  var system = System { repeater }
  for at, details in sites {
    invariant system.repeater == repeater and system.sites.size == at and system.plan is none
    invariant every _, site in system.sites {
      any i in 0..at { sites[i] == site.details }
    }

    invariant every i in 0..at {
      any _, site in system.sites { sites[i] == site.details }
    }

    invariant every i in 0..at {
      every j in 0..i { sites[i].link_hz != sites[j].link_hz }
    }

    invariant every i in 0..at { repeater.may_have_link(sites[i].link_hz) }
    invariant every i in 0..at { sites[i].is_tuned_or_disabled() }

    add_site(edit system, details)
  }

  check_enabled(system)
  system
}

// Its sites and any plan go with it.
pub fn remove_system(edit system: System) {
  claim succeeds == ((old system).repeater is not none)
  claim if succeeds {
    system.repeater is none and system.sites.is_empty() and system.plan is none
  }

  check_system_exists(system)
  system = System {}
}

// Gives the repeater a new name, pair or tone. Every site follows, whether or not it's enabled.
pub fn set_repeater(edit system: System, repeater: Repeater) {
  // Only a link that's on a new pair can stand in the way of a lawful assignment.
  claim succeeds
    == ((old system).repeater is not none
      and repeater.follows_the_band_plan()
      and tones.standard.has(repeater.tone_hz)
      and ((old system).has_the_pair_of(repeater)
        or every _, site in (old system).sites { repeater.is_clear_of(site.details.link_hz) }))

  // `changes.keep_rules` claims the shared input of every change. It's claimed here too because the
  // prover would otherwise need a long search to work it out from the loop below.
  claim if succeeds {
    system.repeater == repeater and system.sites_share_the_input()
  }

  // No site is lost or gained, and each keeps its own details.
  claim every id: Int {
    system.sites.get(id)?.details == (old system).sites.get(id)?.details
  }

  // The plan is left alone, and a site loses its mark just if its pair or its tone changes.
  claim system.plan == (old system).plan
  claim every id, site in system.sites {
    (old system).sites.get(id) is some(was)
      and site.plan == SitePlan { ..was.plan, ready: was.plan.ready and site.is_tuned_as(was) }
  }

  was = repeater_of(system)
  check_repeater(repeater)
  if repeater.output_hz != was.output_hz or repeater.offset_hz != was.offset_hz {
    check_new_pair(system, repeater, site => site.details.link_hz)
  }

  system.repeater = repeater
  for _, edit site in system.sites {
    site = without_stale_mark(site, site_with_settings_of(repeater, site.details, site.plan))
  }
}

// The new site copies the shared settings from the repeater.
pub fn add_site(edit system: System, details: SiteDetails) {
  claim succeeds
    == ((old system).repeater is some(repeater)
      and (old system).sites.size < 100
      and details.is_tuned_or_disabled()
      and repeater.may_have_link(details.link_hz)
      and (old system).plan_has_room_for(none, details.link_hz)
      and every _, site in (old system).sites { site.details.link_hz != details.link_hz })
  claim if succeeds {
    system.sites.size == (old system).sites.size + 1
      and any _, site in system.sites { site.details == details and site.plan == SitePlan {} }
  }

  claim system.repeater == (old system).repeater and system.plan == (old system).plan
  claim every id, site in (old system).sites { system.sites.get(id) == site }

  repeater = repeater_of(system)
  if system.sites.size >= max_sites { fail Refusal.too_many_sites }
  check_tuned(details)
  check_new_link(repeater, details.link_hz)
  check_link_is_free(system, details.link_hz, none)
  check_link_suits_plan(system, details.link_hz, none)
  maps.add(edit system.sites, site_with_settings_of(repeater, details, SitePlan {}))
}

// `sends_flag` is whether the trustee has just said that the site needs retuning, which `details`
// can't show if it was flagged already.
pub fn set_site(edit system: System, id: Int, details: SiteDetails, sends_flag: Bool) {
  claim succeeds
    == ((old system).repeater is some(repeater)
      and (old system).sites.get(id) is some(site)
      and (details.enabled or has_another_enabled(old system, id))
      and details.is_tuned_or_disabled()
      and ((old system).has_link(id, details.link_hz) or repeater.may_have_link(details.link_hz))
      and (not moves_planned_link(site, details)
        or (old system).plan_has_room_for(id, details.link_hz))
      and every other_id, other in (old system).sites {
        other_id == id or other.details.link_hz != details.link_hz
      })

  claim if succeeds { system.sites.get(id)?.details == details }
  claim if succeeds {
    (old system).sites.get(id) is some(was)
      and system.sites.get(id) is some(site)
      and site.plan.listed_link_hz == was.plan.listed_link_hz
      and site.plan.ready
        == (was.plan.ready
          and site.is_tuned_as(was)
          and not sends_flag
          and (was.details.needs_retuning or not details.needs_retuning))
  }

  claim changes_only(old system, system, id)

  repeater = repeater_of(system)
  was = site_of(system, id)
  check_tuned(details)
  if details.link_hz != was.details.link_hz { check_new_link(repeater, details.link_hz) }
  check_link_is_free(system, details.link_hz, id)
  changed = site_with_settings_of(repeater, details, was.plan)
  system.sites[id] = without_stale_mark(was, changed, sends_flag: sends_flag)
  check_enabled(system)

  // This comes last, since only a change that's otherwise lawful clashes with the plan.
  if system.sites[id].planned_link_hz() != was.planned_link_hz() {
    check_link_suits_plan(system, details.link_hz, id)
  }
}

pub fn remove_site(edit system: System, id: Int) {
  claim succeeds
    == ((old system).repeater is not none
      and (old system).sites.has(id)
      and has_another_enabled(old system, id))
  claim if succeeds { not system.sites.has(id) }
  claim changes_only(old system, system, id)

  check_site_exists(system, id)
  _ = system.sites.swap_remove(id)
  check_enabled(system)
}

// Replaces any earlier plan. `links` has the planned links that are listed, by their sites' ids.
pub fn set_plan(edit system: System, plan: Plan, links: Map<Int, Hertz>) {
  claim succeeds
    == ((old system).repeater is some(repeater)
      and (every id, _ in links { (old system).sites.has(id) })
      and repeater.after(plan).follows_the_band_plan()
      and tones.standard.has(plan.tone_hz)
      and every id, site in (old system).sites {
        repeater.after(plan).may_have_link(links.get(id) else site.details.link_hz)
          and every other_id, other in (old system).sites {
            id == other_id
              or (links.get(id) else site.details.link_hz)
                != (links.get(other_id) else other.details.link_hz)
          }
      })

  claim system.is_on_the_air_as(old system)
  claim if succeeds {
    system.plan == plan and every id, site in system.sites {
      (old system).sites.get(id) is some(was)
        and site.plan.listed_link_hz == links.get(id)
        and site.planned_link_hz() == (links.get(id) else was.details.link_hz)
        and site.plan.ready
          == (was.plan.ready
            and (old system).plan == plan
            and was.planned_link_hz() == site.planned_link_hz())
    }
  }

  check_system_exists(system)
  if links.any((id, _) => not system.sites.has(id)) { fail Refusal.no_such_site }
  is_same_plan = system.plan == plan
  for id, edit site in system.sites {
    site = without_stale_mark(site, with_listed_link(site, links.get(id)), is_same_plan)
  }

  system.plan = plan
  check_plan(system)
}

pub fn drop_plan(edit system: System) {
  claim succeeds == has_a_plan(old system)
  claim system.is_on_the_air_as(old system)
  claim if succeeds {
    system.plan is none and every _, site in system.sites { site.plan == SitePlan {} }
  }

  check_plan_exists(system)
  system.plan = none
  for _, edit site in system.sites { site.plan = SitePlan {} }
}

// Lists a planned link for one site, or takes the site off the list if `listed_link_hz` is none.
pub fn set_planned_link(edit system: System, id: Int, listed_link_hz: Hertz?) {
  claim succeeds
    == (has_a_plan(old system) and (old system).sites.has(id) and system.plan_is_lawful())

  // In a lawful plan, only the planned link that results can be in the way.
  claim if (old system).plan_is_lawful() {
    succeeds
      == (has_a_plan(old system)
        and (old system).sites.get(id) is some(site)
        and linked.is_in_a_link_band(listed_link_hz else site.details.link_hz)
        and (old system).plan_has_room_for(id, listed_link_hz else site.details.link_hz))
  }

  claim if succeeds {
    (old system).sites.get(id) is some(was)
      and system.sites.get(id) is some(site)
      and site.plan.listed_link_hz == listed_link_hz
      and site.planned_link_hz() == (listed_link_hz else was.details.link_hz)
      and site.plan.ready == (was.plan.ready and was.planned_link_hz() == site.planned_link_hz())
  }

  claim system.is_on_the_air_as(old system)
  claim changes_only(old system, system, id)

  check_plan_exists(system)
  was = site_of(system, id)
  system.sites[id] = without_stale_mark(was, with_listed_link(was, listed_link_hz))
  check_plan(system)
}

pub fn mark_site(edit system: System, id: Int, ready: Bool) {
  claim succeeds == (has_a_plan(old system) and (old system).sites.has(id))
  claim if succeeds and (old system).sites.get(id) is some(site) {
    system.sites.get(id) == Site { ..site, plan: SitePlan { ..site.plan, ready } }
  }

  claim changes_only(old system, system, id)
  claim if (old system).plan_is_lawful() { system.plan_is_lawful() }

  check_plan_exists(system)
  check_site_exists(system, id)
  system.sites[id].plan.ready = ready
}

// Puts the plan on the air, and removes it. Every site follows, whether or not it's ready.
pub fn cut_over(edit system: System) {
  claim succeeds
    == (has_a_plan(old system)
      and (old system).plan_is_lawful()
      and every _, site in (old system).sites {
        not site.details.enabled or not (old system).needs_retuning_after_cutover(site)
      })

  claim if succeeds { system.is_the_cutover_of(old system) }

  // The visits aren't wasted: once every enabled site is ready, nothing else is in the way.
  claim if (old system).is_valid()
      and (old system).plan is not none
      and (every _, site in (old system).sites { site.plan.ready or not site.details.enabled }) {
    succeeds
  }

  // No hilltop goes deaf unnoticed: one that wasn't ready is set just as it was, or else it's
  // disabled and needs retuning.
  claim if succeeds and (old system).is_valid() {
    every id, site in system.sites {
      (old system).sites.get(id) is some(was)
        and (was.plan.ready
          or (site.details.needs_retuning and not site.details.enabled)
          or (site.input_hz == was.input_hz
            and site.offset_hz == was.offset_hz
            and site.tone_hz == was.tone_hz
            and site.details == was.details))
    }
  }

  was = repeater_of(system)
  repeater = was.after(plan_of(system))

  // Only an edit by hand could have made a saved plan unlawful.
  check_plan(system)
  system.repeater = repeater
  system.plan = none
  for _, edit site in system.sites {
    link_hz = site.planned_link_hz()
    is_changed = repeater != was or link_hz != site.details.link_hz
    needs_retuning = not site.plan.ready and (is_changed or site.details.needs_retuning)
    details = SiteDetails { ..copy site.details, link_hz, needs_retuning }
    site = site_with_settings_of(repeater, details, SitePlan {})
  }

  in_the_way = system.sites.keys().filter(id => is_enabled_but_not_tuned(system.sites[id].details))
  if in_the_way.min() is some(site_id) { fail Refusal.cutover_held_up(site_id) }
}

// ## Terms for the claims

spec fn has_a_plan(system: System) -> Bool {
  system.repeater is not none and system.plan is not none
}

spec fn moves_planned_link(site: Site, details: SiteDetails) -> Bool {
  site.plan.listed_link_hz is none and details.link_hz != site.details.link_hz
}

spec fn has_another_enabled(system: System, id: Int) -> Bool {
  any other_id, other in system.sites { other_id != id and other.details.enabled }
}

spec fn changes_only(before: System, after: System, id: Int) -> Bool {
  after.repeater == before.repeater and after.plan == before.plan and every other: Int {
    other == id or after.sites.get(other) == before.sites.get(other)
  }
}

// ## Finding and making the parts of a system

pub fn repeater_of(system: System) -> Repeater { system.repeater else fail Refusal.no_such_system }

pub fn site_of(system: System, id: Int) -> Site {
  check_site_exists(system, id)
  system.sites[id]
}

fn plan_of(system: System) -> Plan {
  check_system_exists(system)
  system.plan else fail Refusal.no_plan
}

fn site_with_settings_of(repeater: Repeater, details: SiteDetails, plan: SitePlan) -> Site {
  Site {
    details,
    county_key: linked.county_key(details.county),
    input_hz: repeater.input_hz(),
    offset_hz: repeater.offset_hz,
    tone_hz: repeater.tone_hz,
    plan,
  }
}

fn with_listed_link(site: Site, listed_link_hz: Hertz?) -> Site {
  Site { ..copy site, plan: SitePlan { ..site.plan, listed_link_hz } }
}

// ## When a site loses its mark

// A mark is a trustee's word that a site is ready for the plan, as the two stood at the time. Every
// edit that alters a site or its plan asks here whether that word still holds. Otherwise a mark
// goes only when a trustee takes it back, or when the plan is dropped or cut over.
//
// `is_same_plan` is whether the planned pair and tone are as they were.
fn without_stale_mark(
  was: Site,
  take changed: Site,
  is_same_plan: Bool = true,
  sends_flag: Bool = false,
) -> Site {
  is_same_on_the_air = changed.input_hz == was.input_hz
    and changed.offset_hz == was.offset_hz
    and changed.tone_hz == was.tone_hz
    and changed.details.link_hz == was.details.link_hz
  is_same_in_the_plan = is_same_plan and changed.planned_link_hz() == was.planned_link_hz()

  // Only `sends_flag` shows a flag that's sent again. It's true of a new flag too, but that rests
  // on the route's reading of the request, which isn't proved. Comparing the two sites is what
  // proves that no mark outlasts a new flag.
  is_flagged = sends_flag or (changed.details.needs_retuning and not was.details.needs_retuning)

  changed.plan.ready =
    was.plan.ready and is_same_on_the_air and is_same_in_the_plan and not is_flagged
  changed
}

// ## Checks, which each fail with a Refusal

fn check_system_exists(system: System) {
  if system.repeater is none { fail Refusal.no_such_system }
}

fn check_site_exists(system: System, id: Int) {
  check_system_exists(system)
  if not system.sites.has(id) { fail Refusal.no_such_site }
}

fn check_plan_exists(system: System) {
  check_system_exists(system)
  if system.plan is none { fail Refusal.no_plan }
}

fn check_repeater(repeater: Repeater) {
  claim succeeds == (repeater.follows_the_band_plan() and tones.standard.has(repeater.tone_hz))

  band = bands.band_of(repeater.output_hz) else fail Refusal.output_in_no_band
  if not band.allows(repeater.offset_hz) { fail Refusal.offset_not_allowed }
  if not band.has(repeater.input_hz()) { fail Refusal.input_outside_band }
  if not tones.standard.has(repeater.tone_hz) { fail Refusal.tone_not_standard }
}

// A link or a pair is checked only when it's new, so that a system which was saved before these
// checks can be mended a link at a time.
fn check_new_link(repeater: Repeater, link_hz: Int) {
  if not bands.allows_a_link(link_hz) { fail Refusal.link_in_no_band }
  if is_on_pair(repeater, link_hz) { fail Refusal.link_on_repeater_pair }
}

fn check_new_pair(system: System, repeater: Repeater, link_of: pure fn(Site) -> Int) {
  in_the_way = system.sites.keys().filter(id => is_on_pair(repeater, link_of(system.sites[id])))
  if in_the_way.min() is some(site_id) { fail Refusal.pair_on_link(site_id) }
}

fn is_on_pair(repeater: Repeater, link_hz: Int) -> Bool {
  link_hz == repeater.output_hz or link_hz == repeater.input_hz()
}

// A site that's being changed may keep its own frequency, so its id is `own_id`.
fn check_link_is_free(system: System, link_hz: Int, own_id: Int?) {
  if system.sites.any((id, site) => id != own_id and site.details.link_hz == link_hz) {
    fail Refusal.link_frequency_taken
  }
}

fn check_enabled(system: System) {
  if not system.sites.any((_, site) => site.details.enabled) { fail Refusal.no_enabled_site }
}

fn check_tuned(details: SiteDetails) {
  if is_enabled_but_not_tuned(details) { fail Refusal.enabled_but_not_tuned }
}

fn is_enabled_but_not_tuned(details: SiteDetails) -> Bool {
  details.enabled and details.needs_retuning
}

// Judges all of a plan, with no allowance for an old link.
fn check_plan(system: System) {
  claim succeeds == (has_a_plan(system) and system.plan_is_lawful())

  planned = repeater_of(system).after(plan_of(system))
  check_repeater(planned)
  check_new_pair(system, planned, site => site.planned_link_hz())
  for id, site in system.sites {
    if not bands.allows_a_link(site.planned_link_hz()) { fail Refusal.link_in_no_band }
    if is_planned_for_another(system, site.planned_link_hz(), id) {
      fail Refusal.link_frequency_taken
    }
  }
}

fn check_link_suits_plan(system: System, link_hz: Int, own_id: Int?) {
  plan = system.plan else return
  if is_on_pair(repeater_of(system).after(plan), link_hz)
      or is_planned_for_another(system, link_hz, own_id) {
    fail Refusal.clashes_with_plan
  }
}

fn is_planned_for_another(system: System, link_hz: Int, own_id: Int?) -> Bool {
  system.sites.any((id, site) => id != own_id and site.planned_link_hz() == link_hz)
}
