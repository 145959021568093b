// Loads and saves a system as one record.

import error
import sql { Row }
import server/db { Tx }
import server/db_group
import server/row
import ./access { Member, Trustee }
import ./edits { Refusal }
import ./linked { Plan, Repeater, Site, System }

// A trustee's word on whether a site is ready.
pub data Mark { site_id: Int, ready: Bool }

// Locks the system, calls `change` on it, and saves the difference. Returns the system as it's now
// stored. A system that doesn't exist is given as an empty one, so this also creates and deletes.
// Only `mark` can make a site ready. It's applied last, so it's for what `change` leaves planned.
pub fn update(
  trustee: Trustee,
  edit tx: Tx,
  id: Int,
  mark: Mark? = none,
  change: pure fn(edit System) fails Refusal | error.Error,
) -> System {
  access.hold_account(trustee, edit tx)
  key = db_group.key(["{id}"])
  (_, saved) = db_group.update(edit tx, key, System {}, tables_of, System.is_valid, system => {
    // `keep_rules` gets what was loaded and leaves what's saved, so no edit goes around its claims.
    claim before keep_rules(given, given_mark, _) { given == old system and given_mark == mark }
    claim if succeeds {
      any keep_rules(kept, _, _) returned _ { kept == system }
    }

    keep_rules(edit system, mark, change)
  }) catch Refusal(refusal) {
    fail error_for(refusal)
  }

  saved
}

fn tables_of(edit system: System, edit tables: db_group.Tables) {
  tables.row("repeater (id)", edit system.repeater)
  tables.rows("site (repeater_id, id)", edit system.sites)
  tables.row("plan (repeater_id)", edit system.plan)
}

// These claims are proved for each change that the program passes, so a new route that could break
// one doesn't get past the prover. The first five are rules 1 to 5 of NOTES.md.
fn keep_rules(
  edit system: System,
  mark: Mark?,
  change: pure fn(edit System) fails Refusal | error.Error,
) {
  claim if succeeds and (old system).is_valid() { system.sites_share_the_input() }
  claim if succeeds and (old system).is_valid() { system.sites_share_a_standard_tone() }
  claim if succeeds and (old system).is_valid() { system.follows_the_band_plan() }
  claim if succeeds and (old system).is_valid() { system.links_are_apart() }
  claim if succeeds and (old system).is_valid() { system.has_an_enabled_site() }

  // Rule 6: a change is to the repeater or to one site, unless it adds or removes the whole system,
  // or is exactly the cutover of the plan that was saved.
  claim if succeeds
      and (old system).repeater is not none
      and system.repeater is not none
      and not system.is_the_cutover_of(old system) {
    if system.repeater == (old system).repeater {
      differ_in_one_site_at_most(old system, system)
    } else {
      every id: Int { has_the_same_details(old system, system, id) }
    }
  }

  // The quota, by README.md's number.
  claim if succeeds and (old system).sites.size <= 100 { system.sites.size <= 100 }

  // Rule 8: a site that's added or changed has its county's key, whatever was stored before. Its
  // part in the plan doesn't count as a change.
  claim if succeeds {
    every id, site in system.sites {
      site.has_its_county_key()
        or ((old system).sites.get(id) is some(was) and site.is_on_the_air_as(was))
    }
  }

  // Rule 11: a link is on the repeater's pair only if neither the link nor the pair has changed.
  claim if succeeds and system.repeater is some(repeater) {
    every id, site in system.sites {
      repeater.is_clear_of(site.details.link_hz)
        or ((old system).has_link(id, site.details.link_hz)
          and (old system).has_the_pair_of(repeater))
    }
  }

  // The harm that it's there to prevent.
  claim if succeeds and (old system).is_valid() and (old system).is_free_of_jamming() {
    system.is_free_of_jamming()
  }

  // Rule 12: a link is outside the bands only if it hasn't changed.
  claim if succeeds {
    every id, site in system.sites {
      linked.is_in_a_link_band(site.details.link_hz)
        or (old system).has_link(id, site.details.link_hz)
    }
  }

  // Rule 14.
  claim if succeeds and (old system).is_valid() { system.plan_is_lawful() }

  // Rule 15: unless a site is being marked, it's ready only if it already was, for the same plan
  // and with the same pair, tone and link on the air.
  claim if succeeds {
    every id, site in system.sites {
      if site.plan.ready {
        mark == Mark { site_id: id, ready: true }
          or ((old system).sites.get(id) is some(was)
            and was.plan.ready
            and system.plan == (old system).plan
            and was.planned_link_hz() == site.planned_link_hz()
            and site.is_tuned_as(was))
      }
    }
  }

  // Nor does a mark outlast a new flag, which the cutover would then clear.
  claim if succeeds {
    every id, site in system.sites {
      if site.plan.ready and site.details.needs_retuning {
        mark == Mark { site_id: id, ready: true }
          or ((old system).sites.get(id) is some(was) and was.details.needs_retuning)
      }
    }
  }

  claim if succeeds and mark is some(given) {
    system.sites.get(given.site_id)?.plan.ready == given.ready
  }

  // Rule 16.
  claim if succeeds and (old system).is_valid() { system.enabled_sites_are_tuned() }

  // Rule 17: a change that gives a system a plan, or a different one, alters nothing on the air.
  claim if succeeds and system.plan is not none and system.plan != (old system).plan {
    system.is_on_the_air_as(old system)
  }

  // Nor does one that alters what a plan lists for a site, unless it ends the plan.
  claim if succeeds and system.plan is not none {
    every id, site in system.sites {
      if (old system).sites.get(id) is some(was)
          and site.plan.listed_link_hz != was.plan.listed_link_hz {
        system.is_on_the_air_as(old system)
      }
    }
  }

  change(edit system)
  prove if (old system).is_valid() { system.plan_is_lawful() }
  if mark is some(given) { edits.mark_site(edit system, given.site_id, given.ready) }
}

// This is false of a site that only one of the two has.
spec fn has_the_same_details(before: System, after: System, id: Int) -> Bool {
  before.sites.get(id)?.details == after.sites.get(id)?.details
}

spec fn differ_in_one_site_at_most(before: System, after: System) -> Bool {
  every id: Int {
    every other: Int {
      id == other
        or has_the_same_details(before, after, id)
        or has_the_same_details(before, after, other)
    }
  }
}

fn error_for(refusal: Refusal) -> error.Error {
  (status, code, reason): (u16, error.Sentence, error.Sentence) = match refusal {
    :no_such_system => (404, "no_such_system", "there's no such system")
    :no_such_site => (404, "no_such_site", "this system has no such site")
    :no_plan => (404, "no_plan", "this system has no plan")
    :output_in_no_band =>
      (422, "output_in_no_band", "the output isn't in a band that has repeaters")
    :offset_not_allowed =>
      (422, "offset_not_allowed", "that offset isn't allowed on the output's band")
    :input_outside_band =>
      (422, "input_outside_band", "that offset would put the input outside the band")
    :tone_not_standard => (422, "tone_not_standard", "that tone isn't in the standard table")
    :link_in_no_band =>
      (422, "link_in_no_band", "a link has to be in a band that has repeaters, or above 1300 MHz")
    :link_frequency_taken =>
      (409, "link_frequency_taken", "another link in this system has that frequency")
    :link_on_repeater_pair =>
      (409, "link_on_repeater_pair", "a link can't be on its repeater's input or output")
    :pair_on_link(site_id) =>
      (409, "link_on_repeater_pair", "the link of site {site_id} is on that pair, so move it first")
    :clashes_with_plan =>
      (409, "clashes_with_plan", "the plan has that frequency for its pair or another link")
    :no_enabled_site => (409, "no_enabled_site", "a system needs at least one enabled site")
    :enabled_but_not_tuned => (409, "site_not_ready", "a site that needs retuning can't be enabled")
    :cutover_held_up(site_id) =>
      (409, "site_not_ready", "site {site_id} isn't ready, so mark it or disable it first")
    :too_many_sites => (409, "too_many_sites", "a system may have at most {edits.max_sites} sites")
  }

  error.new(status, reason, code)
}

// A quota, since the coordinator's listing is built in memory.
const max_systems = 200

// Reserves the id for a new system, if there's room for one.
pub fn next_id(trustee: Trustee, edit tx: Tx) -> Int {
  count = row.required(tx.one<Int>("select count(*) from {access.repeaters_for_trustee(trustee)}"))
  if count >= max_systems {
    fail error.conflict("the club may have at most {max_systems} systems", code: "too_many_systems")
  }

  db_group.next_id(edit tx, "repeater (id)")
}

data SiteRow is Row { id: Int, site: Site }

// Reads a system without locking it, so `tx` has to be a snapshot.
pub fn load(member: Member, edit tx: Tx, id: Int) -> System {
  repeater = tx.one<Repeater>("select * from {access.repeaters(member)} where id = {id}")
    else fail error_for(:no_such_system)
  rows =
    tx.all<SiteRow>("select * from {access.sites(member)} where repeater_id = {id} order by id")
  plan = tx.one<Plan>("select * from {access.plans(member)} where repeater_id = {id}")
  System { repeater, sites: Map.of(rows, found => (found.id, copy found.site)), plan }
}
