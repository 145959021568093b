// What's proved of every change to a system, whichever route makes it.

import error
import ./edits { Refusal }
import ./linked { System }

// A trustee's word on whether a site is ready.
pub data Mark { site_id: Int, ready: Bool }

// Makes `change`, and then applies any `mark`. The claims are proved for each change that the
// program passes, so a new route that could break one doesn't get past the prover.
pub fn keep_rules(
  edit system: System,
  mark: Mark?,
  change: pure fn(edit System) fails Refusal | error.Error,
) {
  // A valid system stays valid. Each part has its own claim, so that a failed proof names it.
  claim if succeeds and (old system).is_valid() { system.sites_share_the_input() }
  claim if succeeds and (old system).is_valid() { system.sites_share_a_standard_tone() }
  claim if succeeds and (old system).is_valid() { system.follows_the_band_plan() }
  claim if succeeds and (old system).is_valid() { system.links_are_apart() }
  claim if succeeds and (old system).is_valid() { system.has_an_enabled_site() }
  claim if succeeds and (old system).is_valid() { system.enabled_sites_are_tuned() }
  claim if succeeds and (old system).is_valid() { system.plan_is_lawful() }

  // A change is to the repeater or to one site, unless it adds or removes the whole system, or is
  // exactly the cutover of the plan that was saved.
  claim if succeeds
      and (old system).repeater is not none
      and system.repeater is not none
      and not system.is_the_cutover_of(old system) {
    if system.repeater == (old system).repeater {
      differ_in_one_site_at_most(old system, system)
    } else {
      every id: Int { has_the_same_details(old system, system, id) }
    }
  }

  // No change takes a system past 100 sites. That's README.md's number, and not `edits.max_sites`,
  // so that a slip there is noticed.
  claim if succeeds and (old system).sites.size <= 100 { system.sites.size <= 100 }

  // A site that's added or changed is filed for searches under its county, whatever was stored
  // before. Its part in the plan doesn't count as a change.
  claim if succeeds {
    every id, site in system.sites {
      site.has_its_county_key()
        or ((old system).sites.get(id) is some(was) and site.is_on_the_air_as(was))
    }
  }

  // A link is on the repeater's pair only if neither the link nor the pair has changed.
  claim if succeeds and system.repeater is some(repeater) {
    every id, site in system.sites {
      repeater.is_clear_of(site.details.link_hz)
        or ((old system).has_link(id, site.details.link_hz)
          and (old system).has_the_pair_of(repeater))
    }
  }

  // No change starts a link jamming the system's own receivers, or competing with its transmitter.
  claim if succeeds and (old system).is_valid() and (old system).is_free_of_jamming() {
    system.is_free_of_jamming()
  }

  // A link is outside the bands only if it hasn't changed.
  claim if succeeds {
    every id, site in system.sites {
      linked.is_in_a_link_band(site.details.link_hz)
        or (old system).has_link(id, site.details.link_hz)
    }
  }

  // Unless a site is being marked, it's ready only if it already was, for the same plan and with
  // the same pair, tone and link on the air.
  claim if succeeds {
    every id, site in system.sites {
      if site.plan.ready {
        mark == Mark { site_id: id, ready: true }
          or ((old system).sites.get(id) is some(was)
            and was.plan.ready
            and system.plan == (old system).plan
            and was.planned_link_hz() == site.planned_link_hz()
            and site.is_tuned_as(was))
      }
    }
  }

  // Nor does a mark outlast a new `needs_retuning` flag, which the cutover would then clear.
  claim if succeeds {
    every id, site in system.sites {
      if site.plan.ready and site.details.needs_retuning {
        mark == Mark { site_id: id, ready: true }
          or ((old system).sites.get(id) is some(was) and was.details.needs_retuning)
      }
    }
  }

  // A site that's being marked or unmarked ends up as the trustee said.
  claim if succeeds and mark is some(given) {
    system.sites.get(given.site_id)?.plan.ready == given.ready
  }

  // A change that gives a system a plan, or a different one, alters nothing on the air.
  claim if succeeds and system.plan is not none and system.plan != (old system).plan {
    system.is_on_the_air_as(old system)
  }

  // Nor does one that alters what a plan lists for a site, unless it ends the plan.
  claim if succeeds and system.plan is not none {
    every id, site in system.sites {
      if (old system).sites.get(id) is some(was)
          and site.plan.listed_link_hz != was.plan.listed_link_hz {
        system.is_on_the_air_as(old system)
      }
    }
  }

  change(edit system)

  // `mark_site` claims to leave a lawful plan only if it's given one. This step says that it is,
  // which shortens the prover's search.
  prove if (old system).is_valid() { system.plan_is_lawful() }
  if mark is some(given) { edits.mark_site(edit system, given.site_id, given.ready) }
}

// This is false of a site that only one of the two has.
spec fn has_the_same_details(before: System, after: System, id: Int) -> Bool {
  before.sites.get(id)?.details == after.sites.get(id)?.details
}

spec fn differ_in_one_site_at_most(before: System, after: System) -> Bool {
  every id: Int {
    every other: Int {
      id == other
        or has_the_same_details(before, after, id)
        or has_the_same_details(before, after, other)
    }
  }
}
