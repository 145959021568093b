// A linked system, which is a repeater and all of its receiver sites, and the rules that it keeps.
// The rules are written from SPEC.md and NOTES.md, apart from the edits that they judge. Don't
// merge the two.

import json { Json }
import sql { Row }
import unicode
import ./bands { Hertz, Offset }
import ./tones { Tone }

pub type Label = Text
  where it.char_count() <= 100 and not unicode.trim(it).is_empty(),
    "must have 1 to 100 characters, and can't be blank"

// What the trustee says about the transmitter.
pub data Repeater is Json, Row { name: Label, output_hz: Hertz, offset_hz: Offset, tone_hz: Tone }

// What the trustee says about a site. It has none of the shared settings, so no request can.
pub data SiteDetails is Json, Row {
  location: Label,
  county: Label,
  antenna: Label,
  link_path: Label,
  link_hz: Hertz,
  enabled: Bool = true,
  needs_retuning: Bool = false,
}

pub data Site is Row {
  details: SiteDetails,
  county_key: Text,  // what a search compares, from `county_key`

  // The site's copy of the shared settings.
  input_hz: Int,
  offset_hz: Offset,
  tone_hz: Tone,

  plan: SitePlan = SitePlan {},
}

// The pair and the tone that a system will have after its cutover.
pub data Plan is Json, Row { output_hz: Hertz, offset_hz: Offset, tone_hz: Tone }

// A site's part in its system's plan. It's kept with the site, so that it goes when the site does.
pub data SitePlan is Row { listed_link_hz: Hertz? = none, ready: Bool = false }

// Two spellings of a county have one key if they differ only in case, in zero-width spaces, in the
// kind or amount of white space, in the kind of apostrophe, or in how an accent was typed.
//
// Keys are stored, so a change here needs a migration. "fold_county_keys" has the same steps, from
// `name_key` on.
pub fn county_key(county: Str) -> Text {
  folded = unicode.name_key(county)
    .replace("\u{200b}", "")
    .replace("\u{2018}", "'")
    .replace("\u{2019}", "'")
    .replace("\u{2bb}", "'")
    .replace("\u{2bc}", "'")

  // A zero-width space may have parted an accent from its letter.
  unicode.nfc(unicode.words(folded).join(" "))
}

// A system that doesn't exist has no repeater and no sites. The sites' keys are their ids.
pub data System { repeater: Repeater? = none, sites: Map<Int, Site> = Map(), plan: Plan? = none }

pub fn Repeater.input_hz(self) -> Int { @output_hz + @offset_hz }

pub fn Repeater.after(self, plan: Plan) -> Repeater {
  Repeater {
    name: @name,
    output_hz: plan.output_hz,
    offset_hz: plan.offset_hz,
    tone_hz: plan.tone_hz,
  }
}

pub fn Site.planned_link_hz(self) -> Hertz { @plan.listed_link_hz else @details.link_hz }

// ## The rules

pub fn System.is_valid(self) -> Bool {
  @sites_share_the_input()
    and @sites_share_a_standard_tone()
    and @follows_the_band_plan()
    and @links_are_apart()
    and @has_an_enabled_site()
    and @enabled_sites_are_tuned()
    and @plan_is_lawful()
}

pub fn System.sites_share_the_input(self) -> Bool {
  repeater = @repeater else return @sites.is_empty()
  every _, site in @sites {
    site.input_hz == repeater.output_hz + repeater.offset_hz
      and site.offset_hz == repeater.offset_hz
  }
}

pub fn System.sites_share_a_standard_tone(self) -> Bool {
  repeater = @repeater else return true
  tones.standard.has(repeater.tone_hz)
    and every _, site in @sites { site.tone_hz == repeater.tone_hz }
}

pub fn System.follows_the_band_plan(self) -> Bool {
  repeater = @repeater else return true
  repeater.follows_the_band_plan()
}

pub fn Repeater.follows_the_band_plan(self) -> Bool {
  band = bands.band_of(@output_hz) else return false
  band.allows(@offset_hz) and band.low_hz <= @output_hz + @offset_hz <= band.high_hz
}

// A disabled site's link counts, so that enabling a site can never make two clash.
pub fn System.links_are_apart(self) -> Bool {
  every id, site in @sites {
    every other_id, other in @sites {
      id == other_id or site.details.link_hz != other.details.link_hz
    }
  }
}

pub fn System.has_an_enabled_site(self) -> Bool {
  @repeater is none or any _, site in @sites { site.details.enabled }
}

pub fn System.enabled_sites_are_tuned(self) -> Bool {
  every _, site in @sites { site.details.is_tuned_or_disabled() }
}

pub fn SiteDetails.is_tuned_or_disabled(self) -> Bool { not @needs_retuning or not @enabled }

// A plan is judged by itself, and not against what's on the air.
pub fn System.plan_is_lawful(self) -> Bool {
  plan = @plan else return true
  repeater = @repeater else return false
  planned = repeater.after(plan)
  planned.follows_the_band_plan()
    and tones.standard.has(plan.tone_hz)
    and (every _, site in @sites { planned.may_have_link(site.planned_link_hz()) })
    and every id, site in @sites {
      every other_id, other in @sites {
        id == other_id or site.planned_link_hz() != other.planned_link_hz()
      }
    }
}

// Searches rest on this. It isn't part of `is_valid`, since a key that an edit by hand has left
// stale shouldn't stop a trustee from changing the other sites.
pub spec fn Site.has_its_county_key(self) -> Bool { @county_key == county_key(@details.county) }

// ## The rules for a link's frequency
// These judge a change or a plan, and `is_valid` doesn't ask them of the links on the air. A system
// that was saved before them may break them, and `is_valid` would then refuse every change that
// didn't mend all its links at once.

pub fn Repeater.is_clear_of(self, link_hz: Int) -> Bool {
  link_hz != @output_hz and link_hz != @output_hz + @offset_hz
}

// This has README.md's numbers, and not those of src/bands.stet, so that a slip there is noticed.
pub fn is_in_a_link_band(hz: Int) -> Bool {
  28_000_000 <= hz <= 29_700_000
    or 50_000_000 <= hz <= 54_000_000
    or 144_000_000 <= hz <= 148_000_000
    or 222_000_000 <= hz <= 225_000_000
    or 420_000_000 <= hz <= 450_000_000
    or 902_000_000 <= hz <= 928_000_000
    or 1_240_000_000 <= hz <= 1_300_000_000
    or hz > 1_300_000_000
}

pub fn Repeater.may_have_link(self, link_hz: Int) -> Bool {
  is_in_a_link_band(link_hz) and @is_clear_of(link_hz)
}

pub spec fn System.has_the_pair_of(self, other: Repeater) -> Bool {
  @repeater?.output_hz == other.output_hz and @repeater?.offset_hz == other.offset_hz
}

pub spec fn System.has_link(self, id: Int, link_hz: Int) -> Bool {
  @sites.get(id) is some(site) and site.details.link_hz == link_hz
}

// No site hears a link in place of its users, and no link has to compete with the transmitter.
pub spec fn System.is_free_of_jamming(self) -> Bool {
  every _, site in @sites {
    @repeater?.output_hz != site.details.link_hz
      and every _, listener in @sites { listener.input_hz != site.details.link_hz }
  }
}

// ## The rules for a plan

// Site `id`, or a new site if that's none, could have this planned link.
pub spec fn System.plan_has_room_for(self, id: Int?, link_hz: Int) -> Bool {
  plan = @plan else return true
  link_hz != plan.output_hz
    and link_hz != plan.output_hz + plan.offset_hz
    and every other_id, other in @sites { other_id == id or other.planned_link_hz() != link_hz }
}

// The two have the same pair, tone and link on the air.
pub spec fn Site.is_tuned_as(self, other: Site) -> Bool {
  @input_hz == other.input_hz
    and @offset_hz == other.offset_hz
    and @tone_hz == other.tone_hz
    and @details.link_hz == other.details.link_hz
}

// The two differ in nothing but their part in the plan.
pub spec fn Site.is_on_the_air_as(self, other: Site) -> Bool {
  @details == other.details
    and @county_key == other.county_key
    and @input_hz == other.input_hz
    and @offset_hz == other.offset_hz
    and @tone_hz == other.tone_hz
}

pub spec fn System.is_on_the_air_as(self, other: System) -> Bool {
  @repeater == other.repeater
    and (every id, _ in other.sites { @sites.has(id) })
    and every id, site in @sites {
      other.sites.get(id) is some(was) and site.is_on_the_air_as(was)
    }
}

pub spec fn Repeater.is_set_to(self, plan: Plan) -> Bool {
  @output_hz == plan.output_hz and @offset_hz == plan.offset_hz and @tone_hz == plan.tone_hz
}

pub spec fn System.needs_retuning_after_cutover(self, site: Site) -> Bool {
  plan = @plan else return false
  repeater = @repeater else return false
  if site.plan.ready { return false }
  if not repeater.is_set_to(plan) or site.planned_link_hz() != site.details.link_hz { return true }
  site.details.needs_retuning
}

// It has the same sites as `before`, with that system's plan on the air, and no plan of its own.
pub spec fn System.is_the_cutover_of(self, before: System) -> Bool {
  plan = before.plan else return false
  repeater = @repeater else return false
  repeater.is_set_to(plan)
    and before.repeater?.name == repeater.name
    and @plan is none
    and (every id, _ in before.sites { @sites.has(id) })
    and every id, site in @sites {
      before.sites.get(id) is some(was)
        and site.plan == SitePlan {}
        and site.details == SiteDetails {
          ..was.details,
          link_hz: was.planned_link_hz(),
          needs_retuning: before.needs_retuning_after_cutover(was),
        }
    }
}

// ## What the rules come to

// The rules read the band plan from src/bands.stet, as the edits do. This repeats README.md's
// table, in kHz, so that a slip in that file is noticed.
pub proof fn the_band_plan_is_as_published(repeater: Repeater) {
  claim repeater.follows_the_band_plan()
    == (repeater.has_a_pair_of(28_000, 29_700, [-100])
      or repeater.has_a_pair_of(50_000, 54_000, [-500, -1_000, -1_700])
      or repeater.has_a_pair_of(144_000, 148_000, [-600, 600])
      or repeater.has_a_pair_of(222_000, 225_000, [-1_600])
      or repeater.has_a_pair_of(420_000, 450_000, [-5_000, 5_000])
      or repeater.has_a_pair_of(902_000, 928_000, [-12_000, -25_000])
      or repeater.has_a_pair_of(1_240_000, 1_300_000, [-12_000, -20_000]))
}

spec fn Repeater.has_a_pair_of(self, low_khz: Int, high_khz: Int, offsets_khz: [Int]) -> Bool {
  low_khz * 1_000 <= @output_hz <= high_khz * 1_000
    and low_khz * 1_000 <= @output_hz + @offset_hz <= high_khz * 1_000
    and any offset_khz in offsets_khz { @offset_hz == offset_khz * 1_000 }
}

// A radio that's set as the repeater says is heard by some site, and no site listens to the
// transmitter itself, which would hold the repeater on the air for good.
pub proof fn a_valid_system_works_on_the_air(system: System) {
  require system.is_valid()

  claim if system.repeater is some(repeater) {
    any _, site in system.sites {
      site.details.enabled
        and site.input_hz == repeater.input_hz()
        and site.tone_hz == repeater.tone_hz
    }
  }

  claim if system.repeater is some(repeater) {
    every _, site in system.sites { site.input_hz != repeater.output_hz }
  }
}

// A link isn't among the aircraft's channels, and one of up to 24 GHz that's typed in kHz or in MHz
// doesn't pass for another.
pub proof fn the_link_bands_catch_slips(hz: Hertz) {
  require is_in_a_link_band(hz)

  claim not (108_000_000 <= hz <= 137_000_000)
  claim if hz <= 24_000_000_000 {
    not is_in_a_link_band(hz / 1_000) and not is_in_a_link_band(hz / 1_000_000)
  }
}
