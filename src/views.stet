// A system as replies show it.

import format { Flat }
import json { Json }
import server/row_ids { Id }
import ./access { Repeaters, Sites }
import ./bands
import ./linked { Plan, Repeater, Site, SiteDetails, System }
import ./tones { Tone }

pub data SystemView { repeater: Flat<RepeaterView>, sites: List<SiteView>, plan: PlanView? }
pub SystemView is Json { writes_null = true }

pub data RepeaterView is Json {
  id: Id<Repeaters>,
  name: Text,
  band: Text?,
  output_hz: Int,
  offset_hz: Int,
  input_hz: Int,
  tone_hz: Tone,
}

pub data SiteView is Json {
  id: Id<Sites>,
  location: Text,
  county: Text,
  antenna: Text,
  link_path: Text,
  link_hz: Int,
  enabled: Bool,
  needs_retuning: Bool,
  input_hz: Int,
  offset_hz: Int,
  tone_hz: Tone,
}

pub data PlanView is Json {
  band: Text?,
  output_hz: Int,
  offset_hz: Int,
  input_hz: Int,
  tone_hz: Tone,
  sites: List<PlannedSiteView>,
}

pub PlanView is row_ids.Searchable { skip band }

pub data PlannedSiteView is Json { site_id: Id<Sites>, link_hz: Int, ready: Bool }

pub fn of_system(id: Int, system: System) -> SystemView {
  repeater = system.repeater else panic("only a system that exists is shown")
  SystemView {
    repeater: Flat(of_repeater(id, repeater)),
    sites: system.sites.map((site_id, site) => of_site(site_id, site)),
    plan: system.plan.map(plan => of_plan(repeater.after(plan), system.sites)),
  }
}

pub fn of_repeater(id: Int, repeater: Repeater) -> RepeaterView {
  RepeaterView {
    id: Id<Repeaters>(id),
    name: repeater.name,
    band: bands.band_of(repeater.output_hz)?.label,
    output_hz: repeater.output_hz,
    offset_hz: repeater.offset_hz,
    input_hz: repeater.input_hz(),
    tone_hz: repeater.tone_hz,
  }
}

pub fn of_site(id: Int, site: Site) -> SiteView {
  SiteView {
    id: Id<Sites>(id),
    location: site.details.location,
    county: site.details.county,
    antenna: site.details.antenna,
    link_path: site.details.link_path,
    link_hz: site.details.link_hz,
    enabled: site.details.enabled,
    needs_retuning: site.details.needs_retuning,
    input_hz: site.input_hz,
    offset_hz: site.offset_hz,
    tone_hz: site.tone_hz,
  }
}

fn of_plan(planned: Repeater, sites: Map<Int, Site>) -> PlanView {
  PlanView {
    band: bands.band_of(planned.output_hz)?.label,
    output_hz: planned.output_hz,
    offset_hz: planned.offset_hz,
    input_hz: planned.input_hz(),
    tone_hz: planned.tone_hz,
    sites: sites.map((id, site) => PlannedSiteView {
      site_id: Id<Sites>(id),
      link_hz: site.planned_link_hz(),
      ready: site.plan.ready,
    }),
  }
}
