// The status, the code and the wording that a client gets when a request is refused.

import error
import ./edits { Refusal }

pub fn error_for(refusal: Refusal) -> error.Error {
  (status, code, reason): (u16, error.Sentence, error.Sentence) = match refusal {
    :no_such_system => (404, "no_such_system", "there's no such system")
    :no_such_site => (404, "no_such_site", "this system has no such site")
    :no_plan => (404, "no_plan", "this system has no plan")
    :output_in_no_band =>
      (422, "output_in_no_band", "the output isn't in a band that has repeaters")
    :offset_not_allowed =>
      (422, "offset_not_allowed", "that offset isn't allowed on the output's band")
    :input_outside_band =>
      (422, "input_outside_band", "that offset would put the input outside the band")
    :tone_not_standard => (422, "tone_not_standard", "that tone isn't in the standard table")
    :link_in_no_band =>
      (422, "link_in_no_band", "a link has to be in a band that has repeaters, or above 1300 MHz")
    :link_frequency_taken =>
      (409, "link_frequency_taken", "another link in this system has that frequency")
    :link_on_repeater_pair =>
      (409, "link_on_repeater_pair", "a link can't be on its repeater's input or output")
    :pair_on_link(site_id) =>
      (409, "link_on_repeater_pair", "the link of site {site_id} is on that pair, so move it first")
    :clashes_with_plan =>
      (409, "clashes_with_plan", "the plan has that frequency for its pair or another link")
    :no_enabled_site => (409, "no_enabled_site", "a system needs at least one enabled site")
    :enabled_but_not_tuned => (409, "site_not_ready", "a site that needs retuning can't be enabled")
    :cutover_held_up(site_id) =>
      (409, "site_not_ready", "site {site_id} isn't ready, so mark it or disable it first")
    :too_many_sites => (409, "too_many_sites", "a system may have at most {edits.max_sites} sites")
  }

  error.new(status, reason, code)
}

// This isn't a Refusal, since it's about the whole club, and an edit sees only one system.
pub fn too_many_systems(max_systems: Int) -> error.Error {
  error.conflict("the club may have at most {max_systems} systems", code: "too_many_systems")
}
