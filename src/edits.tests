import ./samples { sample_details, sample_repeater }

fn with_pair(output_hz: bands.Hertz, offset_hz: bands.Offset) -> System {
  new_system(Repeater { ..sample_repeater(), output_hz, offset_hz }, [sample_details(420_100_000)])
}

test "a new system's sites copy the shared settings" {
  system = new_system(sample_repeater(), [
    sample_details(420_100_000, enabled: false),
    sample_details(420_200_000),
  ])
  expect system.sites.values().map(site => site.details.link_hz) == [420_100_000, 420_200_000]
  for _, site in system.sites {
    expect (site.input_hz, site.offset_hz) == (146_340_000, -600_000) and site.tone_hz == 100.0
  }
}

expect with_pair(162_550_000, -600_000) fails :output_in_no_band
expect with_pair(146_940_000, -5_000_000) fails :offset_not_allowed
expect with_pair(147_400_000, 600_000).is_valid()
expect with_pair(147_400_001, 600_000) fails :input_outside_band
expect with_pair(144_600_000, -600_000).is_valid()
expect with_pair(144_599_999, -600_000) fails :input_outside_band

test "a new system needs a standard tone, an enabled site, and links that are apart" {
  (repeater, on, off) =
    (sample_repeater(), sample_details(420_100_000), sample_details(420_100_000, enabled: false))
  expect new_system(Repeater { ..copy repeater, tone_hz: 100.1 }, [on]) fails :tone_not_standard
  expect new_system(repeater, []) fails :no_enabled_site
  expect new_system(repeater, [off]) fails :no_enabled_site
  expect new_system(repeater, [off, on]) fails :link_frequency_taken
}

test "a system may have 100 sites" {
  var system = new_system(sample_repeater(), [sample_details(420_100_000)])
  for n in 2..=100 {
    add_site(edit system, sample_details(420_000_000 + n * 100_000))
  }

  expect add_site(edit system, sample_details(430_100_000)) fails :too_many_sites
}
