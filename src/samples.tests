// Values for the tests that need no server.
import ./bands { Hertz }
import ./linked { Repeater, Site, SiteDetails, System }

pub fn sample_repeater() -> Repeater {
  Repeater { name: "W7ABC", output_hz: 146_940_000, offset_hz: -600_000, tone_hz: 100.0 }
}

pub fn sample_details(link_hz: Hertz, enabled: Bool = true) -> SiteDetails {
  SiteDetails {
    location: "Bald Hill",
    county: "King",
    antenna: "Four dipoles",
    link_path: "Yagi to the main site",
    link_hz,
    enabled,
  }
}

// Site 1 is enabled, and site 2 isn't.
pub fn sample_system() -> System {
  var system = System { repeater: sample_repeater() }
  for (id, link_hz, enabled) in [(1, 420_100_000, true), (2, 420_200_000, false)] {
    details = sample_details(link_hz, enabled)
    system.sites[id] = Site {
      details,
      county_key: "king",
      input_hz: 146_340_000,
      offset_hz: -600_000,
      tone_hz: 100.0,
    }
  }

  system
}
