import ./samples { sample_repeater, sample_system }

expect System {}.is_valid() and sample_system().is_valid()

fn is_valid_after(damage: fn(edit System)) -> Bool {
  var system = sample_system()
  damage(edit system)
  system.is_valid()
}

test "a site that's out of step isn't valid, even a disabled one" {
  id = each(1, 2)
  expect not is_valid_after(system => system.sites[id].input_hz += 1)
  expect not is_valid_after(system => system.sites[id].offset_hz = 600_000)
  expect not is_valid_after(system => system.sites[id].tone_hz = 103.5)
}

test "a shared tone still has to be a standard one" {
  expect not is_valid_after(system => {
    system.repeater = Repeater { ..sample_repeater(), tone_hz: 100.1 }
    for id in [1, 2] { system.sites[id].tone_hz = 100.1 }
  })
}

test "a pair has to follow the band plan" {
  (output_hz, offset_hz) = each(
    (146_940_000, -5_000_000),  // another band's offset
    (146_940_000, 0),
    (147_900_000, 600_000),   // an input above the band
    (162_550_000, -600_000),  // no band
  )

  expect not is_valid_after(system => {
    system.repeater = Repeater { ..sample_repeater(), output_hz, offset_hz }
    for id in [1, 2] {
      system.sites[id].input_hz = output_hz + offset_hz
      system.sites[id].offset_hz = offset_hz
    }
  })
}

expect not is_valid_after(system => system.sites[2].details.link_hz = 420_100_000)
expect not is_valid_after(system => system.sites[1].details.enabled = false)
expect not is_valid_after(system => system.sites[1].details.needs_retuning = true)
expect is_valid_after(system => system.sites[2].details.needs_retuning = true)
expect not is_valid_after(system => system.sites.clear())
expect not is_valid_after(system => system.repeater = none)

fn is_valid_with_a_plan(damage: fn(edit System)) -> Bool {
  is_valid_after(system => {
    system.plan = Plan { output_hz: 442_200_000, offset_hz: 5_000_000, tone_hz: 67.0 }
    damage(edit system)
  })
}

test "a plan has to be lawful, whether a link is listed or follows the one on the air" {
  expect is_valid_with_a_plan(system => system.sites[2].plan.listed_link_hz = 146_940_000)
  for link_hz in [420, 420_100_000, 442_200_000, 447_200_000] {
    expect not is_valid_with_a_plan(system => system.sites[2].plan.listed_link_hz = link_hz)
    expect not is_valid_with_a_plan(system => system.sites[2].details.link_hz = link_hz)
  }

  plan = Plan { output_hz: 442_200_000, offset_hz: 5_000_000, tone_hz: 67.0 }
  expect not is_valid_after(system => system.plan = Plan { ..plan, offset_hz: 600_000 })
  expect not is_valid_after(system => system.plan = Plan { ..plan, tone_hz: 100.1 })
  expect not System { plan }.is_valid()
}
