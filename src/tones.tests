import ./edits
import ./linked { Repeater }
import ./samples { sample_details, sample_repeater }

expect standard.size == 50 and standard.first() == 67.0 and standard.last() == 254.1

test "each tone is 1% to 4% above the one before" {
  for at in 1..standard.size {
    (lower, higher) = (standard[at - 1].units, standard[at].units)
    expect lower * 101 < higher * 100 < lower * 104
  }
}

// The table again, in tenths of a hertz, and in its historical groups so that it isn't a paste of
// the other. Don't derive either from the other.
const group_a: List<Int> = [
  670, 770, 885, 1000, 1072, 1148, 1230, 1318, 1413, 1514, 1622, 1738, 1862, 2035, 2181, 2336, 2503,
]

const group_b: List<Int> = [
  719, 825, 948, 1035, 1109, 1188, 1273, 1365, 1462, 1567, 1679, 1799, 1928, 2107, 2257, 2418,
]

const group_c: List<Int> = [744, 797, 854, 915]

const added_later: List<Int> = [
  693, 974, 1598, 1655, 1713, 1773, 1835, 1899, 1966, 1995, 2065, 2291, 2541,
]

fn is_accepted(tone_hz: Tone) -> Bool {
  repeater = Repeater { ..sample_repeater(), tone_hz }
  _ = edits.new_system(repeater, [sample_details(420_100_000)]) catch _ { return false }
  true
}

test "a system may have each of the 50 tones, and no other from 0 to 999.9 Hz" {
  var accepted = List<Int>()
  for tenths in 0..10_000 {
    if is_accepted(Tone.units(tenths)) { accepted.push(tenths) }
  }

  expect accepted == (group_a + group_b + group_c + added_later).sorted()
}
