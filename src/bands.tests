const plan: List<(Text, Int, Int, List<Int>)> = [
  // The band, its edges and its offsets, in kHz.
  ("10m", 28_000, 29_700, [-100]),
  ("6m", 50_000, 54_000, [-1_700, -1_000, -500]),
  ("2m", 144_000, 148_000, [-600, 600]),
  ("1.25m", 222_000, 225_000, [-1_600]),
  ("70cm", 420_000, 450_000, [-5_000, 5_000]),
  ("33cm", 902_000, 928_000, [-25_000, -12_000]),
  ("23cm", 1_240_000, 1_300_000, [-20_000, -12_000]),
]

expect Band.all.size == plan.size

test "each band has its edges, to the hertz" {
  for (label, low, high, _) in plan {
    expect band_of(low * 1_000)?.label == label and band_of(high * 1_000)?.label == label
    expect band_of(low * 1_000 - 1) is none and band_of(high * 1_000 + 1) is none
  }
}

test "each band allows its own offsets and no others" {
  for (_, low, _, offsets) in plan {
    band = band_of(low * 1_000) else panic("a band has its lower edge")
    for offset in -30_000..=30_000 by 20 {
      expect band.allows(offset * 1_000) == offsets.has(offset)
      expect not band.allows(offset * 1_000 + 1)
    }
  }
}
