const wide = VocalRange { low: 4500, high: 6200 }
const narrow = VocalRange { low: 6000, high: 6700 }

test "a pitch in range is sung as it is, even at the ends" {
  pitch = each(4500, 4800, 6000, 6200)
  expect wide.reach(pitch) == pitch
}

test "of two reachable octaves, the nearer is taken" {
  expect wide.reach(8400) == 6000
  expect wide.reach(2400) == 4800
}

test "a note with no octave in range isn't sung" {
  expect narrow.reach(5500) == 6700
  expect narrow.reach(5501) is none
  expect narrow.reach(7199) is none
  expect narrow.reach(7200) == 6000
}
