test "the fallback holds until the last sample that's needed" {
  two = Samples { count: 2, kg: 80_000, m3: 100 }
  expect choose(two, 3, 1.1) == Conversion { m3_per_tonne: 1.1, provisional: true }
  expect choose(two, 2, 1.1) == Conversion { m3_per_tonne: 1.25, provisional: false }
  expect choose(Samples { count: 0, kg: 0, m3: 0 }, 1, 1.1).provisional
}

test "a ratio has six places" {
  expect choose(Samples { count: 1, kg: 30_000, m3: 35 }, 1, 1).m3_per_tonne == 1.166667
  expect choose(Samples { count: 1, kg: 30_000, m3: 40 }, 1, 1).m3_per_tonne == 1.333333
}

expect volume(40_000, 1.25) == 50
expect volume(1, 1.5) == 0.002 and volume(1, 1.499999) == 0.001
expect volume(10_000_000_000_000, 10) == 100_000_000_000
