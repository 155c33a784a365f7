const blaze = Fire {
  origin: Place { column: 10, row: 10 },
  start_tick: 100,
  ticks_per_gap: 10,
  radius: 5,
}

fn arrival(column: u16, row: u16) -> Int? { blaze.arrival_at(Place { column, row }) }

test arrival {
  10, 10 => 100
  9, 10  => 110
  11, 9  => 115
  7, 14  => 150
  15, 11 => none
}

test "the slowest fire crosses the largest grid" {
  slowest = Fire {
    origin: Place { column: 0, row: 0 },
    start_tick: 1 << 56,
    ticks_per_gap: u32.max_value(),
    radius: u32.max_value(),
  }

  expect slowest.arrival_at(Place { column: 65_535, row: 0 }) == (1 << 56) + 65_535 * 0xffff_ffff
  expect slowest.arrival_at(Place { column: 65_535, row: 65_535 })
    == (1 << 56) + 398_059_655_439_181
}

test "a slow fire doesn't arrive a tick early" {
  // The diagonal takes 318,281,039.0000000016 ticks.
  slow = Fire { ..blaze, start_tick: 0, ticks_per_gap: 225_058_681 }
  expect slow.arrival_at(Place { column: 11, row: 11 }) == 318_281_040
}
