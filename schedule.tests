// Of the 10 pairs of 5 sensors, 6 have one of the 3 known ones and one of the other 2.
expect (chance_of_one_unknown(5, 3, 2) - 0.6).abs() < 1e-12

test "four sensors, worked by hand" {
  // The first two readings take 1 + 4/3 single packets, and the third takes 3/2 pairs. With one
  // unknown left, a mixture of all four is sure to help.
  schedule = Schedule.new(4)
  expect List.filled_by(6, heard => schedule.degree_after(heard)) == [1, 1, 2, 2, 4, 4]
}

test "pairs begin when half of the readings should be known, after n ln 2 packets" {
  schedule = Schedule.new(1000)
  expect schedule.degree_after(692) == 1 and schedule.degree_after(693) == 2
}

test "the degree starts at 1 and ends at the final one" {
  sensors = each(1, 2, 3, 7, 8, 9, 500, 65_536)
  final_degree = each(1..9)
  schedule = Schedule.new(sensors, final_degree)
  expect schedule.degree_after(0) == 1
  expect schedule.degree_after(2 * sensors) == min(sensors, final_degree)
  expect schedule.degree_after(1 << 56) == min(sensors, final_degree)
}

test "mixtures never shrink" (sensors: SensorCount, heard: u16, more: u16) {
  schedule = Schedule.new(sensors)
  expect schedule.degree_after(heard) <= schedule.degree_after(Int(heard) + more)
}

// Getting every reading depends on this, and small counts are where a chance could come out as 0.
test "the degree gets to at least 2 for each number of sensors from 2 to 1,000" {
  for sensors in 2..=1000 { expect Schedule.new(sensors).degree_after(sensors) >= 2 }
}
