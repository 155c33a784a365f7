test "sensors are numbered row by row" {
  expect Plantation { columns: 4, rows: 3, radio_range: 1 }.place_of(9)
    == Place { column: 1, row: 2 }
  expect Plantation { columns: 65_536, rows: 1, radio_range: 1 }.place_of(65_535).column == 65_535
  expect Plantation { columns: 1, rows: 65_536, radio_range: 1 }.place_of(65_535).row == 65_535
}

test "a sensor can draw every other sensor in range, and no more" {
  plantation = Plantation {
    columns: each(1, 4),
    rows: each(1, 3),
    radio_range: each(0, 1, 2, 1 << 56),
  }

  everyone = List.filled_by(plantation.sensors(), sensor => u16(sensor))
  var rng = random.new(1)
  for sensor in everyone {
    var drawn = Set<SensorId>()
    for _ in 0..200 {
      if plantation.random_neighbor(sensor, edit rng) is some(other) { drawn.add(other) }
    }

    place = plantation.place_of(sensor)
    in_range =
      everyone.filter(other => plantation.place_of(other).is_within(plantation.radio_range, place))
    expect drawn == Set.of(in_range.filter(other => other != sensor))
  }
}
