import ./plantation { Place }
import ./simulation_helpers { grid }

// Fires cross a line of three sensors from sensor 0, reaching them at ticks 10, 12 and 14, and
// again at 20, 22 and 24.
fn two_fires(warning_ticks: Size) -> Timetable {
  origin = Place { column: 0, row: 0 }
  fires = [10, 20].map(start_tick => Fire { origin, start_tick, ticks_per_gap: 2, radius: 2 })
  Timetable.new(grid(3, 1), fires, warning_ticks)
}

// Takes all that's due in each of these ticks, as a simulation does.
fn Timetable.events(edit self, first: Size, last: Size) -> Text {
  var events = List<Text>()
  for tick in first..=last {
    while @take_burn(tick) is some(sensor) { events.push("burn {sensor} at {tick}") }
    while @take_warning(tick) is some(sensor) { events.push("warn {sensor} at {tick}") }
  }

  events.join(", ")
}

fn all_events(warning_ticks: Size) -> Text {
  var timetable = two_fires(warning_ticks)
  timetable.events(0, 30)
}

test all_events {
  0  => "burn 0 at 10, burn 1 at 12, burn 2 at 14"
  3  => "warn 0 at 7, warn 1 at 9, burn 0 at 10, warn 2 at 11, burn 1 at 12, burn 2 at 14"
  13 => "warn 0 at 0, warn 1 at 0, warn 2 at 1, burn 0 at 10, burn 1 at 12, burn 2 at 14"
}

test "a new sensor is burned by the next fire, and warned just once" {
  var timetable = two_fires(warning_ticks: 3)
  _ = timetable.events(0, 17)
  for _ in 0..each(1, 2) { expect not timetable.add(2, 17) and timetable.add(0, 17) }
  expect timetable.events(18, 30) == "burn 0 at 20, warn 2 at 21, burn 2 at 24"
  expect not timetable.add(1, 30) and timetable.events(31, 40) == ""
}
