// The README's examples, and the limits that it shows with them.

import growthcode { LastReadings, Settings }
import ../simulation_helpers {
  first_example, measure, run, run_in_rounds, second_example, start, third_example,
}

test "more slots can save fewer readings" {
  (slots, growth, copying) = each((4, 438, 389), (64, 273, 265))
  var simulation = start(Settings { ..first_example, slots })
  run(edit simulation, 1000)
  report = simulation.report(0)
  expect report.growth.decoded == growth and report.copying.decoded == copying
}

test "a longer warning can save fewer last readings" {
  set_time_limit(120s)
  (warning_ticks, saved) = each((26, 201), (300, 107))
  var simulation = start(Settings { ..second_example, warning_ticks })
  run_in_rounds(edit simulation, 3000, ticks_per_round: 60)
  last = simulation.last_readings()
  expect last.growth.decoded.size == saved and last.copying.decoded.size == saved
}

fn decoded_recoverable_and_lost(last: LastReadings) -> [Int; 3] {
  [last.decoded.size, last.recoverable.size, last.lost.size]
}

test "measuring so that sensors can be replaced loses last readings" {
  var simulation = start(third_example)
  run(edit simulation, 400)
  before = simulation.last_readings()
  expect decoded_recoverable_and_lost(before.growth) == [128, 141, 15]
  expect decoded_recoverable_and_lost(before.copying) == [132, 135, 17]

  measure(edit simulation)
  after = simulation.last_readings()
  expect decoded_recoverable_and_lost(after.growth) == [128, 96, 60]
  expect decoded_recoverable_and_lost(after.copying) == [132, 95, 57]
}
