// What becomes of the last reading that each dead sensor took.

import growthcode { LastReadings, Measurement, Settings }
import ../helpers { reading_of }
import ../simulation_helpers {
  expect_last_readings, grid, measure, run_in_rounds, second_example, start,
}

test "a dead sensor's earlier reading doesn't count as its last" {
  plantation = grid(3, 3)
  var simulation = start(Settings { plantation, base_packets_per_tick: 9, seed: each(0..200) })
  simulation.step()
  expect_last_readings(simulation, LastReadings { decoded: [], recoverable: [], lost: [] })
  simulation.destroy(0)
  measure(edit simulation)
  simulation.destroy(1)
  simulation.step()
  simulation.destroy(2)

  expect_last_readings(simulation, LastReadings { decoded: [0, 2], recoverable: [], lost: [1] })
  for base in [simulation.growth.base, simulation.copying.base] {
    for sensor, round in [u32(0), 0, 1] {
      newest = Measurement { round, reading: reading_of(round, sensor) }
      expect base.newest_reading(u16(sensor)) == newest
    }
  }
}

test "a neighbor's new readings overwrite a last reading, unless it's urgent" {
  has_alarm = each(false, true)
  plantation = grid(2, 1)
  var simulation = start(Settings { plantation, base_packets_per_tick: 0, seed: each(0..200) })
  if has_alarm { simulation.raise_alarm(1) }
  simulation.step()
  simulation.destroy(1)
  recoverable = LastReadings { decoded: [], recoverable: [1], lost: [] }
  expect_last_readings(simulation, recoverable)

  for _ in 0..2 { measure(edit simulation) }
  lost = LastReadings { decoded: [], recoverable: [], lost: [1] }
  expect_last_readings(simulation, if has_alarm { recoverable } else { lost })
}

// Burns the README's plantation while it measures every 60 ticks. Returns how many last readings
// the growth code and plain copying decode in all, over seeds 0 to 9.
fn decoded_in_ten_fires(warning_ticks: Size, base_packets_per_tick: u16) -> [Int; 2] {
  reports = List.filled_by(10, seed => {
    var simulation =
      start(Settings { ..second_example, warning_ticks, base_packets_per_tick, seed })
    run_in_rounds(edit simulation, 3000, ticks_per_round: 60)
    expect simulation.report(0).alive == 0
    simulation.last_readings()
  })

  [reports.sum(last => last.growth.decoded.size), reports.sum(last => last.copying.decoded.size)]
}

test "a warning saves more than twice as many last readings" {
  set_time_limit(120s)
  (packets_per_tick, unwarned, warned) = each((u16(1), 709, 1950), (u16(8), 2074, 4500))
  expect decoded_in_ten_fires(0, packets_per_tick) == [unwarned, unwarned]
  for total in decoded_in_ten_fires(26, packets_per_tick) { expect total >= warned }
}
