// Alarms in a simulation, whether a program raises them or a fire's warning does.

import growthcode { Plantation, Settings, Simulation }
import ../helpers { readings_of }

const small = Plantation { columns: 4, rows: 3, radio_range: 1 }

fn start(settings: Settings) -> Simulation {
  Simulation.new(settings, readings_of(0, settings.plantation.sensors()))
}

fn expect_alarm(simulation: Simulation, sensor: Int, is_raised: Bool, urgent_packets: Int) {
  for node in [simulation.growth.nodes[sensor], simulation.copying.nodes[sensor]] {
    expect node.is_alarm_raised == is_raised
    expect node.slots.count(held => held.is_urgent) == urgent_packets
  }
}

test "a program raises and lowers one sensor's alarm under both strategies" {
  var simulation = start(Settings { plantation: small })
  simulation.raise_alarm(5)
  expect_alarm(simulation, 5, is_raised: true, urgent_packets: 2)
  expect_alarm(simulation, 4, is_raised: false, urgent_packets: 0)
  simulation.lower_alarm(5)
  expect_alarm(simulation, 5, is_raised: false, urgent_packets: 2)
}

test "a dead sensor's alarm can't be raised or lowered" {
  var simulation = start(Settings { plantation: small })
  simulation.raise_alarm(5)
  for sensor in [u16(4), 5] { simulation.destroy(sensor) }
  simulation.raise_alarm(4)
  simulation.lower_alarm(5)
  expect_alarm(simulation, 4, is_raised: false, urgent_packets: 0)
  expect_alarm(simulation, 5, is_raised: true, urgent_packets: 2)
}

test "a sensor sends its own reading first, and then the urgent packet that it holds" {
  pair = Plantation { columns: 2, rows: 1, radio_range: 1 }
  var simulation = start(Settings { plantation: pair, base_range: 0 })
  simulation.raise_alarm(1)
  simulation.step()
  expect simulation.growth.base.decoded(0) == [0] and simulation.copying.base.decoded(0) == [0]
  expect_alarm(simulation, 0, is_raised: false, urgent_packets: 1)

  simulation.destroy(1)
  simulation.step()
  for base in [simulation.growth.base, simulation.copying.base] { expect base.decoded(0) == [0, 1] }
  expect_alarm(simulation, 0, is_raised: false, urgent_packets: 0)
}

const lone = Plantation { columns: 1, rows: 1, radio_range: 1 }

test "sending its own reading leaves a sensor's urgent copies of it in the slots" {
  var simulation = start(Settings { plantation: lone })
  simulation.raise_alarm(0)
  simulation.step()
  expect_alarm(simulation, 0, is_raised: true, urgent_packets: 2)
  simulation.step()
  expect_alarm(simulation, 0, is_raised: true, urgent_packets: 0)
}
