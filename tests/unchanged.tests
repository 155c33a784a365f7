// Checksums of whole runs, which show whether a change has moved any packet or changed any answer.

import crc
import growthcode { Fire, Frame, Place, Settings, Simulation }
import ../simulation_helpers { grid, measure, start }

// Adds every slot's frame, the next offers and what the bases have decoded to a checksum.
fn add_state(edit checksum: u32, simulation: Simulation) {
  var bytes = List<u8>()
  for network in [simulation.growth, simulation.copying] {
    for node in network.nodes {
      for packet in node.slots + [node.offer(8)] { bytes.extend(Frame(packet).bytes()) }
    }

    for round in u32(0)..=simulation.round {
      for sensor in network.base.decoded(round) { bytes.put_le16(sensor) }
    }
  }

  checksum = crc.crc32(checksum, bytes)
}

test "without an alarm, every packet goes where it did before there were alarms" {
  plantation = grid(5, 4)
  fire = Fire { origin: Place { column: 4, row: 3 }, start_tick: 30, ticks_per_gap: 20, radius: 4 }
  var checksum: u32 = 0
  for seed in 0..50 {
    settings = Settings { plantation, fires: [fire], slots: 1 + seed % 5, base_range: 1, seed }
    var simulation = start(settings)
    for tick in 1..=120 {
      simulation.step()
      if tick % (10 + seed) == 0 { measure(edit simulation) }
      add_state(edit checksum, simulation)
    }
  }

  expect checksum == 566_144_910
}

// The checksum is from before there were replacements. No alarm here is raised twice, which is a
// case whose answers have changed since.
test "runs with warnings, lowered alarms and deaths give their recorded answers" {
  plantation = grid(5, 4)

  // These overlap, and each is the first to reach some sensors.
  fires: List<Fire> = [
    Fire { origin: Place { column: 4, row: 3 }, start_tick: 30, ticks_per_gap: 20, radius: 4 },
    Fire { origin: Place { column: 1, row: 3 }, start_tick: 50, ticks_per_gap: 5, radius: 2 },
  ]

  var checksum: u32 = 0
  for seed in 0..50 {
    settings = Settings {
      plantation,
      fires,
      warning_ticks: 15 * (seed % 4),
      slots: 1 + seed % 5,
      base_range: 2,
      base_packets_per_tick: u16(1 + seed % 3),
      seed,
    }

    var simulation = start(settings)
    for tick in 1..=120 {
      simulation.step()
      simulation.lower_alarm(u16(tick % 20))
      if tick % 25 == 0 { simulation.destroy(u16((tick + seed) % 20)) }
      if tick % (10 + seed) == 0 { measure(edit simulation) }
      add_state(edit checksum, simulation)
    }

    reports = "{simulation.report(0)} {simulation.last_readings()}"
    checksum = crc.crc32(checksum, reports)
  }

  expect checksum == 2_712_706_726
}
