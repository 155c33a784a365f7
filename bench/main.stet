// Times the base, the frames and the simulation, with as many sensors as there can be.

import growthcode {
  Base, Frame, Packet, Plantation, Reading, Schedule, Settings, Simulation, max_sensors,
}
import random

fn main() {
  var rng = random.new(1)
  readings = List.filled_by(max_sensors, _ => rng.next())
  packets = random_packets(readings, 3 * max_sensors, edit rng)
  time_base("base, small mixtures first", packets, readings)
  time_base("base, large mixtures first", packets.reversed(), readings)
  time_frames(packets)
  time_simulation(readings)
}

fn random_packets(readings: [Reading], count: Size, edit rng: random.Rng) -> List<Packet> {
  schedule = Schedule.new(readings.size)
  List.filled_by(count, heard => {
    first = rng.below(readings.size)
    var packet = Packet.single(0, u16(first), readings[first])
    while packet.degree < schedule.degree_after(heard) {
      sensor = rng.below(readings.size)
      _ = packet.mix_in(0, u16(sensor), readings[sensor])
    }

    packet
  })
}

fn time_base(title: Str, packets: [Packet], readings: [Reading]) {
  var base = Base.new(readings.size)
  start = Clock.monotonic()
  for packet in packets { _ = base.receive(packet) }
  print_time(title, start, packets.size, "packet")
  right = base.decoded(0).count(sensor => base.reading(0, sensor) == readings[sensor])
  Console.print("  {base.decoded(0).size} decoded, {right} right")
}

fn time_frames(packets: [Packet]) {
  start = Clock.monotonic()
  same = packets.count(packet => Frame.parse(Frame(packet).bytes()) == packet)
  print_time("frames, written and parsed", start, packets.size, "packet")
  Console.print("  {same} of {packets.size} read back")
}

fn time_simulation(readings: [Reading]) {
  ticks = 500
  plantation = Plantation { columns: 256, rows: 256, radio_range: 16 }
  settings = Settings { plantation, base_range: 256, base_packets_per_tick: 400 }
  var simulation = Simulation.new(settings, readings)
  start = Clock.monotonic()
  for _ in 0..ticks { simulation.step() }
  print_time("simulation of both strategies", start, ticks * readings.size, "sensor in a tick")

  report_start = Clock.monotonic()
  report = simulation.report(0)
  Console.print("  growth decoded {report.growth.decoded}, and copying {report.copying.decoded}")
  Console.print("report: {Clock.monotonic() - report_start}")
}

fn print_time(title: Str, start: MonotonicTime, count: Int, unit: Str) {
  elapsed = Clock.monotonic() - start
  Console.print("{title}: {elapsed}, or {elapsed.micros() * 1000 / count} ns for each {unit}")
}
