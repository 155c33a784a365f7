// Replays a year from 16 sensors that measure once a minute, and forgets the old rounds as it goes.

import growthcode { Base, Packet }

const minutes_in_a_year: u32 = 525_600
const minutes_in_a_week: u32 = 10_080

fn replay(kept: u32) -> (Base, Duration) {
  start = Clock.monotonic()
  var base = Base.new(sensors: 16)
  for round in u32(0)..minutes_in_a_year {
    for sensor in u16(0)..16 { _ = base.receive(Packet.single(round, sensor, 280)) }
    if round >= kept { base.forget_before(round - kept + 1) }
  }

  (base, Clock.monotonic() - start)
}

fn main() -> u8 {
  (_, for_ten) = replay(kept: 10)
  (base, for_a_week) = replay(kept: minutes_in_a_week)
  Console.print("Keeping a week took {for_a_week}, and keeping ten rounds took {for_ten}.")
  has_just_the_week = base.decoded(515_520).size == 16 and base.decoded(515_519).is_empty()

  // This leaves room for a busy machine. Looking at every kept round takes hundreds of times as
  // long.
  if has_just_the_week and for_a_week <= for_ten * 20 { 0 } else { 1 }
}
