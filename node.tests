import random
import sim
import ./base { Base }
import ./helpers { mixture, reading_of, urgent }

// Only `new` allocates, so this counts anything that a node keeps for each slot.
test "a slot takes at most 32 bytes" {
  slots = each(1..=1000)
  allocated = sim.bytes_allocated(() => { _ = Node.new(1, slots, 0, 10) })
  expect 0 < allocated <= 32 * slots
}

test "neighbors swap the packets that have waited longest" {
  var ash = Node.new(1, 2, 0, 10), box = Node.new(2, 2, 0, 20), gum = Node.new(3, 2, 0, 30)
  ash.trade(edit box, 1)
  ash.trade(edit gum, 1)
  expect ash.slots == [box.own_packet(), gum.own_packet()]
  expect box.slots == [ash.own_packet(), box.own_packet()]
  expect ash.offer(1) == box.own_packet()

  // It has traded every copy of its reading away, and still has the original.
  expect ash.own_packet() == Packet.single(0, 1, 10)
}

test "a node adds its reading only to a packet that's below the degree" {
  var node = Node.new(1, 1, 5, 0b001)
  expect node.offer(8) == node.own_packet()

  var pair = Packet.single(5, 2, 0b010)
  expect pair.mix_in(5, 3, 0b100)
  node.accept(pair)
  expect node.offer(each(1, 2)) == pair
  expect node.offer(3).ingredients() == [2, 3, 1] and node.offer(3).payload == 0b111
}

test "a node takes its reading back out of a mixture, unless the mixture set out with it" {
  var node = Node.new(1, 1, 5, reading_of(5, 1))
  degree = each(1, 3, 8)
  node.accept(mixture(5, [2, 1, 3]))
  expect node.offer(degree) == mixture(5, [2, 3])
  for untouched in [mixture(5, [1, 2, 3]), mixture(4, [2, 1, 3])] {
    node.accept(untouched)
    expect node.offer(degree) == untouched
  }
}

test "a node only mixes into a settled packet after a long run of settled single readings" {
  singles = List.filled_by(50, sensor => mixture(5, [sensor]))
  settled = singles.first_where(single => single.is_settled()) else panic("a fifth are settled")
  var node = Node.new(99, 1, 5, reading_of(5, 99))
  for run in 1..=300 {
    node.accept(settled)
    expect node.send_copy(2).has(99) == (run >= 16)
    expect node.offer(2).has(99) == (run >= 16 and not node.skips_remixing())
    expect node.offer(1) == settled
  }

  node.accept(mixture(5, [1, 2]))
  node.accept(settled)
  expect node.offer(2) == settled
  expect node.send_copy(2) == settled
}

test "about one offer in 16 is left as it is, and no packet for the base is" {
  sensor = each(0, 9, 65_535)
  var node = Node.new(u16(sensor), 1, 5, reading_of(5, sensor)), unchanged = 0
  (shorter, longer) = (mixture(5, [2, 3]), mixture(5, [2, 3, sensor]))
  (held, remixed) = each((shorter, longer), (longer, shorter))
  for _ in 0..1600 {
    node.accept(held)
    if node.offer(3) == held { unchanged += 1 } else { expect node.offer(3) == remixed }
    expect node.send_copy(3) == remixed
  }

  expect 60 <= unchanged <= 140
}

test "a packet from an earlier or a later round is passed on untouched" {
  var node = Node.new(1, 1, 5, 10)
  other = Packet.single(each(4, 6), 2, 20)
  node.accept(other)
  expect node.offer(8) == other
}

test "a new reading replaces the oldest half of the slots" {
  var node = Node.new(1, 5, 3, 10)
  for round in [u32(3), 1, 9, 2, 1] { node.accept(Packet.single(round, 2, 20)) }
  node.measure(4, 11)
  expect node.slots.map(held => held.round).sorted() == [3, 4, 4, 4, 9]
  expect node.offer(1) == Packet.single(4, 1, 11)
  expect node.slots.count(held => held == Packet.single(4, 1, 11)) == 3
}

test "a node that lags behind its neighbors still gives a new reading half of its slots" {
  var node = Node.new(1, 4, 3, 10)
  for _ in 0..4 { node.accept(Packet.single(9, 2, 20)) }
  node.measure(4, 11)
  expect node.slots.count(held => held == Packet.single(4, 1, 11)) == 2
}

test "a round can't be measured twice, or out of order" {
  var node = Node.new(1, 2, 5, 10)
  expect node.measure(each(0, 5), 11) fails StaleRound { latest: 5 }
  expect node.own_packet() == Packet.single(5, 1, 10)
}

test "a stale round's message gives the node's round" {
  var node = Node.new(1, 2, 5, 10)
  expect node.measure(5, 11) fails stale and "{stale}" == "a new reading needs a round after 5"
}

test "the packets that outlast a new reading are the newest" (first: u8, others: List<u8>) {
  rounds = (others + [first]).map(round => u32(round))
  var node = Node.new(1, rounds.size, 3, 10)
  for round in rounds { node.accept(Packet.single(round, 2, 20)) }
  node.measure(4, 11)
  fresh = (rounds.size + 1) / 2
  expect node.slots[..fresh].all(held => held == Packet.single(4, 1, 11))
  expect node.slots[fresh..].map(held => held.round).sorted() == rounds.sorted()[fresh..]
}

test "the base still decodes everything if mixtures grew long before it began to listen" {
  var rng = random.new(each(0..5))
  var nodes = List.filled_by(100, sensor => Node.new(u16(sensor), 4, 0, 0)), station = Base.new(100)
  for turn in 0..6000 {
    (at, other) = (turn % 100, (turn + rng.between(1, 99)) % 100)
    nodes.edit_two(at, other, (a, b) => a.trade(edit b, 8))
    if turn >= 4000 { _ = station.receive(nodes[at].send_copy(8)) }
  }

  expect station.decoded(0).size == 100
}

// Each slot's payload, with a "!" if it's urgent, in sorted order.
fn Node.holdings(self) -> Text {
  @slots.map(held => "{held.payload}{if held.is_urgent { "!" } else { "" }}").sorted().join(" ")
}

test "an alarm makes urgent copies of the reading, and of each new one until it's lowered" {
  var node = Node.new(0, 4, 1, 612)
  expect not node.is_alarm_raised
  for _ in 0..2 {
    node.raise_alarm()
    expect node.is_alarm_raised and node.holdings() == "612 612 612! 612!"
  }

  node.measure(2, 655)
  expect node.holdings() == "612! 612! 655! 655!" and node.own_packet() == Packet.single(2, 0, 655)
  node.lower_alarm()
  expect not node.is_alarm_raised and node.holdings() == "612! 612! 655! 655!"
  node.measure(3, 300)
  expect node.holdings() == "300 300 655! 655!"
}

test "an alarm that's lowered and raised again makes no more copies of the same reading" {
  var node = Node.new(0, 4, 1, 612)
  node.raise_alarm()
  expect node.holdings() == "612 612 612! 612!"
  _ = node.send_copy(1)
  expect node.holdings() == "612 612 612 612"
  node.lower_alarm()
  node.raise_alarm()
  expect node.is_alarm_raised and node.holdings() == "612 612 612 612"

  node.measure(2, 655)
  expect node.holdings() == "612 612 655! 655!"
  node.lower_alarm()
  node.raise_alarm()
  expect node.holdings() == "612 612 655! 655!"

  node.lower_alarm()
  node.measure(3, 700)
  node.raise_alarm()
  expect node.holdings() == "655! 655! 700! 700!"
}

test "a node can give up a trade after its offer, and then raise its alarm" {
  var node = Node.new(0, 2, 1, 612)
  degree = each(1, 8)
  expect node.offer(degree) == node.offer(degree)
  node.raise_alarm()
  expect node.holdings() == "612 612!"
  expect node.offer(degree) == Packet.single(1, 0, 612).with_urgency(true)
}

test "an alarm between an offer and its answer can be lost" {
  var node = Node.new(0, each(1, 2), 1, 612)
  _ = node.offer(1)
  node.raise_alarm()
  node.accept(Packet.single(1, 1, 287))
  node.raise_alarm()
  expect not node.slots.any(held => held.is_urgent)
}

test "an urgent packet of the first round outlasts an ordinary one of the last" {
  var node = Node.new(1, 2, 3, 10)
  node.accept(mixture(u32.max_value(), [2]))
  node.accept(urgent(0, 2))
  if each(true, false) { node.measure(4, 11) } else { node.raise_alarm() }
  expect node.slots[1] == urgent(0, 2)
}

test "an urgent packet outlasts its holder's readings, until it has been sent to the base" {
  var ridge = Node.new(0, 1, 1, 612), gully = Node.new(1, 4, 1, 287)
  ridge.raise_alarm()
  ridge.trade(edit gully, 8)
  for round in u32(2)..=9 { gully.measure(round, 287) }
  last = Packet.single(1, 0, 612).with_urgency(true)
  expect gully.offer(8) == last
  expect gully.send_copy(8) == last
  expect gully.holdings() == "287 287 287 612"
  gully.measure(10, 287)
  expect gully.holdings() == "287 287 287 287"
}

test "sending an urgent packet makes all of its copies ordinary, and no other packet" {
  sent = urgent(1, 2)
  forged = Packet.single(1, 2, sent.payload ^ 1).with_urgency(true)
  var node = Node {
    ..Node.new(9, 5, 1, 10),
    slots: [sent, urgent(0, 2), urgent(1, 3), sent, forged],
  }

  expect node.send_copy(8) == sent
  expect node.slots == [mixture(1, [2]), urgent(0, 2), urgent(1, 3), mixture(1, [2]), forged]
}

// The plain version of a node's slots, which looks for an urgent packet each time that one leaves.
data PlainSlots { packets: List<Packet>, turn: Int = 0 }

fn PlainSlots.leaving(self) -> Int {
  in_turn = List.filled_by(@packets.size, i => (@turn + i) % @packets.size)
  in_turn.first_where(at => @packets[at].is_urgent) else in_turn[0]
}

// Checks what an alarm or a new reading has left in the slots. Their order is up to the node.
fn PlainSlots.follow_overwriting(edit self, node: Node) {
  half = (@packets.size + 1) / 2
  fresh = node.own_packet().with_urgency(node.is_alarm_raised)
  expect node.slots[..half].all(held => held == fresh)
  expect kinds_and_rounds(node.slots[half..]) == kinds_and_rounds(@packets)[half..]
  self = PlainSlots { packets: node.slots }
}

fn kinds_and_rounds(packets: [Packet]) -> List<(Bool, Round)> {
  packets.map(packet => (packet.is_urgent, packet.round)).sorted()
}

test "the slots match the plain version through any alarms, readings, trades and sends" (
  seed: u32,
) {
  var rng = random.new(seed)
  var node = Node.new(0, rng.between(1, 9), 0, 10)
  var plain = PlainSlots { packets: node.slots }
  var copied_as_urgent = Set<Round>()
  for _ in 0..200 {
    at = plain.leaving()
    leaving = plain.packets[at]
    expect node.slots == plain.packets and node.offer(1) == leaving
    match rng.below(16) {
      0 => {
        node.measure(node.round + 1, rng.next())
        plain.follow_overwriting(node)
        if node.is_alarm_raised { copied_as_urgent.add(node.round) }
      }
      1 => {
        node.raise_alarm()
        expect node.is_alarm_raised
        if not copied_as_urgent.has(node.round) { plain.follow_overwriting(node) }
        copied_as_urgent.add(node.round)
      }
      2 => node.lower_alarm()
      3..=5 => {
        expect node.send_copy(1) == leaving
        for edit held in plain.packets {
          if held == leaving { held = held.with_urgency(false) }
        }

        plain.turn = at + 1
      }
      else => {
        packet = mixture(u32(rng.below(12)), [rng.between(1, 2)]).with_urgency(rng.chance(0.6))
        node.accept(packet)
        plain.packets[at] = packet
        plain.turn = at + 1 + Int(skips_a_slot(0, node.trades, node.slots.size))
      }
    }
  }
}
