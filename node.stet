// One sensor's part in the network: what it holds, and what it sends.

must not panic

import ./chance { scramble }
import ./copier {
  Copier, first_lowest, first_urgent, goes_before, label_of, labels_of, made_ordinary,
  with_lowest_replaced,
}
import ./packet { Degree, Packet, Reading, Round, SensorId }

pub type SlotCount = Size where it >= 1

// Only a fifth of the single readings are settled, so a run this long suggests there's nothing
// else.
const long_settled_run: u8 = 16

// Holds its sensor's latest reading, and beside that a fixed number of packets to trade. The slots
// take turns to be on offer, but urgent packets go first. Only `new` allocates.
pub type Node {
  pub readonly reading: Reading,
  pub readonly round: Round,
  pub readonly sensor: SensorId,
  pub readonly slots: List<Packet>,
  next_slot: Size,
  trades: u32 = 0,  // This wraps around.
  // How many in a row of other sensors' packets of this round have been settled single readings.
  settled_run: u8 = 0,
  pub readonly is_alarm_raised: Bool = false,
  // Whether its latest reading has had urgent copies, wherever those are now.
  has_made_urgent_copies: Bool = false,
} where next_slot < slots.size
  // An ordinary packet is only next if the node holds no urgent one.
  claim @slots[@next_slot].is_urgent or every held in @slots { not held.is_urgent }
  // A node never exceeds its slots.
  claim every method { @slots.size == old @slots.size }
  // A node keeps its own reading, until it takes another in a later round.
  claim every method except [measure] { @own_packet() == (old self).own_packet() }
  claim every method except [raise_alarm, lower_alarm] { @is_alarm_raised == old @is_alarm_raised }
  // A reading gets urgent copies when it first meets an alarm, and the node never forgets that.
  claim not @is_alarm_raised or @has_made_urgent_copies
  claim every method {
    @has_made_urgent_copies
      == (@is_alarm_raised or (@round == old @round and old @has_made_urgent_copies))
  }

// The node has already taken a reading in this round or a later one.
pub data StaleRound { latest: Round }

StaleRound is Shown {
  fn text(self) -> Text { "a new reading needs a round after {@latest}" }
}

// Returns a node that has just taken a reading, and has a copy of it in every slot.
pub fn Node.new(sensor: SensorId, slots: SlotCount, round: Round, reading: Reading) -> Node {
  claim result.sensor == sensor and result.round == round and result.reading == reading
  claim result.slots.size == slots and result.slots.all(held => held == result.own_packet())
  claim not result.is_alarm_raised and not result.has_made_urgent_copies

  own = Packet.single(round, sensor, reading)

  // `List.filled` would take room for two where there's one slot.
  Node { reading, round, sensor, slots: List.filled_by(slots, _ => own), next_slot: 0 }
}

// Returns the node's latest reading, unmixed. It's an ordinary packet, even during an alarm.
pub fn Node.own_packet(self) -> Packet {
  claim result.round == @round and result.ingredients() == [@sensor] and result.payload == @reading
  claim never allocates

  Packet.single(@round, @sensor, @reading)
}

// Returns the packet to trade next, usually with the node's reading mixed in or taken back out. A
// degree of 1 is plain copying. If the node holds urgent packets, it offers one of those as it is.
pub fn Node.offer(self, degree: Degree) -> Packet {
  spec held = @slots[@next_slot]

  claim result == if @skips_remixing() { held } else { @remixed(degree) }
  claim result.round == held.round and label_of(result) == @as_copier().offer()
  claim every other: SensorId { other == @sensor or result.has(other) == held.has(other) }
  claim puts_urgent_first(result, @slots)
  claim never allocates

  if @skips_remixing() { @slots[@next_slot] } else { @remixed(degree) }
}

// If every visit changed a packet, its path would decide its ingredients, and those that get to the
// base in time for a send might all be mixtures. So an offer is sometimes left as it is. This uses
// other bits than `skips_a_slot` does, so that the two don't keep in step.
fn Node.skips_remixing(self) -> Bool { (luck_of(@sensor, @trades) >> 4) % 16 == 0 }

// Returns the packet in the next slot. If it has fewer than `degree` ingredients and is neither
// settled nor urgent, the node's reading is mixed in where it can be.
//
// If the node added its reading on an earlier visit, it now takes it out. So mixtures keep
// changing, and can't freeze into a set that the base is unable to peel.
internal fn Node.remixed(self, degree: Degree) -> Packet {
  spec held = @slots[@next_slot]
  spec may_grow = held.degree < degree and (not held.is_settled() or @is_shut_out())

  claim result.round == held.round and label_of(result) == @as_copier().offer()
  claim if held.round == @round and may_grow and not held.is_urgent and not held.has(@sensor) {
    result.ingredients() == held.ingredients() + [@sensor]
      and result.payload == held.payload ^ @reading
  } else if held.round == @round and held.ingredients().find(@sensor) is some(at) and at > 0 {
    result.ingredients() == held.ingredients()[..at] + held.ingredients()[at + 1..]
      and result.payload == held.payload ^ @reading
  } else {
    result == held
  }

  // A packet never loses the reading that it set out with, nor that of a sensor that may be dead.
  claim result.ingredients()[0] == held.ingredients()[0]
  claim every other: SensorId { other == @sensor or result.has(other) == held.has(other) }

  // A true mixture stays true.
  claim every measured: List<Reading> {
    if held.agrees_with(measured) and (held.round != @round or measured.get(@sensor) == @reading) {
      result.agrees_with(measured)
    }
  }

  claim never allocates

  var packet = @slots[@next_slot]
  if packet.has(@sensor) {
    if packet.origin() != @sensor { _ = packet.take_out(@round, @sensor, @reading) }
  } else if packet.degree < degree and (not packet.is_settled() or @is_shut_out()) {
    _ = packet.mix_in(@round, @sensor, @reading)
  }

  packet
}

// A neighbor that measures late can overwrite every packet that a node sent out. The node's reading
// then has to travel in other sensors' packets, so if those are all settled, it mixes in anyway.
fn Node.is_shut_out(self) -> Bool { @settled_run >= long_settled_run }

internal fn Node.prefetch_offer(self) { @slots.prefetch(@next_slot) }

// Stores a neighbor's packet in place of the one that was on offer.
pub fn Node.accept(edit self, packet: Packet) {
  claim @slots == (old @slots).with_item_at(old @next_slot, packet)
  claim @as_copier() == (old self).as_copier().after_accepting(label_of(packet))
  claim never allocates

  // A node with no urgent packets needn't search its slots for one.
  may_hold_urgent = packet.is_urgent or @slots[@next_slot].is_urgent
  @slots[@next_slot] = packet
  @trades = @trades +% 1
  var turn = slot_after(@next_slot, @slots.size)
  if skips_a_slot(@sensor, @trades, @slots.size) { turn = slot_after(turn, @slots.size) }
  @next_slot = if may_hold_urgent { next_to_leave(@slots, turn) } else { turn }

  if packet.round != @round or packet.origin() == @sensor { return }
  if packet.degree > 1 or not packet.is_settled() {
    @settled_run = 0
  } else if not @is_shut_out() {
    @settled_run += 1
  }
}

// If the slots took strict turns, they could fall in step with the trades, and a neighbor or the
// base would only ever meet the same few. So once each has had a turn, one is sometimes skipped.
internal fn skips_a_slot(sensor: SensorId, trades: u32, slots: Size) -> Bool {
  trades > slots and luck_of(sensor, trades) % 16 == 0
}

fn luck_of(sensor: SensorId, trades: u32) -> u64 { scramble((u64(sensor) << 32) | u64(trades)) }

// Returns a packet to send to the base, which gives nothing back. The node keeps what it holds and
// moves on to its next slot, so that even one with no neighbors left sends all of them in turn. It
// never skips remixing, since such a node would go on skipping for ever.
//
// If the packet is urgent, the node's copies of it become ordinary, so a lossy radio has to resend
// it until the base has it.
pub fn Node.send_copy(edit self, degree: Degree) -> Packet {
  claim result == (old self).remixed(degree) and puts_urgent_first(result, old @slots)
  claim every at, held in old @slots {
    @slots[at] == if held.is_urgent and held == result { held.with_urgency(false) } else { held }
  }

  // A true packet stays true.
  claim every measured: List<Reading> {
    every at, held in old @slots {
      not held.agrees_with(measured) or @slots[at].agrees_with(measured)
    }
  }

  claim @as_copier() == (old self).as_copier().after_sending()
  claim never allocates

  packet = @remixed(degree)
  @next_slot = slot_after(@next_slot, @slots.size)
  if packet.is_urgent {
    make_ordinary(edit @slots, packet)
    @next_slot = next_to_leave(@slots, @next_slot)
  }

  packet
}

fn make_ordinary(edit slots: [Packet], sent: Packet) {
  proved require sent.is_urgent
  claim every at, held in old slots {
    slots[at] == if held == sent { sent.with_urgency(false) } else { held }
  }

  claim labels_of(slots) == made_ordinary(labels_of(old slots), label_of(sent))

  // An urgent packet is one unmixed reading, so its label says all there is to it.
  prove every held in slots { (held == sent) == (label_of(held) == label_of(sent)) }
  for edit held in slots {
    if held == sent { held = sent.with_urgency(false) }
  }
}

fn slot_after(slot: Size, slots: Size) -> Size {
  if slot + 1 < slots { slot + 1 } else { 0 }
}

// Returns the first slot with an urgent packet, counting from the one whose turn it is. If there's
// none, it returns that one.
fn next_to_leave(slots: [Packet], turn: Size) -> Size {
  proved require turn < slots.size
  claim result < slots.size and result == first_urgent(labels_of(slots), turn)

  if slots[turn..].find_where(held => held.is_urgent) is some(ahead) { return turn + ahead }
  slots[..turn].find_where(held => held.is_urgent) else turn
}

// Swaps offers with a neighbor.
pub fn Node.trade(edit self, edit neighbor: Node, degree: Degree) {
  claim neighbor.own_packet() == (old neighbor).own_packet()
  claim neighbor.slots
    == (old neighbor.slots).with_item_at(old neighbor.next_slot, (old self).offer(degree))
  claim @slots == (old @slots).with_item_at(old @next_slot, (old neighbor).offer(degree))
  claim @as_copier() == (old self).as_copier().after_accepting((old neighbor).as_copier().offer())
  claim neighbor.as_copier()
    == (old neighbor).as_copier().after_accepting((old self).as_copier().offer())
  claim never allocates

  sent = @offer(degree)
  @accept(neighbor.offer(degree))
  neighbor.accept(sent)
}

// Takes a reading in a later round, and copies it to half of the slots, rounded up. The copies are
// urgent if the alarm is raised. The other packets go on being traded, since they may have a dead
// sensor's last reading.
pub fn Node.measure(edit self, round: Round, reading: Reading) fails StaleRound {
  // Two readings from one sensor in one round would spoil every mixture that had either.
  claim fails == (round <= old @round)
  claim if fails { identical(self, old self) } else { @round == round and @reading == reading }
  claim @sensor == old @sensor
  claim every held in @slots { held == @own_copy() or (old @slots).has(held) }

  // The new reading gets half of the slots. Only an urgent packet can be offered before it.
  claim if succeeds {
    is_half_overwritten(@slots, old @slots, @own_copy())
      and (@next_slot == 0 or (@slots[@next_slot].is_urgent and not @is_alarm_raised))
  }

  claim if succeeds {
    @as_copier() == (old self).as_copier().after_measuring(round, reading)
  }

  claim never allocates
  claim terminates

  if round <= @round { fail StaleRound { latest: @round } }
  @round = round
  @reading = reading
  @settled_run = 0
  @has_made_urgent_copies = @is_alarm_raised
  @copy_reading_to_slots()
}

// Puts urgent copies of the node's reading in half of its slots, rounded up, unless that reading
// has had them already. Otherwise an alarm that flickered would overwrite every other sensor's
// packets.
pub fn Node.raise_alarm(edit self) {
  claim @is_alarm_raised
  claim if old @has_made_urgent_copies {
    identical(self, Node { ..old self, is_alarm_raised: true })
  } else {
    @next_slot == 0 and is_half_overwritten(@slots, old @slots, @own_copy())
  }

  claim every held in @slots { held == @own_copy() or (old @slots).has(held) }
  claim @as_copier() == (old self).as_copier().with_alarm(true)
  claim never allocates
  claim terminates

  @is_alarm_raised = true
  if @has_made_urgent_copies { return }
  @has_made_urgent_copies = true
  @copy_reading_to_slots()
}

// Later readings are ordinary again. The urgent packets that the node holds stay urgent.
pub fn Node.lower_alarm(edit self) {
  claim identical(self, Node { ..old self, is_alarm_raised: false })
  claim never allocates

  @is_alarm_raised = false
}

// Returns the node's reading as it goes into the slots.
fn Node.own_copy(self) -> Packet {
  claim result.round == @round and result.ingredients() == [@sensor] and result.payload == @reading
  claim result.is_urgent == @is_alarm_raised
  claim every measured: List<Reading> {
    if measured.get(@sensor) == @reading { result.agrees_with(measured) }
  }

  @own_packet().with_urgency(@is_alarm_raised)
}

fn Node.copy_reading_to_slots(edit self) {
  proved require @has_made_urgent_copies == @is_alarm_raised
  claim @as_copier() == (old self).as_copier().with_own_copies()

  replace_lowest(edit @slots, slots_for_new_reading(@slots.size), @own_copy())

  // These copies are nowhere else yet, so the turns start again with them.
  @next_slot = next_to_leave(@slots, 0)
}

internal fn slots_for_new_reading(slots: SlotCount) -> SlotCount { slots.ceil_div(2) }

// The packets of the lowest rank are overwritten first. An urgent one outranks any ordinary one.
fn rank_of(packet: Packet) -> Int {
  Int(packet.round) + if packet.is_urgent { 1 << 32 } else { 0 }
}

// Drops the `count` packets of the lowest rank, and puts that many copies of a new one at the
// front. It makes a pass for each rank that it drops packets of, which is seldom more than two.
fn replace_lowest(edit slots: [Packet], count: Size, fresh: Packet) {
  proved require count <= slots.size
  claim every held in slots { held == fresh or (old slots).has(held) }
  claim every at in 0..count { slots[at] == fresh }
  claim spares_the_best(slots[count..], old slots)
  claim labels_of(slots) == with_lowest_replaced(labels_of(old slots), count, label_of(fresh))
  claim never panics
  claim terminates

  var done = 0
  while done < count {
    invariant done <= count
      and labels_of(slots) == with_lowest_replaced(labels_of(old slots), done, label_of(fresh))
    invariant spares_the_best(slots[done..], old slots)
    decreases count - done

    spec started = done
    lowest = rank_of(slots[done..].min_by(rank_of) else panic("count is at most the size"))
    for at in done..slots.size {
      // A pass replaces at least one packet, since the lowest is still ahead until it does.
      invariant done > started
        or (done == started and any ahead in at..slots.size { rank_of(slots[ahead]) == lowest })
      invariant done <= at and every i in 0..done { slots[i] == fresh }

      // Each packet that it replaces is the first of the lowest, as in the model.
      invariant done == count or every i in done..slots.size {
        rank_of(slots[i]) > lowest or (i >= at and rank_of(slots[i]) == lowest)
      }

      invariant done <= count
        and labels_of(slots) == with_lowest_replaced(labels_of(old slots), done, label_of(fresh))

      // Nothing that it has replaced should have outlasted a packet that's left.
      invariant spares_the_best(slots[done..], old slots)

      if done < count and rank_of(slots[at]) == lowest {
        prove first_lowest(labels_of(slots), done) == at
        proof still_spares_the_best(slots[done..], old slots, at - done)
        slots[at] = slots[done]
        slots[done] = fresh
        done += 1
      }
    }
  }
}

// Whether the packet that's leaving is one of the urgent ones in the slots, or else there are none.
spec fn puts_urgent_first(leaving: Packet, slots: [Packet]) -> Bool {
  if leaving.is_urgent {
    slots.has(leaving)
  } else {
    every held in slots { not held.is_urgent }
  }
}

// Whether the first half of the slots, rounded up, are copies of a new packet, and each packet that
// was overwritten had to go no later than all that were spared.
spec fn is_half_overwritten(slots: [Packet], earlier: [Packet], fresh: Packet) -> Bool {
  half = (slots.size + 1) / 2
  (every at in 0..half { slots[at] == fresh }) and spares_the_best(slots[half..], earlier)
}

spec fn spares_the_best(spared: [Packet], earlier: [Packet]) -> Bool {
  every packet: Packet {
    if spared.count_of(packet) < earlier.count_of(packet) {
      every held in spared { not goes_before(label_of(held), label_of(packet)) }
    } else {
      spared.count_of(packet) == earlier.count_of(packet)
    }
  }
}

// One of the lowest packets is dropped, and the first takes its place.
proof fn still_spares_the_best(spared: [Packet], earlier: [Packet], at: Int) {
  require 0 <= at < spared.size and spares_the_best(spared, earlier)
  require every held in spared { not goes_before(label_of(held), label_of(spared[at])) }

  claim spares_the_best(spared.with_item_at(at, spared[0])[1..], earlier)
}

// The node, without whatever has been mixed into its packets.
internal spec fn Node.as_copier(self) -> Copier {
  Copier {
    sensor: @sensor,
    round: @round,
    reading: @reading,
    is_alarm_raised: @is_alarm_raised,
    has_made_urgent_copies: @has_made_urgent_copies,
    slots: labels_of(@slots),
    next_slot: @next_slot,
    trades: @trades,
  }
}
