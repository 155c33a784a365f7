// A model of nodes that only copy. It's just for proofs.
//
// A real node moves its packets as these do, whatever it mixes into them. The model has no degree,
// so mixing can't win a strategy more slots, turns or trades.

import ./node { skips_a_slot }
import ./packet { Packet, Reading, Round, SensorId }

// The reading that a packet set out with, which is all that plain copying would have in it.
pub data Label {
  round: Round,
  origin: SensorId,
  // None for an ordinary packet, whose payload depends on what has been mixed in.
  urgent_reading: Reading? = none,
}

pub spec fn Label.is_urgent(self) -> Bool { @urgent_reading is not none }

pub spec fn label_of(packet: Packet) -> Label {
  urgent_reading = if packet.is_urgent { some(packet.payload) } else { none }
  Label { round: packet.round, origin: packet.ingredients()[0], urgent_reading }
}

pub spec fn labels_of(packets: [Packet]) -> [Label] { packets.map(packet => label_of(packet)) }

pub spec data Copier {
  sensor: SensorId,
  round: Round,
  reading: Reading,
  is_alarm_raised: Bool,
  has_made_urgent_copies: Bool,
  slots: List<Label>,
  next_slot: Int,
  trades: u32,
}

pub spec fn Copier.offer(self) -> Label {
  @slots.get(@next_slot) else Label { round: 0, origin: @sensor }
}

spec fn Copier.moved_on(self) -> Copier {
  Copier { ..self, next_slot: if @next_slot + 1 < @slots.size { @next_slot + 1 } else { 0 } }
}

spec fn Copier.with_urgent_first(self) -> Copier {
  Copier { ..self, next_slot: first_urgent(@slots, @next_slot) }
}

// The position of the first urgent packet, counting from `turn`, or `turn` if there's none.
pub spec fn first_urgent(slots: [Label], turn: Int) -> Int {
  if not (0 <= turn < slots.size) { return turn }
  if slots[turn..].find_where(label => label.is_urgent()) is some(ahead) { return turn + ahead }
  slots.find_where(label => label.is_urgent()) else turn
}

// Every copy of the packet that it has sent to the base is now ordinary.
pub spec fn Copier.after_sending(self) -> Copier {
  Copier { ..self, slots: made_ordinary(@slots, @offer()) }.moved_on().with_urgent_first()
}

pub spec fn made_ordinary(slots: [Label], sent: Label) -> [Label] {
  claim result.size == slots.size and (sent.is_urgent() or result == slots)

  ordinary = Label { ..sent, urgent_reading: none }
  slots.map(label => if label == sent { ordinary } else { label })
}

pub spec fn Copier.after_accepting(self, label: Label) -> Copier {
  if not (0 <= @next_slot < @slots.size <= Size.max_items()) { return self }
  next = Copier { ..self, slots: @slots.with_item_at(@next_slot, label), trades: @trades +% 1 }
  if skips_a_slot(@sensor, next.trades, @slots.size) {
    next.moved_on().moved_on().with_urgent_first()
  } else {
    next.moved_on().with_urgent_first()
  }
}

pub spec fn Copier.after_measuring(self, round: Round, reading: Reading) -> Copier {
  Copier { ..self, round, reading }.with_own_copies()
}

pub spec fn Copier.with_alarm(self, is_raised: Bool) -> Copier {
  next = Copier { ..self, is_alarm_raised: is_raised }
  if is_raised and not @has_made_urgent_copies { next.with_own_copies() } else { next }
}

pub spec fn Copier.with_own_copies(self) -> Copier {
  urgent_reading = if @is_alarm_raised { some(@reading) } else { none }
  fresh = Label { round: @round, origin: @sensor, urgent_reading }
  slots = with_lowest_replaced(@slots, (@slots.size + 1) / 2, fresh)
  Copier {
    ..self,
    slots,
    next_slot: 0,
    has_made_urgent_copies: @is_alarm_raised,
  }.with_urgent_first()
}

// Fills the first `count` slots, one at a time. What was in each moves to the place of the next
// packet to be overwritten.
pub spec fn with_lowest_replaced(slots: [Label], count: Int, fresh: Label) -> [Label] {
  claim result.size == slots.size

  if not (1 <= count <= slots.size) { return slots }
  earlier = with_lowest_replaced(slots, count - 1, fresh)
  earlier
    .with_item_at(first_lowest(earlier, count - 1), earlier[count - 1])
    .with_item_at(count - 1, fresh)
}

// Ordinary packets are overwritten before urgent ones, and within each kind the oldest rounds
// first.
pub spec fn goes_before(a: Label, b: Label) -> Bool {
  if a.is_urgent() == b.is_urgent() { a.round < b.round } else { b.is_urgent() }
}

// The position of the first packet in `slots[start..]` that none there goes before.
pub spec fn first_lowest(slots: [Label], start: Int) -> Int {
  require 0 <= start < slots.size

  claim start <= result < slots.size
  claim every at in start..slots.size { not goes_before(slots[at], slots[result]) }
  claim every at in start..result { goes_before(slots[result], slots[at]) }
  decreases slots.size - start

  if start == slots.size - 1 { return start }
  later = first_lowest(slots, start + 1)
  if goes_before(slots[later], slots[start]) { later } else { start }
}

// A whole network of copiers, by sensor, and all that they've sent to the base.
pub spec data Traffic { copiers: List<Copier>, has_sent_own: List<Bool>, delivered: List<Label> }

pub spec fn Traffic.after_measuring(
  self,
  round: Round,
  readings: [Reading],
  alive: [Bool],
) -> Traffic {
  copiers = @copiers.map(copier => {
    if alive.get(copier.sensor) == true and readings.get(copier.sensor) is some(reading) {
      copier.after_measuring(round, reading)
    } else {
      copier
    }
  })

  Traffic { ..self, copiers, has_sent_own: @has_sent_own.map(_ => false) }
}

pub spec fn Traffic.with_alarm(self, sensor: SensorId, is_raised: Bool) -> Traffic {
  copier = @copiers.get(sensor) else return self
  Traffic { ..self, copiers: @copiers.with_item_at(sensor, copier.with_alarm(is_raised)) }
}

// The new node has an ordinary copy of its reading in every slot, and nothing of the old one's.
pub spec fn Traffic.after_replacing(
  self,
  sensor: SensorId,
  round: Round,
  reading: Reading,
) -> Traffic {
  former = @copiers.get(sensor) else return self
  if sensor >= @has_sent_own.size { return self }
  slots = former.slots.map(_ => Label { round, origin: sensor })
  fresh = Copier {
    sensor,
    round,
    reading,
    is_alarm_raised: false,
    has_made_urgent_copies: false,
    slots,
    next_slot: 0,
    trades: 0,
  }

  Traffic {
    ..self,
    copiers: @copiers.with_item_at(sensor, fresh),
    has_sent_own: @has_sent_own.with_item_at(sensor, false),
  }
}

pub spec fn Traffic.after_trades(self, trades: [(SensorId, SensorId)]) -> Traffic {
  (sensor, neighbor) = trades.last() else return self
  @after_trades(trades[..trades.size - 1]).after_trade(sensor, neighbor)
}

pub spec fn Traffic.after_trade(self, sensor: SensorId, neighbor: SensorId) -> Traffic {
  caller = @copiers.get(sensor) else return self
  called = @copiers.get(neighbor) else return self
  copiers = @copiers
    .with_item_at(sensor, caller.after_accepting(called.offer()))
    .with_item_at(neighbor, called.after_accepting(caller.offer()))
  Traffic { ..self, copiers }
}

pub spec fn Traffic.after_sends(self, senders: [SensorId]) -> Traffic {
  sensor = senders.last() else return self
  @after_sends(senders[..senders.size - 1]).after_send(sensor)
}

// A sensor's first packet in a round is its own reading, and leaves its slots and their turn alone.
pub spec fn Traffic.after_send(self, sensor: SensorId) -> Traffic {
  sender = @copiers.get(sensor) else return self
  if @has_sent_own.get(sensor) == false {
    return Traffic {
      ..self,
      has_sent_own: @has_sent_own.with_item_at(sensor, true),
      delivered: @delivered + [Label { round: sender.round, origin: sensor }],
    }
  }

  Traffic {
    ..self,
    copiers: @copiers.with_item_at(sensor, sender.after_sending()),
    delivered: @delivered + [sender.offer()],
  }
}
