// Peels the mixtures of one round apart.
//
// A mixture with two or more unknown ingredients waits on a list for each ingredient. When a
// reading is learned, only its sensor's list is walked, so a mixture is looked at no more than once
// for each of its ingredients, however many others are waiting.

import ./known { Known }
import ./packet { Packet, Reading, Round, SensorCount }
import ./waiting { Waiting }

pub type Decoder {
  pub readonly round: Round,
  pub readonly known: Known,
  waiting: Waiting,
  // Every packet that it has been given.
  pub readonly heard: ProofOnly<List<Packet>> = proof_only([]),
}
  claim @waiting.sensors() == @known.readings.size
  claim every packet in @heard {
    packet.round == @round and packet.has_ids_below(@known.readings.size)
  }
  // No packet is dropped before it's solved, and none that's waiting could be solved.
  claim every packet in @heard { accounts_for(@known, @waiting, packet) }
  claim every entry in @waiting.entries() { not @known.lacks_just_one(entry.key) }
  // What it knows, and what's waiting, follow from what it has heard.
  claim every measured: List<Reading> {
    if every packet in @heard { packet.agrees_with(measured) } {
      @known.agrees_with(measured)
        and every entry in @waiting.entries() { entry.key.agrees_with(measured) }
    }
  }

pub fn Decoder.new(round: Round, sensors: SensorCount) -> Decoder {
  claim result.round == round and result.heard.is_empty() and result.known.readings.size == sensors

  Decoder { round, known: Known.new(sensors), waiting: Waiting.new(sensors) }
}

// Takes in a packet, and decodes all that follows from it.
pub fn Decoder.add(edit self, packet: Packet) {
  proved require packet.round == @round and packet.has_ids_below(@known.readings.size)
  claim @heard == old @heard + [packet]
  claim @round == old @round and @known.extends(old @known)
  claim never panics
  claim terminates

  var revisited = @known.decoded.size
  if @known.peel(packet) is :stuck {
    // The same unknowns keep arriving in different company, and this way they're only kept once.
    @waiting.add(@known.unknown_part(packet) else panic("a stuck packet has unknown ingredients"))
  }

  spec peeled = @known

  // The earlier packets are still accounted for.
  prove every item in @heard { accounts_for(peeled, @waiting, item) } by {
    stays_accounted_for(old @known, old @waiting, peeled, @waiting, item)
  }

  // So is this one, since it was either solved or set waiting.
  prove accounts_for(peeled, @waiting, packet)
  @heard = proof_only(@heard + [packet])

  prove every measured: List<Reading> {
    if every item in @heard { item.agrees_with(measured) } {
      (every item in old @heard { item.agrees_with(measured) })
        and packet.agrees_with(measured)
        and peeled.agrees_with(measured)
        and every entry in @waiting.entries() { entry.key.agrees_with(measured) }
    }
  }

  while revisited < @known.decoded.size {
    // All that's learned comes from the waiting mixtures, and any solvable one is due a visit.
    invariant @known.extends(peeled) and follows_from(@known, peeled, @waiting)
    invariant every entry in @waiting.entries() {
      if @known.lacks_just_one(entry.key) { @known.has_news_for(entry.key, revisited) }
    }

    decreases @known.readings.size - revisited

    if @known.is_complete() {
      @waiting = Waiting.new(@known.readings.size)  // This frees the round's mixtures.
      return
    }

    revisit(@waiting, edit @known, revisited)
    revisited += 1
  }
}

// Tries again each mixture that was waiting for the reading of `known.decoded[at]`.
fn revisit(mixtures: Waiting, edit known: Known, at: Size) {
  proved require at < known.decoded.size and mixtures.sensors() == known.readings.size
  proved require every entry in mixtures.entries() {
    if known.lacks_just_one(entry.key) { known.has_news_for(entry.key, at) }
  }

  claim known.extends(old known) and follows_from(known, old known, mixtures)
  claim every entry in mixtures.entries() {
    if known.lacks_just_one(entry.key) { known.has_news_for(entry.key, at + 1) }
  }

  claim never panics
  claim terminates

  sensor = known.decoded[at]
  var link = mixtures.first_link(sensor)
  while link != 0 {
    // A solvable mixture is either further down this list, or on a later sensor's.
    invariant known.extends(old known) and follows_from(known, old known, mixtures)
    invariant every position, entry in mixtures.entries() {
      if known.lacks_just_one(entry.key) {
        known.has_news_for(entry.key, at + 1) or (position < link and entry.key.lists(sensor))
      }
    }

    invariant link == 0
      or (link <= mixtures.entries().size and mixtures.entries()[link - 1].key.lists(sensor))
    decreases link

    (mixture, next) = mixtures.follow(sensor, link)
    _ = known.peel(mixture)
    link = next
  }
}

// A packet has the same unknowns as the waiting mixture that stands for it.
pub proof fn none_is_solvable(decoder: Decoder, packet: Packet) {
  require decoder.heard.has(packet)

  claim not decoder.known.lacks_just_one(packet)

  prove every entry in decoder.waiting.entries() {
    if decoder.known.stands_for(entry.key, packet) { not decoder.known.lacks_just_one(packet) }
  }
}

// Whether the packet is solved, or one of the mixtures stands for it.
spec fn accounts_for(known: Known, mixtures: Waiting, packet: Packet) -> Bool {
  known.has_all(packet) or any entry in mixtures.entries() { known.stands_for(entry.key, packet) }
}

proof fn stays_accounted_for(
  earlier: Known,
  fewer: Waiting,
  known: Known,
  mixtures: Waiting,
  packet: Packet,
) {
  require accounts_for(earlier, fewer, packet) and known.extends(earlier)
  require every entry in fewer.entries() { mixtures.has(entry.key) }

  claim accounts_for(known, mixtures, packet)
}

// Whether what's known is right for any readings that the earlier knowledge and the mixtures fit.
spec fn follows_from(known: Known, earlier: Known, mixtures: Waiting) -> Bool {
  every measured: List<Reading> {
    if earlier.agrees_with(measured)
        and every entry in mixtures.entries() { entry.key.agrees_with(measured) } {
      known.agrees_with(measured)
    }
  }
}
