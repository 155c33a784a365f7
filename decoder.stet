// Peels the mixtures of one round apart.
//
// A mixture with two or more unknown ingredients waits on a list for each ingredient. When a
// reading is learned, only its sensor's list is walked, so a mixture is looked at no more than once
// for each of its ingredients, however many others are waiting. That's also when a mixture with no
// unknowns left is checked against the readings.

part decoder/disputes

import ./known { Known }
import ./packet { Packet, Reading, Round, SensorCount }
import ./waiting { Waiting }

pub type Decoder {
  pub readonly round: Round,
  pub readonly known: Known,
  waiting: Waiting,
  // Every packet that it has been given.
  pub readonly heard: ProofOnly<List<Packet>> = proof_only([]),
}
  claim @waiting.sensors() == @known.readings.size
  claim every packet in @heard {
    packet.round == @round and packet.has_ids_below(@known.readings.size)
  }
  // No packet is dropped before it's solved, and none that's waiting has any more to tell.
  claim every packet in @heard { accounts_for(@known, @waiting, packet) }
  claim every entry in @waiting.entries() { not @known.could_learn_from(entry.key) }
  // What it knows, and what's waiting, follow from what it has heard.
  claim every measured: List<Reading> {
    if every packet in @heard { packet.agrees_with(measured) } {
      @known.agrees_with(measured)
        and every entry in @waiting.entries() { entry.key.agrees_with(measured) }
    }
  }
  // No contradiction is missed, and none is made up.
  claim tracks_disputes(@known, @waiting, @heard)

pub fn Decoder.new(round: Round, sensors: SensorCount) -> Decoder {
  claim result.round == round and result.heard.is_empty() and result.known.readings.size == sensors

  Decoder { round, known: Known.new(sensors), waiting: Waiting.new(sensors) }
}

// Takes in a packet, and decodes all that follows from it.
pub fn Decoder.add(edit self, packet: Packet) {
  proved require packet.round == @round and packet.has_ids_below(@known.readings.size)
  claim @heard == old @heard + [packet]
  claim @round == old @round and @known.extends(old @known)
  claim never panics
  claim terminates

  known_before = @known.decoded.size
  if @known.peel(packet) is :stuck {
    // The same unknowns keep arriving in different company, and this way they're only kept once.
    rest = @known.unknown_part(packet) else panic("a stuck packet has unknown ingredients")
    @waiting.add(rest)
    proof tracks_a_stuck_packet(@known, old @waiting, @waiting, @heard, packet, rest)
  } else {
    proof tracks_a_solved_packet(old @known, @known, @waiting, @heard, packet)
  }

  spec peeled = @known

  // The earlier packets are still accounted for.
  prove every item in @heard { accounts_for(peeled, @waiting, item) } by {
    stays_accounted_for(old @known, old @waiting, peeled, @waiting, item)
  }

  // So is this one, since it was either solved or set waiting.
  prove accounts_for(peeled, @waiting, packet)
  @heard = proof_only(@heard + [packet])

  prove every measured: List<Reading> {
    if every item in @heard { item.agrees_with(measured) } {
      (every item in old @heard { item.agrees_with(measured) })
        and packet.agrees_with(measured)
        and peeled.agrees_with(measured)
        and every entry in @waiting.entries() { entry.key.agrees_with(measured) }
    }
  }

  if @known.decoded.size == known_before { return }
  revisit_all(@waiting, edit @known, known_before)
  proof tracks_peeling(peeled, @known, @waiting, @heard)

  // This frees the round's mixtures.
  if @known.is_complete() { @waiting = Waiting.new(@known.readings.size) }
}

// Peels all that follows from the readings of `known.decoded[start..]`.
fn revisit_all(waiting: Waiting, edit known: Known, start: Size) {
  proved require waiting.sensors() == known.readings.size
  proved require every entry in waiting.entries() {
    if known.could_learn_from(entry.key) { known.has_news_for(entry.key, start) }
  }

  claim is_peeled_from(known, old known, waiting)
  claim every entry in waiting.entries() { not known.could_learn_from(entry.key) }
  claim never panics
  claim terminates

  var revisited = start
  while revisited < known.decoded.size {
    // All that's learned comes from the mixtures.
    invariant is_peeled_from(known, old known, waiting)

    // Any that has more to tell is due a visit.
    invariant every entry in waiting.entries() {
      if known.could_learn_from(entry.key) { known.has_news_for(entry.key, revisited) }
    }

    decreases known.readings.size - revisited

    if known.is_complete() {
      check_all(waiting, edit known)
      return
    }

    revisit(waiting, edit known, revisited)
    revisited += 1
  }
}

// Tries again each mixture that was waiting for the reading of `known.decoded[at]`.
fn revisit(waiting: Waiting, edit known: Known, at: Size) {
  proved require at < known.decoded.size and waiting.sensors() == known.readings.size
  proved require every entry in waiting.entries() {
    if known.could_learn_from(entry.key) { known.has_news_for(entry.key, at) }
  }

  claim is_peeled_from(known, old known, waiting)
  claim every entry in waiting.entries() {
    if known.could_learn_from(entry.key) { known.has_news_for(entry.key, at + 1) }
  }

  claim never panics
  claim terminates

  sensor = known.decoded[at]
  var link = waiting.first_link(sensor)
  while link != 0 {
    // A mixture with more to tell is either further down this list, or on a later sensor's.
    invariant is_peeled_from(known, old known, waiting)
    invariant every position, entry in waiting.entries() {
      if known.could_learn_from(entry.key) {
        known.has_news_for(entry.key, at + 1) or (position < link and entry.key.lists(sensor))
      }
    }

    invariant link == 0
      or (link <= waiting.entries().size and waiting.entries()[link - 1].key.lists(sensor))
    decreases link

    (mixture, next) = waiting.follow(sensor, link)
    _ = known.peel(mixture)
    link = next
  }
}

// Once every reading is known, a mixture can only dispute them. This looks at each just once, where
// the sensors' lists would lead to it once for each ingredient.
fn check_all(waiting: Waiting, edit known: Known) {
  proved require waiting.sensors() == known.readings.size
  proved require every reading in known.readings { reading is not none }
  claim is_peeled_from(known, old known, waiting)
  claim every entry in waiting.entries() { not known.could_learn_from(entry.key) }
  claim never panics
  claim terminates

  for at in 0..waiting.size() {
    invariant is_peeled_from(known, old known, waiting)
    invariant every entry in waiting.entries()[..at] { not known.could_learn_from(entry.key) }

    _ = known.peel(waiting.mixture_at(at))
  }
}

// A packet has the same unknowns as the waiting mixture that stands for it.
pub proof fn none_is_solvable(decoder: Decoder, packet: Packet) {
  require decoder.heard.has(packet)

  claim not decoder.known.lacks_just_one(packet)

  prove every entry in decoder.waiting.entries() {
    if decoder.known.stands_for(entry.key, packet) { not decoder.known.lacks_just_one(packet) }
  }
}

// Whether the packet is solved, or one of the mixtures stands for it.
spec fn accounts_for(known: Known, waiting: Waiting, packet: Packet) -> Bool {
  known.has_all(packet) or any entry in waiting.entries() { known.stands_for(entry.key, packet) }
}

proof fn stays_accounted_for(
  earlier: Known,
  earlier_waiting: Waiting,
  known: Known,
  waiting: Waiting,
  packet: Packet,
) {
  require accounts_for(earlier, earlier_waiting, packet) and known.extends(earlier)
  require every entry in earlier_waiting.entries() { waiting.has(entry.key) }

  claim accounts_for(known, waiting, packet)
}

// Whether all that's been learned since `earlier` came from peeling the waiting mixtures.
spec fn is_peeled_from(known: Known, earlier: Known, waiting: Waiting) -> Bool {
  known.extends(earlier)
    and follows_from(known, earlier, waiting)
    and disputes_have_cause(known, earlier, waiting)
}

// Whether what's known is right for any readings that the earlier knowledge and the mixtures fit.
spec fn follows_from(known: Known, earlier: Known, waiting: Waiting) -> Bool {
  every measured: List<Reading> {
    if earlier.agrees_with(measured)
        and every entry in waiting.entries() { entry.key.agrees_with(measured) } {
      known.agrees_with(measured)
    }
  }
}
