// Peels the mixtures of one round apart.
//
// A mixture with two or more unknown ingredients waits on a list for each ingredient. When a
// reading is learned, only its sensor's list is walked, so a mixture is looked at no more than once
// for each of its ingredients, however many others are waiting. That's also when a mixture with no
// unknowns left is checked against the readings.

part decoder/disputes, decoder/peeling

import ./known { Known }
import ./packet { Packet, Reading, Round, SensorCount }
import ./waiting { Waiting }

pub type Decoder {
  pub readonly round: Round,
  pub readonly known: Known,
  waiting: Waiting,
  // Every packet that it has been given.
  pub readonly heard: ProofOnly<List<Packet>> = proof_only([]),
}
  claim @waiting.sensors() == @known.readings.size
  claim every packet in @heard {
    packet.round == @round and packet.has_ids_below(@known.readings.size)
  }
  // It has lost nothing of what it has heard, and has made nothing up.
  claim sums_up(@known, @waiting, @heard)
  // No mixture that's waiting has any more to tell.
  claim every entry in @waiting.entries() { not @known.could_learn_from(entry.key) }

pub fn Decoder.new(round: Round, sensors: SensorCount) -> Decoder {
  claim result.round == round and result.heard.is_empty() and result.known.readings.size == sensors

  Decoder { round, known: Known.new(sensors), waiting: Waiting.new(sensors) }
}

// Takes in a packet, and decodes all that follows from it.
pub fn Decoder.add(edit self, packet: Packet) {
  proved require packet.round == @round and packet.has_ids_below(@known.readings.size)
  claim @heard == old @heard + [packet]
  claim @round == old @round and @known.extends(old @known)
  claim never panics
  claim terminates

  known_before = @known.decoded.size
  solve_or_hold(packet, edit @known, edit @waiting, @heard)
  @heard = proof_only(@heard + [packet])
  if @known.decoded.size == known_before { return }

  spec peeled = @known
  revisit_all(@waiting, edit @known, known_before)
  proof peeling_sums_up(peeled, @known, @waiting, @heard)

  // This frees the round's mixtures.
  if @known.is_complete() {
    proof freeing_sums_up(@known, @waiting, @heard)
    @waiting = Waiting.new(@known.readings.size)
  }
}

// Learns what it can from one packet, or sets it waiting if it has two or more unknowns.
fn solve_or_hold(
  packet: Packet,
  edit known: Known,
  edit waiting: Waiting,
  heard: ProofOnly<List<Packet>>,
) {
  proved require waiting.sensors() == known.readings.size
    and packet.has_ids_below(known.readings.size)
  proved require sums_up(known, waiting, heard)
  proved require every entry in waiting.entries() { not known.could_learn_from(entry.key) }
  claim known.extends(old known) and waiting.sensors() == known.readings.size
  claim sums_up(known, waiting, heard + [packet])
  claim every entry in waiting.entries() {
    if known.could_learn_from(entry.key) { known.has_news_for(entry.key, (old known).decoded.size) }
  }

  claim never panics
  claim terminates

  if known.peel(packet) is :stuck {
    // The same unknowns keep arriving in different company, and this way they're only kept once.
    rest = known.unknown_part(packet) else panic("a stuck packet has unknown ingredients")
    waiting.add(rest)
    proof tracks_a_stuck_packet(known, old waiting, waiting, heard, packet, rest)
  } else {
    proof tracks_a_solved_packet(old known, known, waiting, heard, packet)
  }

  // The earlier packets are still accounted for.
  prove every item in heard { accounts_for(known, waiting, item) } by {
    stays_accounted_for(old known, old waiting, known, waiting, item)
  }

  // So is this one, since it was either solved or set waiting.
  prove accounts_for(known, waiting, packet)

  prove every measured: List<Reading> {
    if every item in heard + [packet] { item.agrees_with(measured) } {
      (every item in heard { item.agrees_with(measured) })
        and packet.agrees_with(measured)
        and known.agrees_with(measured)
        and every entry in waiting.entries() { entry.key.agrees_with(measured) }
    }
  }
}

// Peels all that follows from the readings of `known.decoded[start..]`.
fn revisit_all(waiting: Waiting, edit known: Known, start: Size) {
  proved require waiting.sensors() == known.readings.size
  proved require every entry in waiting.entries() {
    if known.could_learn_from(entry.key) { known.has_news_for(entry.key, start) }
  }

  claim is_peeled_from(known, old known, waiting)
  claim every entry in waiting.entries() { not known.could_learn_from(entry.key) }
  claim never panics
  claim terminates

  var revisited = start
  while revisited < known.decoded.size {
    // All that's learned comes from the mixtures.
    invariant is_peeled_from(known, old known, waiting)

    // Any that has more to tell is due a visit.
    invariant every entry in waiting.entries() {
      if known.could_learn_from(entry.key) { known.has_news_for(entry.key, revisited) }
    }

    decreases known.readings.size - revisited

    if known.is_complete() {
      check_all(waiting, edit known)
      return
    }

    revisit(waiting, edit known, revisited)
    revisited += 1
  }
}

// Tries again each mixture that was waiting for the reading of `known.decoded[at]`.
fn revisit(waiting: Waiting, edit known: Known, at: Size) {
  proved require at < known.decoded.size and waiting.sensors() == known.readings.size
  proved require every entry in waiting.entries() {
    if known.could_learn_from(entry.key) { known.has_news_for(entry.key, at) }
  }

  claim is_peeled_from(known, old known, waiting)
  claim every entry in waiting.entries() {
    if known.could_learn_from(entry.key) { known.has_news_for(entry.key, at + 1) }
  }

  claim never panics
  claim terminates

  sensor = known.decoded[at]
  var link = waiting.first_link(sensor)
  while link != 0 {
    // A mixture with more to tell is either further down this list, or on a later sensor's.
    invariant is_peeled_from(known, old known, waiting)
    invariant every position, entry in waiting.entries() {
      if known.could_learn_from(entry.key) {
        known.has_news_for(entry.key, at + 1) or (position < link and entry.key.lists(sensor))
      }
    }

    invariant link == 0
      or (link <= waiting.entries().size and waiting.entries()[link - 1].key.lists(sensor))
    decreases link

    (mixture, next) = waiting.follow(sensor, link)
    _ = known.peel(mixture)
    link = next
  }
}

// Once every reading is known, a mixture can only dispute them. This looks at each just once, where
// the sensors' lists would lead to it once for each ingredient.
fn check_all(waiting: Waiting, edit known: Known) {
  proved require waiting.sensors() == known.readings.size
  proved require every reading in known.readings { reading is not none }
  claim is_peeled_from(known, old known, waiting)
  claim every entry in waiting.entries() { not known.could_learn_from(entry.key) }
  claim never panics
  claim terminates

  for at in 0..waiting.size() {
    invariant is_peeled_from(known, old known, waiting)
    invariant every entry in waiting.entries()[..at] { not known.could_learn_from(entry.key) }

    _ = known.peel(waiting.mixture_at(at))
  }
}
