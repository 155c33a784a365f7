// Why a decoder misses no contradiction, and makes none up. It's just for proofs.
//
// A decoder doesn't keep the packets that it has heard, so it checks the waiting mixtures in their
// place. Here `measured` is any list that has the known readings, and a *misfit* is a packet that
// isn't the XOR of its ingredients' readings in that list.

part of decoder

// The round is disputed just when a packet contradicts its readings, which `measured` has.
pub proof fn disputes_are_exact(decoder: Decoder, measured: [Reading]) {
  require decoder.known.agrees_with(measured)

  claim decoder.known.is_disputed
    == any packet in decoder.heard { decoder.known.is_contradicted_by(packet, measured) }

  prove every mixture: Packet {
    if decoder.waiting.has(mixture) { not decoder.known.could_learn_from(mixture) }
  }
}

// Whether each waiting misfit stands for one that was heard, and each that was heard has one
// waiting, until a packet that contradicts the known readings disputes the round.
spec fn tracks_disputes(known: Known, waiting: Waiting, heard: [Packet]) -> Bool {
  opaque

  every measured: List<Reading> {
    if known.agrees_with(measured) { tracks_misfits(known, waiting, heard, measured) }
  }
}

spec fn tracks_misfits(
  known: Known,
  waiting: Waiting,
  heard: [Packet],
  measured: [Reading],
) -> Bool {
  (every mixture: Packet {
    not waiting.has(mixture)
      or mixture.agrees_with(measured)
      or was_heard(known, mixture, heard, measured)
  })
    and if known.is_disputed {
      any packet in heard { known.is_contradicted_by(packet, measured) }
    } else {
      every packet in heard {
        packet.agrees_with(measured) or is_waiting(known, packet, waiting, measured)
      }
    }
}

spec fn was_heard(known: Known, misfit: Packet, heard: [Packet], measured: [Reading]) -> Bool {
  any packet in heard {
    known.stands_for(misfit, packet) and not packet.agrees_with(measured)
  }
}

spec fn is_waiting(known: Known, misfit: Packet, waiting: Waiting, measured: [Reading]) -> Bool {
  any mixture: Packet {
    waiting.has(mixture) and known.stands_for(mixture, misfit) and not mixture.agrees_with(measured)
  }
}

// A decoder changes in four ways, and each keeps track of the disputes.

proof fn tracks_a_solved_packet(
  earlier: Known,
  known: Known,
  waiting: Waiting,
  heard: [Packet],
  packet: Packet,
) {
  require tracks_disputes(earlier, waiting, heard)
  require known.extends(earlier) and known.has_all(packet)
  require every measured: List<Reading> {
    if known.agrees_with(measured) {
      known.is_disputed == (earlier.is_disputed or known.is_contradicted_by(packet, measured))
    }
  }

  claim tracks_disputes(known, waiting, heard + [packet])

  nothing_is_unlearned(earlier, known)
}

proof fn tracks_a_stuck_packet(
  known: Known,
  earlier_waiting: Waiting,
  waiting: Waiting,
  heard: [Packet],
  packet: Packet,
  rest: Packet,
) {
  require tracks_disputes(known, earlier_waiting, heard) and known.stands_for(rest, packet)
  require every other: Packet {
    waiting.has(other) == (earlier_waiting.has(other) or other == rest)
  }

  require every measured: List<Reading> {
    if known.agrees_with(measured) { rest.agrees_with(measured) == packet.agrees_with(measured) }
  }

  claim tracks_disputes(known, waiting, heard + [packet])

  prove waiting.has(rest) and (heard + [packet])[heard.size] == packet
}

// Whether any dispute that has begun since `earlier` is with one of the waiting mixtures.
spec fn disputes_have_cause(known: Known, earlier: Known, waiting: Waiting) -> Bool {
  every measured: List<Reading> {
    if known.agrees_with(measured) and known.is_disputed and not earlier.is_disputed {
      any entry in waiting.entries() { known.is_contradicted_by(entry.key, measured) }
    }
  }
}

proof fn tracks_peeling(earlier: Known, known: Known, waiting: Waiting, heard: [Packet]) {
  require tracks_disputes(earlier, waiting, heard) and known.extends(earlier)
  require disputes_have_cause(known, earlier, waiting)

  claim tracks_disputes(known, waiting, heard)

  nothing_is_unlearned(earlier, known)
  prove every entry in waiting.entries() { waiting.has(entry.key) }
}

proof fn tracks_freeing(known: Known, waiting: Waiting, emptied: Waiting, heard: [Packet]) {
  require tracks_disputes(known, waiting, heard) and emptied.entries().is_empty()
  require every entry in waiting.entries() {
    known.has_all(entry.key) and not known.could_learn_from(entry.key)
  }

  claim tracks_disputes(known, emptied, heard)

  prove every measured: List<Reading> {
    if known.agrees_with(measured) and not known.is_disputed {
      every mixture: Packet { not waiting.has(mixture) or mixture.agrees_with(measured) }
    }
  }
}

proof fn nothing_is_unlearned(earlier: Known, known: Known) {
  require known.extends(earlier)

  claim every measured: List<Reading> {
    not known.agrees_with(measured) or earlier.agrees_with(measured)
  }

  claim every packet: Packet { not earlier.has_all(packet) or known.has_all(packet) }
  claim every packet: Packet {
    every rest: Packet {
      not earlier.stands_for(rest, packet) or known.stands_for(rest, packet)
    }
  }
}
