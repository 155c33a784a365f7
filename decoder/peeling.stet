// Why a decoder gets every reading that can be peeled, and none that's wrong. It's just for proofs.

part of decoder

// A packet has the same unknowns as the waiting mixture that stands for it.
pub proof fn none_is_solvable(decoder: Decoder, packet: Packet) {
  require decoder.heard.has(packet)

  claim not decoder.known.lacks_just_one(packet)

  prove every entry in decoder.waiting.entries() {
    if decoder.known.stands_for(entry.key, packet) { not decoder.known.lacks_just_one(packet) }
  }
}

// Whether the known readings and the waiting mixtures can stand in for the packets that were heard.
spec fn sums_up(known: Known, waiting: Waiting, heard: [Packet]) -> Bool {
  (every packet in heard { accounts_for(known, waiting, packet) })
    and follows_from_heard(known, waiting, heard)
    and tracks_disputes(known, waiting, heard)
}

// Whether the packet is solved, or one of the mixtures stands for it.
spec fn accounts_for(known: Known, waiting: Waiting, packet: Packet) -> Bool {
  known.has_all(packet) or any entry in waiting.entries() { known.stands_for(entry.key, packet) }
}

proof fn stays_accounted_for(
  earlier: Known,
  earlier_waiting: Waiting,
  known: Known,
  waiting: Waiting,
  packet: Packet,
) {
  require accounts_for(earlier, earlier_waiting, packet) and known.extends(earlier)
  require every entry in earlier_waiting.entries() { waiting.has(entry.key) }

  claim accounts_for(known, waiting, packet)
}

// Whether what's known, and what's waiting, are right for any readings that the packets fit.
spec fn follows_from_heard(known: Known, waiting: Waiting, heard: [Packet]) -> Bool {
  every measured: List<Reading> {
    if every packet in heard { packet.agrees_with(measured) } {
      known.agrees_with(measured)
        and every entry in waiting.entries() { entry.key.agrees_with(measured) }
    }
  }
}

// Whether all that's been learned since `earlier` came from peeling the waiting mixtures.
spec fn is_peeled_from(known: Known, earlier: Known, waiting: Waiting) -> Bool {
  known.extends(earlier)
    and follows_from(known, earlier, waiting)
    and disputes_have_cause(known, earlier, waiting)
}

// Whether what's known is right for any readings that the earlier knowledge and the mixtures fit.
spec fn follows_from(known: Known, earlier: Known, waiting: Waiting) -> Bool {
  every measured: List<Reading> {
    if earlier.agrees_with(measured)
        and every entry in waiting.entries() { entry.key.agrees_with(measured) } {
      known.agrees_with(measured)
    }
  }
}

proof fn peeling_sums_up(earlier: Known, known: Known, waiting: Waiting, heard: [Packet]) {
  require sums_up(earlier, waiting, heard) and is_peeled_from(known, earlier, waiting)

  claim sums_up(known, waiting, heard)

  tracks_peeling(earlier, known, waiting, heard)
}

// Once every reading is known, and each mixture has been checked, none of them is needed.
proof fn freeing_sums_up(known: Known, waiting: Waiting, heard: [Packet]) {
  require sums_up(known, waiting, heard) and waiting.sensors() == known.readings.size
  require every reading in known.readings { reading is not none }
  require every entry in waiting.entries() { not known.could_learn_from(entry.key) }

  claim every emptied: Waiting {
    if emptied.entries().is_empty() { sums_up(known, emptied, heard) }
  }

  prove every emptied: Waiting {
    if emptied.entries().is_empty() { tracks_disputes(known, emptied, heard) }
  } by {
    tracks_freeing(known, waiting, emptied, heard)
  }
}
