// The nodes and the base that one strategy has in a simulation.
//
// This file runs them. Of its parts, one makes the reports, and each of the others defines the
// terms of one kind of claim.

part network/fairness, network/keeping, network/reports, network/sharing, network/truth

import ./base { Base, no_lone_unknown, readings_are_exact }
import ./copier { Label, Traffic, label_of, labels_of }
import ./node { Node, SlotCount }
import ./packet { Degree, Packet, Reading, Round, SensorId }

// One strategy's nodes, by sensor, and its base. A dead sensor's node stays as it was when it died,
// until it's replaced.
pub type Network {
  pub readonly nodes: List<Node>,
  pub readonly base: Base,
  // The readings that it has been given, by round and then by sensor.
  pub readonly measured: ProofOnly<List<List<Reading>>>,
  // Whether each sensor has sent the base its latest reading.
  has_sent_own: List<Bool>,
  // The label of each packet that has been sent to the base.
  delivered: ProofOnly<List<Label>> = proof_only([]),
}
  claim @base.sensors == @nodes.size and @base.first_kept_round == 0
  claim every readings in @measured { readings.size == @nodes.size }
  claim every sensor, member in @nodes { member.sensor == sensor }
  claim has_heard(@base, @delivered)
  // Every packet is the XOR of its ingredients' readings in its round, wherever it is.
  claim every member in @nodes { is_sound(member, @measured) }
  claim every round: Round {
    every item in @base.heard(round) { item.round == round and is_true(item, @measured) }
  }
  // A sensor only has to send its reading once, since the base keeps it.
  claim has_own_readings(@base, @nodes, @has_sent_own)
  claim every method { keeps_readings(@base, old @base) }

// Starts round 0, with a node for each reading.
internal fn Network.new(slots: SlotCount, readings: [Reading]) -> Network {
  claim result.measured == [readings]
  claim every member in result.nodes { member.round == 0 and member.slots.size == slots }
  claim result.is_unmixed()
  claim every sensor: SensorId { result.is_unshared(sensor) }

  Network {
    nodes: List.filled_by(
      readings.size,
      sensor => Node.new(u16(sensor), slots, 0, readings[sensor]),
    ),
    base: Base.new(readings.size),
    measured: proof_only([readings]),
    has_sent_own: List.filled(readings.size, false),
  }
}

// Gives each living node its reading of the next round.
internal fn Network.measure(edit self, round: Round, readings: [Reading], alive: [Bool]) {
  proved require round == @measured.size
    and readings.size == @nodes.size
    and alive.size == @nodes.size
  claim @measured == old @measured + [readings] and @nodes.size == old @nodes.size
  claim every sensor, member in @nodes {
    if alive[sensor] {
      member.round == round and member.slots.size == (old @nodes)[sensor].slots.size
    } else {
      identical(member, (old @nodes)[sensor])
    }
  }

  claim @traffic() == (old self).traffic().after_measuring(round, readings, alive)
  claim if (old self).is_unmixed() { @is_unmixed() }
  claim every sensor: SensorId { @is_unshared(sensor) }
  claim never panics

  @measured = proof_only(@measured + [readings])
  @has_sent_own.fill(false)
  for sensor, reading in readings {
    // Every packet stays true, and just the living nodes so far have measured.
    invariant every at, member in @nodes { member.sensor == at and is_sound(member, @measured) }
    invariant every at, member in @nodes {
      if at < sensor and alive[at] {
        member.round == round and member.slots.size == (old @nodes)[at].slots.size
      } else {
        identical(member, (old @nodes)[at])
      }
    }

    invariant every other: SensorId { no_others_hold(@nodes, round, other) }
    invariant every at in 0..sensor {
      not alive[at]
        or @nodes[at].as_copier()
          == (old @nodes)[at].as_copier().after_measuring(round, readings[at])
    }

    if not alive[sensor] { continue }
    @nodes[sensor].measure(round, reading) catch _ { panic("the rounds only go up") }
  }
}

internal fn Network.set_alarm(edit self, sensor: SensorId, is_raised: Bool) {
  proved require sensor < @nodes.size
  claim @nodes[sensor].is_alarm_raised == is_raised
  claim if has_just_its_own((old @nodes)[sensor]) { has_just_its_own(@nodes[sensor]) }
  claim @measured == old @measured and keep_their_own(@nodes, old @nodes)
  claim every at, member in @nodes { at == sensor or identical(member, (old @nodes)[at]) }
  claim @traffic() == (old self).traffic().with_alarm(sensor, is_raised)
  claim if (old self).is_unmixed() { @is_unmixed() }
  claim every other: SensorId {
    if (old self).is_unshared(other) { @is_unshared(other) }
  }

  claim never panics

  if is_raised { @nodes[sensor].raise_alarm() } else { @nodes[sensor].lower_alarm() }

  // An importer has to find this proof again, and this step keeps its search short.
  prove is_sound(@nodes[sensor], @measured)
}

// Puts a new node in a sensor's place, with a reading of the latest round.
internal fn Network.replace(edit self, sensor: SensorId, round: Round, reading: Reading) {
  proved require sensor < @nodes.size and round + 1 == @measured.size

  // Any packet that had another reading of this sensor and round would no longer be true.
  proved require @is_unshared(sensor) or @measured[round][sensor] == reading
  claim @measured == with_reading(old @measured, round, sensor, reading)
  claim @nodes.size == old @nodes.size and identical(@base, old @base)
  claim @nodes[sensor].round == round and @nodes[sensor].reading == reading
  claim @nodes[sensor].slots.size == (old @nodes)[sensor].slots.size
  claim has_just_its_own(@nodes[sensor]) and not @nodes[sensor].is_alarm_raised
  claim every at, member in @nodes { at == sensor or identical(member, (old @nodes)[at]) }
  claim @traffic() == (old self).traffic().after_replacing(sensor, round, reading)
  claim if (old self).is_unmixed() { @is_unmixed() }
  claim every other: SensorId {
    if (old self).is_unshared(other) { @is_unshared(other) }
  }

  claim never panics

  spec updated = with_reading(@measured, round, sensor, reading)
  prove every item: Packet {
    if is_true(item, @measured)
        and (not carries(item, round, sensor) or @measured[round][sensor] == reading) {
      is_true(item, updated)
    }
  } by {
    stays_true(item, @measured, round, sensor, reading)
  }

  @measured = proof_only(updated)
  @nodes[sensor] = Node.new(sensor, @nodes[sensor].slots.size, round, reading)
  @has_sent_own[sensor] = false
}

// Makes the trades in order, and then has each sender send the base a packet.
internal fn Network.step(
  edit self,
  trades: [(SensorId, SensorId)],
  senders: [SensorId],
  degree: Degree,
) {
  proved require every pair in trades { pair.0 != pair.1 and max(pair.0, pair.1) < @nodes.size }
  proved require every sensor in senders { sensor < @nodes.size }
  claim @measured == old @measured and keep_their_own(@nodes, old @nodes)
  claim idle_nodes_stay(@nodes, old @nodes, trades, senders)
  claim if degree == 1 and (old self).is_unmixed() { @is_unmixed() }
  claim never panics

  // The base never hears from a sensor and is left without that sensor's latest reading.
  claim every sensor in senders { has_reading_of(@base, @nodes[sensor]) }

  // A reading only gets out of its node by a trade or a send.
  claim every sensor: SensorId {
    if (old self).is_unshared(sensor) and not takes_part(sensor, trades, senders) {
      @is_unshared(sensor)
    }
  }

  // Where the packets go doesn't depend on the degree.
  claim @traffic() == (old self).traffic().after_trades(trades).after_sends(senders)

  spec start = @traffic()
  for at, (sensor, neighbor) in trades {
    invariant @is_partway_from(old self, trades, senders, degree)
    invariant @traffic() == start.after_trades(trades[..at])

    @prefetch_after(at, trades)
    @trade(sensor, neighbor, degree)
  }

  for at, sensor in senders {
    invariant @is_partway_from(old self, trades, senders, degree)
    invariant @traffic() == start.after_trades(trades).after_sends(senders[..at])
    invariant every earlier in senders[..at] { has_reading_of(@base, @nodes[earlier]) }

    @send(sensor, degree)
  }
}

// A large network mostly waits for memory, so a later trade's neighbor is fetched early, and then
// both of its offers.
fn Network.prefetch_after(self, at: Size, trades: [(SensorId, SensorId)]) {
  if trades.get(at + 16) is some((_, later)) { @nodes.prefetch(later) }
  if trades.get(at + 8) is some((caller, called)) {
    @nodes[caller].prefetch_offer()
    @nodes[called].prefetch_offer()
  }
}

fn Network.trade(edit self, sensor: SensorId, neighbor: SensorId, degree: Degree) {
  proved require sensor != neighbor and max(sensor, neighbor) < @nodes.size
  claim @measured == old @measured and keep_their_own(@nodes, old @nodes)
  claim every at, member in @nodes {
    at == sensor or at == neighbor or identical(member, (old @nodes)[at])
  }

  claim if degree == 1 and (old self).is_unmixed() { @is_unmixed() }
  claim every other: SensorId {
    if (old self).is_unshared(other) and other != sensor and other != neighbor {
      @is_unshared(other)
    }
  }

  claim @traffic() == (old self).traffic().after_trade(sensor, neighbor)
  claim never panics

  prove is_true(@nodes[sensor].offer(degree), @measured)
  prove is_true(@nodes[neighbor].offer(degree), @measured)
  @nodes.edit_two(sensor, neighbor, (a, b) => a.trade(edit b, degree))
}

// A sensor's first packet in each round is its own reading, since all the copies that it traded
// away may have burned.
fn Network.send(edit self, sensor: SensorId, degree: Degree) {
  proved require sensor < @nodes.size
  claim @measured == old @measured and keep_their_own(@nodes, old @nodes)
  claim every at, member in @nodes { at == sensor or identical(member, (old @nodes)[at]) }
  claim if degree == 1 and (old self).is_unmixed() { @is_unmixed() }
  claim every other: SensorId {
    if (old self).is_unshared(other) and other != sensor { @is_unshared(other) }
  }

  claim @traffic() == (old self).traffic().after_send(sensor)
  claim has_reading_of(@base, @nodes[sensor])
  claim never panics

  prove is_true(@nodes[sensor].remixed(degree), @measured)
  sent = if @has_sent_own[sensor] {
    @nodes[sensor].send_copy(degree)
  } else {
    @nodes[sensor].own_packet()
  }

  // An importer has to find this proof again, and without this step its search can run out.
  prove is_sound(@nodes[sensor], @measured)
  prove is_true(sent, @measured)
  _ = @base.receive(sent) catch _ { panic(never_refused) }
  @delivered = proof_only(@delivered + [label_of(sent)])

  // An unmixed reading has no other ingredient to wait for, so the base decodes it at once.
  prove has_reading_of(@base, @nodes[sensor]) by {
    if not @has_sent_own[sensor] { no_lone_unknown(@base, sent.round, sent) }
  }

  @has_sent_own[sensor] = true
}

const never_refused = "the base knows every sensor, and keeps every round"

// What holds after each of a step's trades and sends.
spec fn Network.is_partway_from(
  self,
  start: Network,
  trades: [(SensorId, SensorId)],
  senders: [SensorId],
  degree: Degree,
) -> Bool {
  @measured == start.measured
    and keep_their_own(@nodes, start.nodes)
    and keeps_readings(@base, start.base)
    and idle_nodes_stay(@nodes, start.nodes, trades, senders)
    and (degree > 1 or not start.is_unmixed() or @is_unmixed())
    and every sensor: SensorId {
      not start.is_unshared(sensor) or takes_part(sensor, trades, senders) or @is_unshared(sensor)
    }
}
