// Runs the growth code and plain copying side by side, on the same plantation.
//
// Each has its own nodes and its own base. Every random choice is made once and applied to both, so
// the two differ only in whether readings are mixed.

import random
import ./copier { labels_of }
import ./fire { Fire }
import ./network { LastReadings, Network, Tally, has_just_its_own, takes_part, with_reading }
import ./node { SlotCount, slots_for_new_reading }
import ./packet { Degree, Reading, Round, SensorId, max_degree }
import ./plantation { Place, Plantation }
import ./schedule { Schedule }
import ./timetable { Timetable }

pub data Settings {
  plantation: Plantation,
  fires: List<Fire> = [],
  // A sensor's alarm is raised this many ticks before a fire burns it. With 0, it isn't.
  warning_ticks: Size = 0,
  slots: SlotCount = 4,
  final_degree: Degree = max_degree,
  base_place: Place = Place { column: 0, row: 0 },
  // The base hears the sensors that are at most this many columns and this many rows from it.
  base_range: Size = 4,
  // How many packets the base hears in a tick. Each is from a different sensor.
  base_packets_per_tick: u16 = 1,
  seed: Int = 0,
}

// How one round stands at one moment.
pub data Report { tick: Size, alive: Size, growth: Tally, copying: Tally }

// How the dead sensors' last readings stand at one moment, whatever rounds they're from.
pub data LastReadingsReport { growth: LastReadings, copying: LastReadings }

pub type Simulation {
  pub readonly settings: Settings,
  pub readonly tick: Size = 0,
  pub readonly round: Round = 0,
  pub readonly growth: Network,
  pub readonly copying: Network,
  alive: List<Bool>,
  // Whether each sensor, or one that it replaced, has traded or sent in this round.
  has_shared: List<Bool>,
  // The sensors that the base can hear while they're alive.
  near_base: List<SensorId>,
  timetable: Timetable,
  // How many packets the base hears in a tick while every sensor is alive.
  planned_packets_per_tick: Size,
  round_start: Size = 0,
  schedule: Schedule,
  rng: random.Rng,
}
  claim @alive.size == @settings.plantation.sensors()
  claim every sensor in @near_base { sensor < @alive.size }
  // Both strategies are given the same readings.
  claim @growth.measured == @copying.measured and @growth.measured.size == @round + 1
  claim @growth.is_up_to_date(@alive, @round, @settings.slots)
  claim @copying.is_up_to_date(@alive, @round, @settings.slots)
  claim @has_shared.size == @alive.size
  // A reading of this round is nowhere but in its own node, until that has traded or sent.
  claim every sensor, has_shared in @has_shared {
    if has_shared {
      @growth.nodes[sensor].round == @round
    } else {
      @growth.is_unshared(u16(sensor)) and @copying.is_unshared(u16(sensor))
    }
  }
  // The comparison is fair: the strategies differ only in that plain copying never mixes.
  claim @growth.traffic() == @copying.traffic() and @copying.is_unmixed()
  // Until it's replaced, a dead sensor stays dead, and neither strategy changes its node.
  claim every pub method except [replace] {
    identical(@settings, old @settings) and every sensor, was_alive in old @alive {
      was_alive
        or (not @alive[sensor]
          and identical(@growth.nodes[sensor], (old @growth).nodes[sensor])
          and identical(@copying.nodes[sensor], (old @copying).nodes[sensor]))
    }
  }
  claim every pub method except [measure, replace] { @growth.measured == old @growth.measured }

// Starts round 0, with a reading for each sensor.
pub fn Simulation.new(settings: Settings, readings: [Reading]) -> Simulation {
  require readings.size == settings.plantation.sensors()

  claim result.growth.measured == [readings] and identical(result.settings, settings)

  plantation = settings.plantation
  everyone = List.filled_by(plantation.sensors(), sensor => u16(sensor))
  network = Network.new(settings.slots, readings)
  near_base = everyone.filter(sensor => {
    plantation.place_of(sensor).is_within(settings.base_range, settings.base_place)
  })

  var simulation = Simulation {
    settings,
    growth: network,
    copying: network,
    alive: List.filled(plantation.sensors(), true),
    has_shared: List.filled(plantation.sensors(), false),
    near_base,
    timetable: Timetable.new(plantation, settings.fires, settings.warning_ticks),
    planned_packets_per_tick: min(Int(settings.base_packets_per_tick), near_base.size),
    schedule: Schedule.new(plantation.sensors(), settings.final_degree),
    rng: random.new(settings.seed),
  }

  simulation.spread_fires()
  simulation.give_warnings()
  simulation
}

pub fn Simulation.is_alive(self, sensor: SensorId) -> Bool {
  require sensor < @alive.size

  @alive[sensor]
}

// Until it's replaced, this sensor measures, trades and sends nothing, and what it holds is lost.
pub fn Simulation.destroy(edit self, sensor: SensorId) {
  require sensor < @alive.size

  @alive[sensor] = false
}

// Puts a new sensor in a dead one's place under both strategies, with this reading of the current
// round. The next fire to arrive burns it, after the usual warning.
//
// Returns false, and changes nothing, if the sensor is alive, or if the old one has shared a
// different reading in this round. In that case, `measure` first.
pub fn Simulation.replace(edit self, sensor: SensorId, reading: Reading) -> Bool {
  require sensor < @alive.size

  spec former = (old @growth).nodes[sensor]

  // A living sensor is never replaced, and a dead one always is if that gives its round no second
  // reading.
  claim if (old @alive)[sensor] {
    not result
  } else if former.round < @round or former.reading == reading {
    result
  }

  claim if not result { identical(self, old self) }
  claim if result {
    @alive == (old @alive).with_item_at(sensor, true)
      and @growth.measured == with_reading(old @growth.measured, @round, sensor, reading)
      and has_just_its_own(@growth.nodes[sensor])
      and has_just_its_own(@copying.nodes[sensor])
  }

  // Nothing is lost at the bases, or in any other node.
  claim identical(@settings, old @settings) and @round == old @round
  claim identical(@growth.base, old @growth.base) and identical(@copying.base, old @copying.base)
  claim every other in 0..@alive.size {
    other == sensor
      or (identical(@growth.nodes[other], (old @growth).nodes[other])
        and identical(@copying.nodes[other], (old @copying).nodes[other]))
  }

  if @alive[sensor] or @has_shared_another(sensor, reading) { return false }
  @alive[sensor] = true
  @growth.replace(sensor, @round, reading)
  @copying.replace(sensor, @round, reading)
  is_warning_due = @timetable.add(sensor, @tick)
  if is_warning_due { @raise_alarm(sensor) }
  true
}

// A packet names a reading by its sensor and round alone. If two had the same name, the base would
// peel one out of a mixture that held the other, and get a third that nobody measured.
fn Simulation.has_shared_another(self, sensor: SensorId, reading: Reading) -> Bool {
  @has_shared[sensor] and @growth.nodes[sensor].reading != reading
}

// Raises a sensor's alarm under both strategies, unless it's dead.
pub fn Simulation.raise_alarm(edit self, sensor: SensorId) {
  require sensor < @alive.size

  claim if @alive[sensor] { @growth.nodes[sensor].is_alarm_raised }

  @set_alarm(sensor, is_raised: true)
}

// Lowers a sensor's alarm under both strategies, unless it's dead.
pub fn Simulation.lower_alarm(edit self, sensor: SensorId) {
  require sensor < @alive.size

  claim if @alive[sensor] { not @growth.nodes[sensor].is_alarm_raised }

  @set_alarm(sensor, is_raised: false)
}

fn Simulation.set_alarm(edit self, sensor: SensorId, is_raised: Bool) {
  if not @alive[sensor] { return }
  @growth.set_alarm(sensor, is_raised)
  @copying.set_alarm(sensor, is_raised)
}

// Starts the next round, with a reading for each sensor. Those of dead sensors aren't used.
pub fn Simulation.measure(edit self, readings: [Reading]) {
  require readings.size == @settings.plantation.sensors()
  require @round < u32.max_value()

  claim @growth.measured == old @growth.measured + [readings]

  @round += 1
  @round_start = @tick
  @has_shared.fill(false)
  @growth.measure(@round, readings, @alive)
  @copying.measure(@round, readings, @alive)
}

// Runs one tick. Each living sensor calls a random neighbor, and trades a packet with it if it's
// alive. Then some of the sensors near the base each send it a packet, the fires spread, and the
// alarms that are due are raised.
pub fn Simulation.step(edit self) {
  // Only the living trade and send.
  claim before Network.step(_, pairs, heard, _) {
    (every pair in pairs { can_trade(pair, old @alive) })
      and every sensor in heard { (old @alive).get(sensor) == true }
  }

  // Both bases have this round's reading of each sensor that has just sent a packet.
  claim every Network.step(_, _, heard, _) returned _ {
    every sensor in heard {
      @growth.base.reading(@round, sensor) is not none
        and @copying.base.reading(@round, sensor) is not none
    }
  }

  degree = @degree()
  trades = @draw_trades()
  in_range = @near_base.filter(sensor => @alive[sensor])
  senders = @rng.sample(in_range, @settings.base_packets_per_tick)
  @growth.step(trades, senders, degree)
  @copying.step(trades, senders, 1)
  mark_as_shared(edit @has_shared, trades, senders)
  @tick += 1
  @spread_fires()
  @give_warnings()
}

// Returns the degree that the growth code's nodes are mixing up to. They go by the clock alone.
pub fn Simulation.degree(self) -> Degree {
  heard = (@tick - @round_start) * @planned_packets_per_tick

  // A later round shares the slots with the one before, so only some of those packets are its own.
  // Counting them all would make mixtures that are too large for the base to start peeling.
  own_slots = if @round == 0 { @settings.slots } else { slots_for_new_reading(@settings.slots) }
  @schedule.degree_after(heard * own_slots / @settings.slots)
}

// Reads every living node, and changes nothing.
pub fn Simulation.report(self, round: Round) -> Report {
  claim result.tick == @tick and result.alive == @alive.count_of(true)
  claim @growth.is_counted_by(result.growth, round, @alive)
  claim @copying.is_counted_by(result.copying, round, @alive)

  Report {
    tick: @tick,
    alive: @alive.count(is_alive => is_alive),
    growth: @growth.tally(round, @alive),
    copying: @copying.tally(round, @alive),
  }
}

// A dead sensor's last reading is that of the latest round in which it measured. This reads every
// living node, and changes nothing.
pub fn Simulation.last_readings(self) -> LastReadingsReport {
  claim @growth.has_dead_listed_by(result.growth, @alive)
  claim @copying.has_dead_listed_by(result.copying, @alive)

  LastReadingsReport {
    growth: @growth.last_readings(@alive),
    copying: @copying.last_readings(@alive),
  }
}

fn Simulation.draw_trades(edit self) -> List<(SensorId, SensorId)> {
  claim identical(self, Simulation { ..old self, rng: @rng })
  claim every pair in result { can_trade(pair, @alive) }

  var trades = List<(SensorId, SensorId)>()
  for sensor, is_alive in @alive {
    if not is_alive { continue }
    neighbor = @settings.plantation.random_neighbor(u16(sensor), edit @rng) else continue
    if @alive[neighbor] { trades.push((u16(sensor), neighbor)) }
  }

  // Two sensors can only call each other, and the second trade could undo the first in every tick.
  if @alive.size == 2 { trades.truncate(1) }
  trades
}

fn mark_as_shared(edit has_shared: [Bool], trades: [(SensorId, SensorId)], senders: [SensorId]) {
  claim every sensor, is_marked in has_shared {
    is_marked == ((old has_shared)[sensor] or takes_part(sensor, trades, senders))
  }

  for (sensor, neighbor) in trades {
    has_shared[sensor] = true
    has_shared[neighbor] = true
  }

  for sensor in senders { has_shared[sensor] = true }
}

fn Simulation.spread_fires(edit self) {
  claim identical(self, Simulation { ..old self, alive: @alive, timetable: @timetable })
  claim every sensor, is_alive in @alive { not is_alive or (old @alive)[sensor] }

  while @timetable.take_burn(@tick) is some(sensor) { @alive[sensor] = false }
}

fn Simulation.give_warnings(edit self) {
  claim identical(self, Simulation {
    ..old self,
    growth: @growth,
    copying: @copying,
    timetable: @timetable,
  })

  claim @growth.measured == old @growth.measured
  claim identical(@growth.base, old @growth.base) and identical(@copying.base, old @copying.base)
  claim every sensor, is_alive in @alive {
    is_alive
      or (identical(@growth.nodes[sensor], (old @growth).nodes[sensor])
        and identical(@copying.nodes[sensor], (old @copying).nodes[sensor]))
  }

  while @timetable.take_warning(@tick) is some(sensor) { @raise_alarm(sensor) }
}

spec fn can_trade(pair: (SensorId, SensorId), alive: [Bool]) -> Bool {
  pair.0 != pair.1 and alive.get(pair.0) == true and alive.get(pair.1) == true
}

// Wherever the growth code has a packet, plain copying has the reading that the packet set out
// with. The same packets are urgent, and the same alarms are raised.
pub proof fn slots_match(simulation: Simulation, sensor: SensorId) {
  require sensor < simulation.settings.plantation.sensors()

  claim labels_of(simulation.copying.nodes[sensor].slots)
    == labels_of(simulation.growth.nodes[sensor].slots)
  claim simulation.copying.nodes[sensor].is_alarm_raised
    == simulation.growth.nodes[sensor].is_alarm_raised
}

// The same goes for what the two bases have heard.
pub proof fn deliveries_match(simulation: Simulation, round: Round) {
  claim labels_of(simulation.copying.base.heard(round))
    == labels_of(simulation.growth.base.heard(round))
}
