// When a simulation's fires will burn each sensor, and when it gets its warning.

import ./fire { Fire }
import ./packet { SensorId }
import ./plantation { Plantation }

// In each tick, take the burns that are due, and then the warnings. A sensor that has burned gets
// no warning, so with `warning_ticks` of 0 none does.
pub type Timetable {
  plantation: Plantation,
  fires: List<Fire>,
  warning_ticks: Size,
  // The burns that are still to come, sorted by `place_in_order`.
  burns: List<Burn>,
  // How many of them are waiting for their warnings. Those are the latest, so they come first.
  unwarned: Size,
} where unwarned <= burns.size

data Burn { tick: Int, sensor: SensorId }

// The soonest is last, where it's cheap to remove.
fn Burn.place_in_order(self) -> (Int, SensorId) { (-@tick, @sensor) }

// Plans each sensor's burn by the first fire to reach it.
pub fn Timetable.new(plantation: Plantation, fires: [Fire], warning_ticks: Size) -> Timetable {
  var timetable = Timetable { plantation, fires, warning_ticks, burns: [], unwarned: 0 }
  for sensor in 0..plantation.sensors() {
    if timetable.first_burn(u16(sensor), from_tick: 0) is some(burn) { timetable.burns.push(burn) }
  }

  // They're in order of sensor already, which the sort keeps, and it's faster with one number.
  timetable.burns.sort_by_int(burn => burn.place_in_order().0)
  timetable.unwarned = timetable.burns.size
  timetable
}

// Plans the burn of a sensor that's put in place after this tick's burns and warnings. Returns
// whether its warning is due already, in which case `take_warning` won't give it.
pub fn Timetable.add(edit self, sensor: SensorId, tick: Size) -> Bool {
  burn = @first_burn(sensor, from_tick: tick + 1) else return false
  is_due = @is_warning_due(burn, tick)
  at = @burns.partition_point(other => other.place_in_order() < burn.place_in_order())

  // It's there already if the old sensor was destroyed while it waited for the same fire.
  if @burns.get(at) != burn {
    @burns.insert(at, burn)
    if not is_due { @unwarned += 1 }
  }

  is_due
}

// Removes a burn that's due by this tick, and returns its sensor.
pub fn Timetable.take_burn(edit self, tick: Size) -> SensorId? {
  // The other burns keep their warnings.
  claim @burns == if result is none { old @burns } else { (old @burns)[..old @burns.size - 1] }
  claim identical(self, Timetable {
    ..old self,
    burns: @burns,
    unwarned: min(old @unwarned, @burns.size),
  })

  burn = try @burns.last()
  if burn.tick > tick { return none }
  @unwarned = min(@unwarned, @burns.size - 1)
  _ = @burns.pop()
  burn.sensor
}

// Returns a sensor whose warning is due by this tick. Each warning is only given once.
pub fn Timetable.take_warning(edit self, tick: Size) -> SensorId? {
  // A warning changes no burn.
  claim identical(self, Timetable { ..old self, unwarned: @unwarned })

  burn = try @burns[..@unwarned].last()
  if not @is_warning_due(burn, tick) { return none }
  @unwarned -= 1
  burn.sensor
}

fn Timetable.is_warning_due(self, burn: Burn, tick: Size) -> Bool {
  burn.tick - @warning_ticks <= tick
}

// Returns when a fire first reaches the sensor, leaving out those that arrive before this tick.
fn Timetable.first_burn(self, sensor: SensorId, from_tick: Int) -> Burn? {
  place = @plantation.place_of(sensor)
  var arrivals = @fires.filter_map(blaze => blaze.arrival_at(place))
  arrivals.retain(tick => tick >= from_tick)
  Burn { tick: try arrivals.min(), sensor }
}
