// When a fire reaches each place.

import ./plantation { Place }

// A fire that spreads in a circle. Its distances are in units of the gap between two sensors.
pub data Fire {
  origin: Place,
  start_tick: Size,
  // How long its front takes to cross one gap. With 0, it burns everything at once.
  ticks_per_gap: u32,
  // It burns no farther than this from its origin.
  radius: u32,
}

// Returns the first tick at which the place has burned, or none if the fire stops short of it.
pub fn Fire.arrival_at(self, place: Place) -> Int? {
  claim (result is not none) == @is_within_reach(place)
  claim if result is some(tick) {
    @has_had_time_for(place, tick) and not @has_had_time_for(place, tick - 1)
  }

  across = Int(place.column) - @origin.column
  down = Int(place.row) - @origin.row
  squared_gaps = i128(across * across + down * down)
  if squared_gaps > i128(@radius) * @radius { return none }
  @start_tick + root_rounded_up(squared_gaps * @ticks_per_gap * @ticks_per_gap)
}

// A float's root is close, but its rounding can put it on the wrong side of a whole number.
fn root_rounded_up(square: i128) -> Int {
  claim result >= 0 and square <= result * result
  claim result == 0 or (result - 1) * (result - 1) < square

  var root = F64(square).sqrt().to_int(low: 0) else panic("a square isn't negative")
  while root > 0 and i128(root) * root > square { root -= 1 }
  while i128(root) * root < square { root += 1 }
  root
}

// Claims are written in terms of these definitions, which compare squares and so are exact.

spec fn Fire.is_within_reach(self, place: Place) -> Bool {
  squared_distance(@origin, place) <= @radius * @radius
}

spec fn Fire.has_had_time_for(self, place: Place, tick: Int) -> Bool {
  elapsed = tick - @start_tick
  elapsed >= 0
    and squared_distance(@origin, place) * @ticks_per_gap * @ticks_per_gap <= elapsed * elapsed
}

spec fn squared_distance(a: Place, b: Place) -> Int {
  (a.column - b.column) * (a.column - b.column) + (a.row - b.row) * (a.row - b.row)
}
