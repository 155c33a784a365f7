// Where the simulated sensors stand, and which of them can hear each other.

import random
import ./packet { SensorCount, SensorId, max_sensors }

// A point on the grid. The top left sensor is at column 0 and row 0.
pub data Place { column: u16, row: u16 }

// A grid of sensors, numbered row by row.
pub data Plantation {
  columns: SensorCount,
  rows: SensorCount,
  // Sensors are neighbors if they're at most this many columns and this many rows apart.
  radio_range: Size,
} where columns * rows <= max_sensors

pub fn Plantation.sensors(self) -> SensorCount { @columns * @rows }

pub fn Plantation.place_of(self, sensor: SensorId) -> Place {
  require sensor < @sensors()

  Place { column: u16(u32(sensor) % u32(@columns)), row: u16(u32(sensor) / u32(@columns)) }
}

pub fn Place.is_within(self, range: Size, other: Place) -> Bool {
  (Int(@column) - other.column).abs() <= range and (Int(@row) - other.row).abs() <= range
}

// Returns one of a sensor's neighbors, each equally likely, or none if it has no neighbors.
internal fn Plantation.random_neighbor(self, sensor: SensorId, edit rng: random.Rng) -> SensorId? {
  claim if result is some(neighbor) { neighbor != sensor and neighbor < @sensors() }

  place = @place_of(sensor)
  (left, width) = span_around(place.column, @radio_range, @columns)
  (top, height) = span_around(place.row, @radio_range, @rows)
  if width == 1 and height == 1 { return none }

  // The draw leaves out the last place in range, which then stands in for the sensor's own.
  drawn = u32(rng.below(width * height - 1))
  other = (top + drawn / u32(width)) * @columns + left + drawn % u32(width)
  u16(if other != sensor { other } else { (top + height - 1) * @columns + left + width - 1 })
}

// Returns the start and the length of the part of 0..size that's within range of the center.
fn span_around(center: Size, range: Size, size: Size) -> (Int, Int) {
  start = max(center - range, 0)
  (start, min(center + range + 1, size) - start)
}
