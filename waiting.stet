// The mixtures that a decoder couldn't solve when they arrived, with a linked list for each sensor.

import ./packet { Packet, SensorCount, SensorId, max_degree }

// A place in a sensor's list: 1 more than a mixture's position, or 0 at the end of the list.
pub type Link = u32

pub type Waiting {
  // Each mixture, with the next link in the list of each of its ingredients. The same packets
  // circulate and are heard many times, and as keys they're only kept once.
  mixtures: Map<Packet, [Link; max_degree]> = Map(),
  // The start of each sensor's list, which runs from the newest mixture to the oldest.
  newest: List<Link>,
}
  claim every entry in @mixtures.entry_list() { entry.key.has_ids_below(@newest.size) }
  // Each sensor's list has all of its mixtures, and no others.
  claim every sensor, link in @newest {
    is_newest(@mixtures.entry_list(), sensor, @mixtures.size, link)
  }
  claim every position, entry in @mixtures.entry_list() {
    every i, sensor in entry.key.ingredients() {
      is_newest(@mixtures.entry_list(), sensor, position, entry.value[i])
    }
  }

pub fn Waiting.new(sensors: SensorCount) -> Waiting {
  claim result.sensors() == sensors and result.entries().is_empty()

  Waiting { newest: List.filled(sensors, 0) }
}

pub fn Waiting.add(edit self, mixture: Packet) {
  proved require mixture.has_ids_below(@sensors())
  claim never panics
  claim @sensors() == (old self).sensors()
  claim every other: Packet { @has(other) == ((old self).has(other) or other == mixture) }

  count = @mixtures.size
  if @mixtures.position_or_insert(mixture, [0; max_degree]) < count { return }
  edit links = @mixtures.value_at(count)
  for i, sensor in mixture.ingredients() {
    links[i] = replace(edit @newest[sensor], Link(count + 1))
  }
}

pub fn Waiting.size(self) -> Size { @mixtures.size }

pub fn Waiting.mixture_at(self, position: Size) -> Packet {
  proved require position < @entries().size
  claim never panics
  claim result == @entries()[position].key

  @mixtures.key_at(position)
}

pub fn Waiting.first_link(self, sensor: SensorId) -> Link {
  proved require sensor < @sensors()
  claim never panics
  claim is_newest(@entries(), sensor, @entries().size, result)

  @newest[sensor]
}

// Returns the mixture at a link of this sensor's list, and the next link.
pub fn Waiting.follow(self, sensor: SensorId, link: Link) -> (Packet, Link) {
  proved require 1 <= link <= @entries().size and @entries()[link - 1].key.lists(sensor)
  claim never panics
  claim 1 <= link <= @entries().size and result.0 == @entries()[link - 1].key
  claim is_newest(@entries(), sensor, link - 1, result.1)

  mixture = @mixtures.key_at(link - 1)
  i = mixture.ingredients().find(sensor) else panic("a sensor's list has only its own mixtures")
  (mixture, @mixtures.value_at(link - 1)[i])
}

pub type Entry = MapEntry<Packet, [Link; max_degree]>

pub spec fn Waiting.entries(self) -> [Entry] { @mixtures.entry_list() }

pub spec fn Waiting.has(self, mixture: Packet) -> Bool { @mixtures.has(mixture) }

pub spec fn Waiting.sensors(self) -> Int { @newest.size }

// Whether the link leads to the sensor's last mixture among the first `count` entries.
pub spec fn is_newest(entries: [Entry], sensor: Int, count: Int, link: Int) -> Bool {
  0 <= link <= count <= entries.size
    and (link == 0 or entries[link - 1].key.lists(sensor))
    and every position in link..count { not entries[position].key.lists(sensor) }
}
