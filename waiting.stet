// The mixtures that a decoder couldn't solve when they arrived, with a linked list for each sensor.

import ./packet { Packet, SensorCount, SensorId, max_degree }

// A place in a sensor's list: 1 more than a mixture's position, or 0 at the end of the list.
pub type Link = u32

pub type Waiting {
  // Each mixture, with the next link in the list of each of its ingredients. The same packets
  // circulate and are heard many times, and as keys they're only kept once.
  mixtures: Map<Packet, [Link; max_degree]> = Map(),
  // The start of each sensor's list, which runs from the newest mixture to the oldest.
  newest: List<Link>,
}

pub fn Waiting.new(sensors: SensorCount) -> Waiting { Waiting { newest: List.filled(sensors, 0) } }

pub fn Waiting.add(edit self, mixture: Packet) {
  count = @mixtures.size
  if @mixtures.position_or_insert(mixture, [0; max_degree]) < count { return }
  edit links = @mixtures.value_at(count)
  for i, sensor in mixture.ingredients() {
    links[i] = replace(edit @newest[sensor], Link(count + 1))
  }
}

pub fn Waiting.first_link(self, sensor: SensorId) -> Link { @newest[sensor] }

// Returns the mixture at a link of this sensor's list, and the next link.
pub fn Waiting.follow(self, sensor: SensorId, link: Link) -> (Packet, Link) {
  mixture = @mixtures.key_at(link - 1)
  i = mixture.ingredients().find(sensor) else panic("a sensor's list has only its own mixtures")
  (mixture, @mixtures.value_at(link - 1)[i])
}
