import ./helpers { mixture }

fn Waiting.list_of(self, sensor: SensorId) -> List<Packet> {
  var found = List<Packet>(), link = @first_link(sensor)
  while link != 0 {
    (held, next) = @follow(sensor, link)
    found.push(held)
    link = next
  }

  found
}

test "a sensor's list has each of its mixtures once, however often they were heard" {
  (older, newer) = (mixture(0, [0, 1]), mixture(0, [1, 2]))
  var waiting = Waiting.new(4)
  for heard in [older, newer, older, newer, older] { waiting.add(heard) }
  expect waiting.size() == 2 and waiting.mixture_at(0) == older and waiting.mixture_at(1) == newer
  expect waiting.list_of(0) == [older] and waiting.list_of(1) == [newer, older]
  expect waiting.list_of(3).is_empty()
}
