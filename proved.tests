// The claims on `run` would also hold if it never got a reading to the base.
test "a run gets a reading out through a neighbor's mixture" {
  events: List<Event> = [
    :join(0, 1, 0, 0),
    :measure(0, 1, 0),
    :join(1, 1, 1, 0),
    :send_offer(0, 1),
    :reach_node(0, 1),
    :send_copy(1, 2),
    :reach_base(1),
    :forget_before(1),
    :send_own(1),
    :reach_base(2),
  ]

  station = run(sensors: 2, watched: 1, measured: [612, 287], events: events)
  expect station.decoded(1) == [1, 0] and station.reading(1, 0) == 612
}

test "a run gets a reading out as an urgent packet, which its neighbor doesn't mix into" {
  events: List<Event> = [
    :join(0, 1, 1, 0),
    :join(1, 1, 1, 0),
    :raise_alarm(0),
    :lower_alarm(0),
    :send_offer(0, 2),
    :reach_node(0, 1),
    :send_copy(1, 2),
    :reach_base(1),
  ]

  station = run(sensors: 2, watched: 1, measured: [612, 287], events: events)
  expect station.decoded(1) == [0] and station.reading(1, 0) == 612
}
