// Decides when the mixtures grow.
//
// A packet helps the base at once if exactly one of its ingredients is unknown. So single readings
// are best at first, and larger mixtures become best as the base learns more. Nodes can't see what
// the base knows, so they go by what it's expected to know after hearing so many random packets.

import ./packet { Degree, SensorCount, max_degree }

pub type Schedule {
  // How many packets the base has heard when the degree becomes 2, 3 and so on.
  growth_points: [u32; max_degree - 1],
  pub readonly final_degree: Degree,
}

// A final degree of 1 is plain copying. Mixtures never grow beyond the number of sensors.
pub fn Schedule.new(sensors: SensorCount, final_degree: Degree = max_degree) -> Schedule {
  var schedule = Schedule {
    growth_points: [0; max_degree - 1],
    final_degree: min(final_degree, sensors),
  }

  var known = 0, heard = 0.0
  for degree in 1..schedule.final_degree {
    // The next degree does better once known > (degree * sensors - 1) / (degree + 1).
    while (degree + 1) * known < degree * sensors and known < sensors - 1 {
      heard += 1.0 / chance_of_one_unknown(sensors, known, degree)
      known += 1
    }

    point = heard.round().to_int() else panic("a degree that's in use has a chance of helping")
    schedule.growth_points[degree - 1] = u32(point)
  }

  schedule
}

// Returns the degree to use once the base should have heard this many packets of the round.
pub fn Schedule.degree_after(self, packets_heard: Size) -> Degree {
  claim result <= @final_degree

  1 + @growth_points[..@final_degree - 1].count(point => point <= packets_heard)
}

// The chance that exactly one of `degree` different sensors, chosen at random, isn't known.
fn chance_of_one_unknown(sensors: SensorCount, known: Int, degree: Degree) -> F64 {
  var chance = F64(degree) * F64(sensors - known) / F64(sensors)
  for chosen in 0..degree - 1 { chance *= F64(known - chosen) / F64(sensors - 1 - chosen) }
  chance
}
