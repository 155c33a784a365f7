// How many readings the growth code saves when the README's plantation burns.

import growthcode { Fire, Settings, Simulation }
import ../helpers { reading_of }
import ../simulation_helpers { corner_fire, first_example, run, start }

// Runs these settings once for each seed.
fn runs_of(settings: Settings, ticks: Int, seeds: Size) -> List<Simulation> {
  List.filled_by(seeds, seed => {
    var simulation = start(Settings { ..settings, seed })
    run(edit simulation, ticks)
    simulation
  })
}

test "the growth code keeps its lead in the README's fire" {
  set_time_limit(120s)
  runs = runs_of(first_example, ticks: 1000, seeds: 100)
  reports = runs.map(simulation => simulation.report(0))
  expect reports.sum(report => report.growth.decoded) >= 435 * reports.size
  expect reports.sum(report => report.growth.decoded - report.copying.decoded) >= 45 * reports.size
  expect reports.all(report => report.growth.decoded > report.copying.decoded)

  // The first sensor to burn is also the farthest from the base. Over 2,000 seeds, 63% saved it.
  expect runs.count(simulation => simulation.growth.base.reading(0, 511) == reading_of(0, 511))
    >= 45
}

// The averages are 436 against 427, since a warning mostly helps plain copying.
test "the growth code keeps a smaller lead in the README's fire when there's a warning" {
  set_time_limit(120s)
  runs = runs_of(Settings { ..first_example, warning_ticks: 26 }, ticks: 1000, seeds: 100)
  reports = runs.map(simulation => simulation.report(0))
  expect reports.sum(report => report.growth.decoded) >= 433 * reports.size
  expect reports.sum(report => report.copying.decoded) >= 424 * reports.size
  expect reports.sum(report => report.growth.decoded - report.copying.decoded) >= 7 * reports.size
  expect reports.count(report => report.growth.decoded > report.copying.decoded) >= 95
}

test "dead sensors' readings stay with the survivors until the base has them" {
  set_time_limit(120s)
  fire = Fire { ..corner_fire, start_tick: 800, ticks_per_gap: 0, radius: 27 }
  runs = runs_of(Settings { ..first_example, fires: [fire] }, ticks: 20_000, seeds: 10)
  reports = runs.map(simulation => simulation.report(0))
  expect reports.all(report => report.alive == 96)
  expect reports.sum(report => report.growth.rescued) >= 405 * reports.size
}
