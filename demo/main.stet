// A fire crosses a plantation from the far corner to the base. This prints what each strategy has
// saved as it goes, and then a map of whose readings got out.

import growthcode { Base, Fire, Place, Plantation, Reading, Settings, Simulation, Tally }

const plantation = Plantation { columns: 32, rows: 16, radio_range: 3 }
const far_corner = Place { column: 31, row: 15 }

// A temperature in tenths of a degree, which rises toward the fire.
fn temperature_at(place: Place) -> Reading { 280 + 9 * u64(place.column) + 4 * u64(place.row) }

fn main() {
  fire = Fire { origin: far_corner, start_tick: 100, ticks_per_gap: 26, radius: 40 }
  readings =
    List.filled_by(plantation.sensors(), id => temperature_at(plantation.place_of(u16(id))))
  var simulation = Simulation.new(Settings { plantation, fires: [fire] }, readings)

  Console.print("                   |          growth code          |         plain copying")
  Console.print(
    " tick alive degree | decoded  rescued  recoverable | decoded  rescued  recoverable"
  )
  loop {
    report = simulation.report(0)
    moment = cell(report.tick, 5) + cell(report.alive, 6) + cell(simulation.degree(), 7)
    Console.print("{moment} |{tally_cells(report.growth)} |{tally_cells(report.copying)}")
    if report.alive == 0 { break }
    for _ in 0..100 { simulation.step() }
  }

  Console.print("\nSaved (#) and lost (.), with the base at the top left:\n")
  Console.print("growth code".pad_end(plantation.columns + 3) + "plain copying")
  for row in 0..plantation.rows {
    Console.print(
      "{map_row(simulation.growth.base, row)}   {map_row(simulation.copying.base, row)}"
    )
  }

  print_first_to_burn(simulation.growth.base)
}

fn print_first_to_burn(base: Base) {
  if base.reading(0, u16(plantation.sensors() - 1)) is some(tenths) {
    Console.print("\nThe first sensor to burn had measured {tenths / 10}.{tenths % 10} degrees.")
  }
}

fn cell(number: Int, width: Size) -> Text { "{number}".pad_start(width) }

fn tally_cells(tally: Tally) -> Text {
  cell(tally.decoded, 8) + cell(tally.rescued, 9) + cell(tally.recoverable, 13)
}

fn map_row(base: Base, row: Int) -> Text {
  var line = ""
  for column in 0..plantation.columns {
    line.add(
      if base.reading(0, u16(row * plantation.columns + column)) is none { "." } else { "#" }
    )
  }

  line
}
