import growthcode { Packet }
import system { FakeStdout }

const last_line = "\nThe first sensor to burn had measured 61.9 degrees.\n"

// These are one seed's numbers. If a change to the random draws moves them, update the README too.
test "the demo prints the first example's progress, and maps that agree with them" {
  var stdout = FakeStdout.new()
  with Console = edit stdout { main() }
  printed = stdout.out.utf8_lossy()
  lines = printed.lines()
  expect lines.has(
    "  200   497      1 |     132        0          512 |     132        0          512"
  )
  expect lines.has(
    "  600   232      3 |     327      150          499 |     315      151          491"
  )
  expect lines.has(
    "  800   100      8 |     405      308          481 |     362      275          440"
  )
  expect lines.has(
    " 1000     0      8 |     438      438          438 |     389      389          389"
  )

  maps = lines.filter(line => line.starts_with("#") or line.starts_with("."))
  expect maps.size == 16
  expect maps.sum(line => line[..32].count("#")) == 438
  expect maps.sum(line => line[35..].count("#")) == 389
  expect printed.ends_with(last_line) == (maps[15][31] == '#')
}

test "the first sensor to burn is only mentioned if its reading was saved" {
  sensor = each(u16(510), 511)
  var base = Base.new(512), stdout = FakeStdout.new()
  _ = base.receive(Packet.single(0, sensor, temperature_at(far_corner)))
  with Console = edit stdout { print_first_to_burn(base) }
  expect stdout.out.utf8_lossy() == if sensor == 511 { last_line } else { "" }
}
