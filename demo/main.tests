import growthcode { Packet }
import system { FakeStdout }

const last_line = "\nThe first sensor to burn had measured 61.9 degrees.\n"

// These are one seed's numbers. If a change to the random draws moves them, update the README too.
test "the demo prints the README's rows, and maps that agree with them" {
  var stdout = FakeStdout.new()
  with Console = edit stdout { main() }
  printed = stdout.out.utf8_lossy()
  lines = printed.lines()
  expect lines.has(
    "  200   497      1 |     128        0          512 |     128        0          512"
  )
  expect lines.has(
    "  600   232      3 |     328      155          499 |     312      152          490"
  )
  expect lines.has(
    "  800   100      8 |     406      311          483 |     359      276          439"
  )
  expect lines.has(
    " 1000     0      8 |     439      439          439 |     384      384          384"
  )

  maps = lines.filter(line => line.starts_with("#") or line.starts_with("."))
  expect maps.size == 16
  expect maps.sum(line => line[..32].count("#")) == 439
  expect maps.sum(line => line[35..].count("#")) == 384
  expect printed.ends_with(last_line) == (maps[15][31] == '#')
}

test "the first sensor to burn is only mentioned if its reading was saved" {
  sensor = each(u16(510), 511)
  var base = Base.new(512), stdout = FakeStdout.new()
  _ = base.receive(Packet.single(0, sensor, temperature_at(far_corner)))
  with Console = edit stdout { print_first_to_burn(base) }
  expect stdout.out.utf8_lossy() == if sensor == 511 { last_line } else { "" }
}
