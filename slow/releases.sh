#!/bin/sh
# An importer can release whatever it builds on the package. Run this from the package's folder.
set -eu
. test/support/importer.sh

example() {
  awk -v wanted="$1" '/^```/ { inside = $0 == "```stet" && ++seen == wanted; next } inside' \
    README.md
}

# Each of the README's examples prints what the README shows.
example 1 | expect_release fire '438 against 389'
example 2 | expect_release alarms '66 against 66
201 against 201'
example 3 | expect_release replacements '122 against 122, of 228
126 against 126, of 232
149 against 182, of 232'
example 4 | expect_release by_hand 612

if [ -n "$(example 5)" ]; then
  echo "The README has an example that this doesn't release." >&2
  exit 1
fi

# A release only proves what the program depends on, so this makes every call of a node, a frame and
# the base, and relies on none of them panicking.
expect_release every_call '[0, 1] [0, 1] 655 287 false' <<'END'
must not panic

import local/growthcode { Base, Frame, Node }

fn main() {
  var ridge = Node.new(0, 2, 1, 612), gully = Node.new(1, 2, 2, 287), base = Base.new(2)
  ridge.raise_alarm()
  ridge.measure(2, 655)
  ridge.lower_alarm()
  ridge.trade(edit gully, 2)
  gully.accept(ridge.offer(2))
  _ = base.receive(ridge.own_packet())
  _ = base.receive(Frame.parse(Frame(gully.send_copy(2)).bytes()))
  decodable = base.decodable_with(2, [gully.own_packet()])
  _ = base.receive(gully.own_packet())
  base.forget_before(2)
  newest = base.newest_reading(0) else return
  reading = base.reading(2, 1) else return
  Console.print("{base.decoded(2)} {decodable} {newest.reading} {reading} {base.is_disputed(2)}")
}
END
