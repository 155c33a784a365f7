#!/bin/sh
# A program that gives a base one packet, and requires that nothing panics, can be released.
set -eu
. test/support/importer.sh

expect_release one_packet 1 <<'END'
must not panic

import local/growthcode { Base, Packet }

fn main() {
  var base = Base.new(sensors: 2)
  Console.print("{base.receive(Packet.single(round: 1, sensor: 0, reading: 612))}")
}
END
