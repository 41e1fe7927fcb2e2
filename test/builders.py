#!/usr/bin/env python3
"""A program that only builds a table proves and releases, whichever way it builds."""

from support.importers import expect_each_call, new_program, release, run

BUILDER = """\
import addr
import io
import local/netlabels { Builder }

fn net(text: Str) -> addr.Net { addr.parse_net(text) else panic("not a network") }

fn main() {
  var builder = Builder.new()
  builder.add(net("10.0.0.0/8"), "office")
  builder.add(net("10.64.0.0/10"), "lab")
  io.save("labels.bin", CALL.bytes())
}
"""

BUILDS = ["builder.build()", 'builder.build_with(_ => "disputed")']

expect_each_call("Builder", [BUILDER, *BUILDS])
for call in BUILDS:
    builder = new_program("builder", BUILDER.replace("CALL", call), ["may edit labels.bin"])
    run(builder, release(builder))
