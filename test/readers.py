#!/usr/bin/env python3
"""A program that opens a table and makes just one call on it proves and releases."""

import shutil

from support.importers import expect, expect_each_call, new_program, readme_examples, release, run

READER = """\
import io
import local/netlabels { Table }

fn answer(table: Table) -> Bool {
  CLAIM
  CALL
}

fn main() { Console.print("{answer(Table.open(io.read("labels.bin")))}") }
"""

# Each of these is true of the table that README.md's first example saves.
READS = [
    'table.lookup(:v4(0x0ac8_0001)).record == "office".bytes',
    'table.blocks("office").count() == 2',
    'table.blocks_where(record => record.starts_with("l")).map(net => "{net}") == ["10.64.0.0/10"]',
    "table.all_blocks().count() == 12",
    "table.changes_to(table).count() == 0",
    "table.records().size == 2",
    "table.node_count() == 10",
    "table.link_width() == 4",
    "table.overlaid_with(table).bytes() == table.bytes()",
    "table.overlaid_within(table, 0).bytes() == table.bytes()",
]

# README.md advises claiming that a reader never panics.
SAFE_READS = [
    'table.lookup(:v4(0x0ac8_0001)).record == "office".bytes',
    'table.blocks("office").first() is not none',
    "table.all_blocks().first() is not none",
    "table.changes_to(table).first() is none",
]

expect_each_call("Table", [READER, *READS])
example = new_program("example", *readme_examples()["Building a table and looking addresses up"])
run(example, "stet", "run")

for claim, reads in [("", READS), ("claim never panics\n", SAFE_READS)]:
    for call in reads:
        print(claim + call, flush=True)
        source = READER.replace("CLAIM", claim).replace("CALL", call)
        reader = new_program("reader", source, ["may read labels.bin"])
        shutil.copy(example / "labels.bin", reader)
        expect(run(reader, release(reader)), "true\n", call)

# A program may have code for tables that it doesn't run yet.
IDLE = """\
import local/netlabels { Table }

pub fn answers(table: Table) -> List<Bool> { [CALLS] }

fn main() { Console.print("idle") }
"""

idle = new_program("idle", IDLE.replace("CALLS", ", ".join(READS)), [])
expect(run(idle, release(idle)), "idle\n", "a program that opens no table")
