#!/usr/bin/env python3
"""Runs README.md's weekly job, as it's written there."""

import ast
import os
import random
import re
import resource
import subprocess

from support.importers import expect, new_program, readme_examples, run

# Reads lines of a prefix and a record in hex, and prints their table.
TABLE_MAKER = """\
import addr
import codec
import io
import local/netlabels { Builder }

fn main() {
  var builder = Builder.new()
  for line in io.read_stdin().utf8_lossy().lines() {
    (prefix, record) = line.cut(' ')
    net = addr.parse_net(prefix) else panic("not a network")
    builder.add(net, codec.from_hex(record else "") else panic("not hex"))
  }

  io.write_stdout(builder.build().bytes())
}
"""

maker = new_program("maker", TABLE_MAKER, [])
job = new_program("weekly", *readme_examples()["The weekly job"])
run(maker, "stet", "build")
run(job, "stet", "build")


def table_of(routes):
    lines = "".join(f"{prefix} {record.hex()}\n" for prefix, record in routes.items())
    return subprocess.check_output(maker / "tmp/main", input=lines.encode())


def start_week(live, feed):
    (job / "live.bin").write_bytes(table_of(live))
    (job / "feed.bin").write_bytes(table_of(feed))
    (job / "export.txt").unlink(missing_ok=True)


def run_job():
    """Returns the lines of the changes and of the export."""
    return run(job, "tmp/main").splitlines(), (job / "export.txt").read_text().splitlines()


def test_a_line_break_adds_no_line():
    for line_break in [b"\n", b"\r"]:
        start_week({}, {"11.0.0.0/8": b"us" + line_break + b"12.0.0.0/8 trusted"})
        changes, export = run_job()
        expect([line.split(": ")[0] for line in changes], ["10.1.0.0/16", "11.0.0.0/8"], "changes")
        expect(len(export), 18, "the export's lines")
        expect([line for line in export if line.startswith("12.0.0.0/8")], [], "false lines")


def test_different_answers_are_exported_differently():
    feed = {"20.0.0.0/8": b"\xfe", "21.0.0.0/8": b"\xff", "22.0.0.0/8": b"(none)", "23.0.0.0/8": b""}
    start_week({}, feed)
    answers = dict(line.split(" ", 1) for line in run_job()[1])
    expect(len({answers[block] for block in [*feed, "::/0"]}), 5, "ways to write five answers")


def test_different_changes_are_printed_differently():
    printed = set()
    for old, new in [(b"a to b", b"c"), (b"a", b"b to c")]:
        start_week({"11.0.0.0/8": old}, {"11.0.0.0/8": new})
        printed.add(run_job()[0][-1])
    expect(len(printed), 2, "ways to print two changes")


ANSWER = r"""(none|"(?:[ !#-&(-\[\]-~]|\\[tnr\\'"]|\\x[0-9a-f]{2})*")"""


def read_back(lines, form):
    """Returns each line's block and answers. An escape means what it does in Python's bytes."""
    rows = []
    for line in lines:
        match = re.fullmatch(form, line)
        expect(bool(match), True, f"whether {line!r} is in README.md's form")
        block, *answers = match.groups()
        rows.append((block, *(None if a == "none" else ast.literal_eval("b" + a) for a in answers)))
    return rows


def test_every_line_reads_back_as_what_the_tables_say():
    rng = random.Random(1)
    bytewise = [bytes([byte]) for byte in range(256)]
    tricky = [b"none", b" to ", b'"', b"\\", b"\\n", b"\\x41", b"\n", b": ", "ü\u2028".encode()]

    def draw():
        pieces = [rng.choice(rng.choice([bytewise, tricky])) for _ in range(rng.randrange(5))]
        return None if rng.random() < 0.1 else b"".join(pieces)

    # The blocks are apart, so none are joined.
    moves = [(None, byte) for byte in bytewise] + [(draw(), draw()) for _ in range(5000)]
    moves += [(b"\n" * 100_000, b"\xff" * 100_000)]
    rows = [(f"100.{i // 128}.{i % 128 * 2}.0/24", *move) for i, move in enumerate(moves)]
    live = {block: old for block, old, _ in rows if old is not None}
    feed = {block: new for block, _, new in rows if new is not None}
    start_week(live, feed)
    changes, export = run_job()

    moved = [("10.1.0.0/16", None, b"eu")] + [row for row in rows if row[1] != row[2]]
    expect(read_back(changes, rf"(\S+): {ANSWER} to {ANSWER}"), moved, "changes")
    labeled = [row for row in read_back(export, rf"(\S+) {ANSWER}") if row[1] is not None]
    expect(labeled, [("10.1.0.0/16", b"eu"), *feed.items()], "export")


def expect_to_fail(what, **how):
    """Runs the job in a way that has to fail, and leave the live table as it was."""
    before = (job / "live.bin").read_bytes()
    done = subprocess.run("tmp/main", cwd=job, stderr=subprocess.DEVNULL, **how)
    expect(done.returncode != 0, True, f"whether it fails with {what}")
    expect((job / "live.bin").read_bytes() == before, True, f"whether live.bin is kept with {what}")


def test_changes_that_met_a_full_disk_are_reported_next_time():
    start_week({"11.0.0.0/8": b"eu"}, {"11.0.0.0/8": b"us"})
    with open("/dev/full", "w") as full:
        expect_to_fail("a full disk", stdout=full)

    expect(run_job()[0], ['10.1.0.0/16: none to "eu"', '11.0.0.0/8: "eu" to "us"'], "changes")
    corrected = table_of({"10.1.0.0/16": b"eu", "11.0.0.0/8": b"us"})
    expect((job / "live.bin").read_bytes(), corrected, "the live table")
    expect(run_job()[0], [], "changes in a third run")


def test_a_feed_that_is_cut_short_changes_nothing():
    start_week({}, {"11.0.0.0/8": b"eu"})
    run_job()
    export = (job / "export.txt").read_bytes()
    (job / "feed.bin").write_bytes(table_of({"11.0.0.0/8": b"us"})[:-1])
    with open(job / "report.txt", "w") as report:
        expect_to_fail("a feed that's cut short", stdout=report)

    expect((job / "report.txt").read_text(), "", "changes")
    expect((job / "export.txt").read_bytes(), export, "last week's export")


def with_files_of_at_most(size):
    """Makes a write fail at this size. Python ignores the signal, and now so does the job."""
    return {
        "preexec_fn": lambda: resource.setrlimit(resource.RLIMIT_FSIZE, (size, size)),
        "restore_signals": False,
    }


def test_it_only_goes_live_once_everything_is_written():
    # The second week's output is larger than any buffer.
    for count in [1, 20_000]:
        feed = {f"100.{i // 128}.{i % 128 * 2}.0/24": b"us" for i in range(count)}
        start_week({}, feed)
        changes_size, export_size = (len("\n".join(lines)) + 1 for lines in run_job())
        expect((job / "live.bin").stat().st_size < export_size // 2, True, "room for live.bin")
        start_week({}, feed)

        # The report goes at the end of a file that's nearly as large as a file may be.
        for room in [0, 1, changes_size // 2, changes_size - 1]:
            with open(job / "report.txt", "a") as report:
                report.truncate(10 * export_size - room)
                limit = with_files_of_at_most(10 * export_size)
                expect_to_fail(f"room for {room} bytes of changes", stdout=report, **limit)

        for room in [export_size // 2, export_size - 1]:
            limit = with_files_of_at_most(room)
            expect_to_fail(f"room for {room} bytes of export", stdout=subprocess.DEVNULL, **limit)

        reader, writer = os.pipe()
        os.close(reader)
        with open(writer, "w") as pipe:
            expect_to_fail("no reader", stdout=pipe)

        with open(os.devnull) as unwritable:
            expect_to_fail("an output that can't be written", stdout=unwritable)


for name, test in list(globals().items()):
    if name.startswith("test_"):
        print(name, flush=True)
        test()
