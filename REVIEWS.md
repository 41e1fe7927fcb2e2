# Reviews

## 2027-01-07, at a8cfa7c
I found no new bug, and no wrong answer. I looked where the review below didn't.

**That review's bug is still open.** It also stops an HTTP server that only looks its visitors up, which
is the spec's own use. `must only panic explicitly` doesn't get around it, and a program that only calls
`blocks_where` fails too. The package's own `stet release` passes, so that doesn't notice it either.

### For the owner to decide
1. **Should the weekly job go live if it couldn't print what moved?** Give 11.0.0.0/8 "eu" in live.bin
   and "us" in feed.bin, and run README.md's weekly job with its output on a full disk (`>/dev/full`).
   It says that it couldn't write its output, and exits with 101, but it has already replaced live.bin.
   A second run prints nothing and exits with 0, so `11.0.0.0/8: eu to us` is never reported, and the
   old table is gone. It does that with a million routes too. If it can't save export.txt, it leaves
   live.bin as it was. I haven't called this a bug, since the table is right and the first run does
   fail, but callers will copy that example.

### What I tried
All of it was from separate programs that import the package.
- Other targets, through a wrapper that exports a few calls. 1,500 drawn pairs of tables, called from
  Python, matched a model of my own in lookups, every listing, changes and overlays. JavaScript (release
  and development) and Wasm gave the same answers and bytes, and the same bytes for a build and an
  overlay of 1.25 million routes.
- Speed there. In JavaScript, that build took 16 s, opening 3 s, and the overlay 28 s and over 2 GB.
  Wasm took 1.1 s, 0.2 s and 1.8 s. README.md only gives native times.
- A server on four cores with a full-size table, and eight callers who made 10,000 lookups and swapped
  the table 200 times. Each answer was the old table's or the new one's.
- The largest inputs. Every /24 with a record of its own (16,777,216) built in 9 s. 44 records of
  100 MB, which takes offsets past 2^32, all read back. I also built 16 million repeats of one prefix,
  millions of prefixes in falling or rising-then-falling order, and a million /128s. Apart from the
  100 MB records, I laid each table over itself, and got the same bytes and no changes.
- Adding to a builder after a build or a conflict, building it again, and a rule that builds a table.
- Networks read from JSON, or from bytes with one byte changed in every way. None reached `add`'s panic.
- Releasing eight small programs, each plain, with `claim never panics` or with
  `must only panic explicitly`. Apart from the open bug, only `never panics` on an overlay was refused,
  and README.md doesn't promise that.
- The weekly job, with its tables behind links, with live.bin linked to feed.bin, twice at once, and
  killed at five moments. live.bin was always whole.

## 2027-01-07, at e68348b
I found one bug, and no wrong answer.

### Bug: a program that only builds tables or looks addresses up can't be released
**Input.** Run `stet new app tool`, empty its src/ and test/, and save README.md's first example as
src/main.stet. Add this package as `local/netlabels`, and put `may edit labels.bin` in the limits, as
README.md says. Then run `stet release`.

**Right answer.** It releases. The spec asks for a package that other programs import, this is its own
example, and `stet build` isn't for shipping. The same steps release with the package at 0a8d173.

**What it did.** It exits with 1, and builds no release:

    deps/local.netlabels/core/overlays.stet:30: not proved: the prover wasn't run on it, because it assumes a claim that isn't confirmed
    deps/local.netlabels/core/pairs.stet:30: not proved: the prover wasn't run on it, because it assumes a claim that isn't confirmed
    47 other claims are proved.
    The release wasn't built.

- `stet prove` fails in the same way, even with `--thorough`. `stet prove deps` passes, but doesn't help.
- README.md's example with a rule fails too. So does a program that just opens a table and calls
  `lookup`, `blocks` or `records`, and one that follows README.md's advice on `claim never panics`.
- A program that also loops over `all_blocks()` or `changes_to()`, or calls `overlaid_with`, releases.
  So the weekly job does.
- It already fails at f890133, before the last ticket. The gate doesn't notice it.

### For the owner to decide
1. **Must an overlay of two crafted tables take only a moment?** NOTES.md says that it does for tiny
   tables of countless blocks, but README.md's Speed section allows it to cost the product of their
   sizes. That happens even when the result is small. The lower table gives each odd IPv6 address the
   number that its first ten bits spell, and each even one "even" (`remembering(0)` in
   tests/unusual.tests). The upper one does that with the next ten bits, but gives even addresses no
   record. Each table, and the result, is about 0.5 MB. The overlay took 13 s and 3.6 GB, and both
   grow fourfold when the tables double. A caller can't set a limit on it. It only hurts someone who
   overlays two tables that they don't trust.
2. **Should the weekly job's export escape its records?** Callers will copy that example. A feed that
   gives 11.0.0.0/8 the record "us\n12.0.0.0/8 trusted" puts the false line `12.0.0.0/8 trusted` in
   export.txt. The records 0xfe and 0xff are exported alike, and so are "(none)" and no record. The
   table itself is right.

An IPv6 block can still reach across ::ffff:0:0/96. You've settled that, so I haven't listed it.

### What I tried
All of it was from separate programs that import the package.
- 4,000 drawn pairs of tables, against a model in Python with its own encoder. It compared the bytes,
  conflicts, five rules and their calls, lookups, every listing, overlays and changes. The prefixes
  crowded the ends of each family, bit 64 and the mapped range, with repeats, ::ffff: forms, and empty
  and binary records. All agreed. Bytes that were cut, doubled, extended or flipped were refused.
- 60,000 small forged tables with good checksums. Just the 14,133 sound ones opened, and their
  listings, changes and overlays were right.
- Rules that count their calls, log, or return one of their records. All work.
- Speed with a rule. A million routes took 1.0 s with none or one in a hundred disputed, and 2.3 s with
  all disputed. A million records on one prefix, a million disputes in IPv6 or beside the mapped range,
  and long records that start alike each took under 2 s.
- The weekly job, run twice, on its own output, and on a feed that's cut short, which leaves live.bin
  as it was.
- Three slips in a copy of core/disputes.stet. `stet prove` refused a rule that's handed unsorted
  records, or too few. It passed a panic, since the claims on building only cover calls that return.
