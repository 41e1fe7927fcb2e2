# Notes

## Open questions about the spec
None.

## Rules that must always hold
1. An address gets the record of the longest prefix that contains it, and none if no prefix does.
2. The order in which I add prefixes never changes the table, not even by a byte.
3. Every address in the block that a lookup returns has the same record, and no wider block will do.
4. The blocks listed for a label cover its addresses and no others. None overlap, and no two could be
   joined.
5. No subtree or record is stored twice, and no link is a bit wider than it has to be.
6. A damaged file is refused when I open it. No bytes can crash or hang a lookup.
7. After an overlay, every address has my correction if I made one, no record if I erased it, and
   otherwise what it had. The table is the same, to the byte, as if I had built it afresh.
8. The changes miss no address that moved, and name none that didn't.
9. The whole listing agrees with the lookup of every address.
10. A disputed prefix gets just what my rule returned for it, and the longest prefix still decides
    each address.
11. If no prefix is disputed, giving a rule changes nothing.
12. I can release my program, whichever of the package's calls it uses.
13. The weekly job goes live only once it has written its changes and its export, and each of their
    lines says just what the tables say.
14. An overlay with a limit gives me the very table that I'd get without one, or fails. It never gives
    me part of one.

## Other rules
- Adding a prefix again with the same record changes nothing. An IPv4 prefix and its ::ffff: form are
  the same prefix.
- A prefix is disputed if it has two or more different records. A build with no rule refuses that,
  and names the lowest such prefix, with IPv4 first.
- A rule is handed a disputed prefix's different records, each once and sorted by their bytes, so the
  order in which I added them doesn't show.
- A rule is called once for each disputed prefix, even one that longer prefixes hide, and for no
  other. The calls go in address order, with IPv4 first and a wider prefix before those inside it.
- A settled table has the bytes that it would have if each disputed prefix had been added once, with
  the record that the rule returned.
- A build with a rule fails only by being too large. The records that the rule turned down count
  toward that limit, as hidden ones do.
- With a rule, a million routes with one in a hundred disputed build about as fast as with none.
- An empty record is a record, and isn't the same as having none.
- A record that longer prefixes hide completely is left out of the table.
- A block never spans both families.
- Opening also refuses a table with a good checksum if it stores a node twice, has a record or a node
  that no address leads to, or gives ::ffff:0:0/96 other contents than ::fffe:0:0/96 in its IPv6 tree.
- The checksum catches damage, but doesn't show who wrote a table.
- A change's block has one old answer and one new answer throughout, and no wider block would do.
- Tables with the same answers have no changes, even if their bytes differ.
- No listed block lies within ::ffff:0:0/96, but an IPv6 block may reach across it. So ::fffe:0:0/96
  on its own is reported as ::fffe:0:0/95.
- Any record can be an overlay's eraser, even the empty one. It only erases in the upper table.
- The same tables and limit always have the same outcome, whatever the eraser and however the tables'
  nodes are ordered. A limit can't be negative.
- In a native build, an overlay, the whole listing and the changes each take seconds for a million
  routes. If a tiny table stands for more blocks than could be listed, the next block and the next
  change still take only a moment.
- An overlay with no limit can take time and memory by the product of the two tables' sizes, even if
  its result is small. With one, they go by the limit and the sum of the sizes.
