# Notes

## Open questions about the spec
None.

## Rules that must always hold
1. An address gets the record of the longest prefix that contains it, and none if no prefix does.
2. The order in which I add prefixes never changes the table, not even by a byte.
3. Every address in the block that a lookup returns has the same record, and no wider block will do.
4. The blocks listed for a label cover its addresses and no others. None overlap, and no two could be
   joined.
5. No subtree or record is stored twice, and no link is a bit wider than it has to be.
6. A damaged file is refused when I open it. No bytes can crash or hang a lookup.
7. After an overlay, every address has my correction if I made one, no record if I erased it, and
   otherwise what it had. The table is the same, to the byte, as if I had built it afresh.
8. The changes miss no address that moved, and name none that didn't.
9. The whole listing agrees with the lookup of every address.

## Other rules
- Adding a prefix again with the same record changes nothing. An IPv4 prefix and its ::ffff: form are
  the same prefix.
- If several prefixes have conflicting records, the lowest is named, with IPv4 first.
- An empty record is a record, and isn't the same as having none.
- A record that longer prefixes hide completely is left out of the table.
- A block never spans both families.
- Opening also refuses a table with a good checksum if it stores a node twice, has a record or a node
  that no address leads to, or gives ::ffff:0:0/96 other contents than ::fffe:0:0/96 in its IPv6 tree.
- The checksum catches damage, but doesn't show who wrote a table.
- A change's block has one old answer and one new answer throughout, and no wider block would do.
- Tables with the same answers have no changes, even if their bytes differ.
- No listed block lies within ::ffff:0:0/96, but an IPv6 block may reach across it. So ::fffe:0:0/96
  on its own is reported as ::fffe:0:0/95.
- Any record can be an overlay's eraser, even the empty one. It only erases in the upper table.
- An overlay, the whole listing and the changes each take seconds at most for a million routes. If a
  tiny table stands for more blocks than could be listed, an overlay, the next block and the next
  change still take only a moment.
