# Notes

## Open questions about the spec
None.

## Rules that must always hold
1. An address gets the record of the longest prefix that contains it, and none if no prefix does. A
   disputed prefix has just what my rule returned for it, and a rule changes nothing else.
2. The order in which I add prefixes never changes the table, not even by a byte.
3. Every address in the block that a lookup returns has the same record, and no wider block will do.
   The whole listing agrees with the lookup of every address.
4. The blocks listed for a label cover its addresses and no others. None overlap, and no two could be
   joined.
5. No subtree or record is stored twice, and no link is a bit wider than it has to be.
6. A damaged file is refused when I open it. No bytes can crash or hang a lookup.
7. After an overlay, every address has my correction if I made one, no record if I erased it, and
   otherwise what it had. The table is the same, to the byte, as if I had built it afresh. With a
   limit, I get that very table or a failure, and never part of a table.
8. The changes miss no address that moved, and name none that didn't.
9. I can release my program, whichever of the package's calls it uses.
10. The weekly job goes live only once it has written its changes and its export, and each of their
    lines says just what the tables say.

## Other rules
- Adding a prefix again with the same record changes nothing, even in its ::ffff: form.
- Disputed prefixes are taken in address order, with IPv4 first and a wider prefix before those inside
  it, even if longer prefixes hide them. A `Conflict` names the first, and a rule gets each in turn.
- A block never spans both families.
- ::fffe:0:0/96 on its own is reported as ::fffe:0:0/95. Opening refuses a table whose IPv6 tree gives
  ::ffff:0:0/96 other contents than ::fffe:0:0/96.
- The checksum catches damage, but doesn't show who wrote a table.
- Any record can be an overlay's eraser, even the empty one. It only erases in the upper table.
- An overlay's limit can't be negative. Whether it's enough doesn't depend on the eraser, or on the
  order of the tables' nodes.
