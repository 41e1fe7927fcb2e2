# Notes

## Open questions about the spec
- **What if one prefix is given two different records?** Letting the first or the last win would make
  the order matter, which the spec forbids. So the build is refused, and names the prefix.
- **Is a label a whole record, or a part of one, such as its region?** Either. A caller can list the
  blocks of one record, or of all the records that pass a test.
- **Is ::ffff:192.0.2.1 the same visitor as 192.0.2.1?** Yes, since a dual-stack socket reports IPv4
  visitors in that form. A block "contains" an address just when std's `addr.Net.contains` says so.
- **May an IPv6 block reach across ::ffff:0:0/96?** It does now, since it doesn't contain those
  addresses. With ::/0 as "a" and ::ffff:0:0/96 as "b", "a" is listed as ::/0 and "b" as 0.0.0.0/0.
  And ::fffe:0:0/96 on its own is reported as ::fffe:0:0/95. A firewall that only compares leading
  bits would let such a block match every IPv4 visitor in ::ffff: form. The alternative is to cut that
  range out of every block, which would turn ::/0 into 96 blocks.
- **Will anyone list every label?** The spec says "any one", so each listing makes its own pass over
  the table, and listing them all takes records times nodes. The alternative is a new call that
  returns every block with its record in one walk.

## Rules that must always hold
1. An address gets the record of the longest prefix that contains it, and none if no prefix does.
2. The order in which I add prefixes never changes the table, not even by a byte.
3. Every address in the block that a lookup returns has the same record, and no wider block will do.
4. The blocks listed for a label cover its addresses and no others. None overlap, and no two could be
   joined.
5. No subtree or record is stored twice, and no link is a bit wider than it has to be.
6. A damaged file is refused when I open it. No bytes can crash or hang a lookup.

## Other rules
- Adding a prefix again with the same record changes nothing. An IPv4 prefix and its ::ffff: form are
  the same prefix.
- If several prefixes have conflicting records, the lowest is named, with IPv4 first.
- An empty record is a record, and isn't the same as having none.
- A record that longer prefixes hide completely is left out of the table.
- A block never spans both families.
- Opening also refuses a table with a good checksum if it stores a node twice, has a record or a node
  that no address leads to, or gives ::ffff:0:0/96 other contents than ::fffe:0:0/96 in its IPv6 tree.
- The checksum catches damage, but doesn't show who wrote a table.
