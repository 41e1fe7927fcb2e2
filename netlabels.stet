// A compact map from network address prefixes to records, such as a region or a provider.
//
// Add prefixes to a Builder in any order, and build a Table. Its `lookup` finds an address's record
// and the widest uniform block around it, and its `blocks` lists the fewest prefixes that cover a
// label. To keep a table, save its `bytes()`, and pass them to `Table.open` later. If a prefix
// may have several records, `build_with` takes a rule that settles it.
//
// `overlaid_with` lays corrections over a table, and `overlaid_within` does that with a limit on
// its work. `changes_to` lists the addresses that moved, and `all_blocks` lists the whole table.

pub module

import ./core/all_blocks
import ./core/builders
import ./core/changes
import ./core/label_blocks
import ./core/overlays
import ./core/sections
import ./core/tables
import ./core/trees

pub type Builder = builders.Builder
pub type Table = tables.Table
pub type Found = tables.Found
pub type Blocks = label_blocks.Blocks
pub type AllBlocks = all_blocks.AllBlocks
pub type Change = changes.Change
pub type Changes = changes.Changes
pub type WorkLimit = overlays.WorkLimit

pub type Conflict = builders.Conflict
pub type TooLarge = trees.TooLarge
pub type TooMuchWork = overlays.TooMuchWork
pub type Damaged = sections.Damaged

// A prefix and its record, as the claims on a Builder see them. Only proofs can use it.
pub type Given = builders.Given
