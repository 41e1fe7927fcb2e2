// A compact map from network address prefixes to records, such as a region or a provider.

pub module

import ./core/builders
import ./core/listing
import ./core/sections
import ./core/tables
import ./core/trees

pub type Builder = builders.Builder
pub type Table = tables.Table
pub type Found = tables.Found
pub type Blocks = listing.Blocks

pub type Conflict = builders.Conflict
pub type TooLarge = trees.TooLarge
pub type Damaged = sections.Damaged
