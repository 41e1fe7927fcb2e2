// A compact map from network address prefixes to records, such as a region or a provider.

pub module

import ./core/builders
import ./core/encoding
import ./core/listing
import ./core/tables
import ./core/trees

pub type Builder = builders.Builder
pub type Table = tables.Table
pub type Found = tables.Found
pub type Blocks = listing.Blocks
pub type LinkWidth = encoding.LinkWidth

pub type Conflict = builders.Conflict
pub type TooLarge = trees.TooLarge
pub type Damaged = tables.Damaged
