// Finds any page of the combined order of many sorted lists, without merging the pages before it.

pub module

import ./catalog

pub trait Catalog = catalog.Catalog
pub type Entry = catalog.Entry
