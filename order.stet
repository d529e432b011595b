// What the combined order is, in the words that the grid's claims use. Nothing here is ever run.

import ./catalog { Catalog, Entry }

// A key that has a NaN isn't equal to itself, and has no place in the order.
pub spec fn is_sorted<K: Ordered>(keys: [K]) -> Bool {
  every later in 0..keys.size {
    keys[later] == keys[later] and every earlier in 0..later { not (keys[later] < keys[earlier]) }
  }
}

// Whether each catalog says what its keys are, and has them in order.
pub spec fn are_sorted<C: Catalog>(catalogs: [C]) -> Bool {
  opaque

  every titles in catalogs { titles.keys() is some(keys) and is_sorted(keys) }
}

// The keys of one catalog, or none at all if there's no such catalog or it doesn't say.
pub spec fn keys_in<C: Catalog>(catalogs: [C], catalog: Int) -> [C.Key] {
  if 0 <= catalog < catalogs.size { catalogs[catalog].keys() else [] } else { [] }
}

pub spec fn has_title<C: Catalog>(catalogs: [C], catalog: Int, index: Int) -> Bool {
  0 <= index < keys_in(catalogs, catalog).size
}

// The order is by key, then by catalog, and then by index.
pub spec fn comes_before<C: Catalog>(
  catalogs: [C],
  catalog: Int,
  index: Int,
  other_catalog: Int,
  other_index: Int,
) -> Bool {
  opaque

  if not has_title(catalogs, catalog, index) { return false }
  if not has_title(catalogs, other_catalog, other_index) { return false }
  key = keys_in(catalogs, catalog)[index]
  other_key = keys_in(catalogs, other_catalog)[other_index]
  if key < other_key { return true }
  if other_key < key { return false }
  catalog < other_catalog or (catalog == other_catalog and index < other_index)
}

pub spec fn precedes<C: Catalog>(catalogs: [C], entry: Entry, other: Entry) -> Bool {
  comes_before(catalogs, entry.catalog, entry.index, other.catalog, other.index)
}

// Whether a title's key is less than this one.
pub spec fn is_below<C: Catalog>(catalogs: [C], catalog: Int, index: Int, key: C.Key) -> Bool {
  has_title(catalogs, catalog, index) and keys_in(catalogs, catalog)[index] < key
}
