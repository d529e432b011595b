// What the combined order is, in the words that the grid's claims use. Nothing here is ever run.

import ./catalog { Catalog, Entry }

// A key that has a NaN isn't equal to itself, and has no place in the order.
pub spec fn is_sorted<K: Ordered>(keys: [K]) -> Bool {
  every later in 0..keys.size {
    keys[later] == keys[later] and every earlier in 0..later { not (keys[later] < keys[earlier]) }
  }
}

// Whether each catalog says what its keys are, and has them in order.
pub spec fn are_sorted<C: Catalog>(catalogs: [C]) -> Bool {
  opaque

  every titles in catalogs { titles.keys() is some(keys) and is_sorted(keys) }
}

// The keys of one catalog, or none at all if there's no such catalog or it doesn't say.
pub spec fn keys_in<C: Catalog>(catalogs: [C], catalog: Int) -> [C.Key] {
  if 0 <= catalog < catalogs.size { catalogs[catalog].keys() else [] } else { [] }
}

pub spec fn has_title<C: Catalog>(catalogs: [C], catalog: Int, index: Int) -> Bool {
  0 <= index < keys_in(catalogs, catalog).size
}

// The order is by key, then by catalog, and then by index.
pub spec fn comes_before<C: Catalog>(
  catalogs: [C],
  catalog: Int,
  index: Int,
  other_catalog: Int,
  other_index: Int,
) -> Bool {
  opaque

  if not has_title(catalogs, catalog, index) { return false }
  if not has_title(catalogs, other_catalog, other_index) { return false }
  key = keys_in(catalogs, catalog)[index]
  other_key = keys_in(catalogs, other_catalog)[other_index]
  if key < other_key { return true }
  if other_key < key { return false }
  catalog < other_catalog or (catalog == other_catalog and index < other_index)
}

pub spec fn precedes<C: Catalog>(catalogs: [C], entry: Entry, other: Entry) -> Bool {
  comes_before(catalogs, entry.catalog, entry.index, other.catalog, other.index)
}

// Whether two titles' keys tie, which makes them the same film.
pub spec fn are_tied<C: Catalog>(catalogs: [C], entry: Entry, other: Entry) -> Bool {
  has_title(catalogs, entry.catalog, entry.index)
    and has_title(catalogs, other.catalog, other.index)
    and keys_in(catalogs, entry.catalog)[entry.index]
      == keys_in(catalogs, other.catalog)[other.index]
}

// How many of a page's titles are left off to keep ties together: those that tie with the title
// just `beyond` its edge, unless that's all of them.
pub spec fn left_off<C: Catalog>(catalogs: [C], page: [Entry], beyond: Entry) -> Int {
  opaque

  claim result == 0 or 0 < result < page.size

  tied = page.count(entry => are_tied(catalogs, entry, beyond))
  if tied == page.size { 0 } else { tied }
}

// Whether a title's key is less than this one.
pub spec fn is_below<C: Catalog>(catalogs: [C], catalog: Int, index: Int, key: C.Key) -> Bool {
  has_title(catalogs, catalog, index) and keys_in(catalogs, catalog)[index] < key
}

// How many titles before this one in its catalog have an equal key.
pub spec fn ties_before<K: Ordered>(keys: [K], index: Int) -> Int {
  opaque

  if 0 <= index < keys.size { keys[..index].count(key => key == keys[index]) } else { 0 }
}

// Whether an entry is the same as a `title` from before a refresh, whose catalog had `old_keys`.
pub spec fn is_same_title<C: Catalog>(
  catalogs: [C],
  entry: Entry,
  old_keys: [C.Key],
  title: Entry,
) -> Bool {
  keys = keys_in(catalogs, entry.catalog)
  entry.catalog == title.catalog
    and entry.index < keys.size
    and title.index < old_keys.size
    and keys[entry.index] == old_keys[title.index]
    and ties_before(keys, entry.index) == ties_before(old_keys, title.index)
}

// Whether a title comes before such an old one, or before its place if it's gone. The order is by
// key, then by catalog, and then by the number of ties before it.
pub spec fn comes_before_old<C: Catalog>(
  catalogs: [C],
  catalog: Int,
  index: Int,
  old_keys: [C.Key],
  title: Entry,
) -> Bool {
  opaque

  if not has_title(catalogs, catalog, index) or title.index >= old_keys.size { return false }
  keys = keys_in(catalogs, catalog)
  if keys[index] < old_keys[title.index] { return true }
  if old_keys[title.index] < keys[index] { return false }
  if catalog != title.catalog { return catalog < title.catalog }
  ties_before(keys, index) < ties_before(old_keys, title.index)
}

// Whether a position in `shown` has the first title that doesn't come before an old one, or else
// the last.
pub spec fn is_nearest<C: Catalog>(
  catalogs: [C],
  shown: [Entry],
  position: Int,
  old_keys: [C.Key],
  title: Entry,
) -> Bool {
  0 <= position < shown.size
    and (every at in 0..position {
      comes_before_old(catalogs, shown[at].catalog, shown[at].index, old_keys, title)
    })
    and (position == shown.size - 1
      or not comes_before_old(
        catalogs,
        shown[position].catalog,
        shown[position].index,
        old_keys,
        title,
      ))
}

// Whether an entry is the same as an old title, or is none because that's gone.
pub spec fn is_same_or_gone<C: Catalog>(
  catalogs: [C],
  entry: Entry?,
  old_keys: [C.Key],
  title: Entry,
) -> Bool {
  if entry is some(found) { return is_same_title(catalogs, found, old_keys, title) }
  every other: Entry { not is_same_title(catalogs, other, old_keys, title) }
}
