// Swaps new contents into a list of catalogs, in a way that can be undone. Nothing is copied.
//
// `others` has an item for each catalog. It's the contents that aren't in use, if that catalog is
// being replaced: the new ones before an `exchange`, and the old ones after it.

import ./catalog { Catalog }

// Returns `others` for this many catalogs. It doesn't `require` good numbers, since a caller that
// couldn't prove that would get a warning.
pub fn by_number<C: Catalog>(take replaced: List<(Size, C)>, count: Size) -> List<C?> {
  var others = List<C?>.filled_by(count, _ => none)
  for (catalog, titles) in take replaced {
    if catalog >= count { panic("a refresh names a catalog that doesn't exist") }
    if others[catalog] is not none { panic("a refresh names a catalog twice") }
    others[catalog] = titles
  }

  others
}

// Doing it twice changes nothing.
pub fn exchange<C: Catalog>(edit catalogs: [C], edit others: [C?]) {
  for catalog in 0..others.size {
    if edit others[catalog] is some(titles) { swap(edit catalogs[catalog], edit titles) }
  }
}
