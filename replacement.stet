// Swaps new contents into a list of catalogs, in a way that can be undone. Nothing is copied.
//
// `others` has an item for each catalog. It's the contents that aren't in use, if that catalog is
// being replaced: the new ones before an `exchange`, and the old ones after it.

import ./catalog { Catalog }

// Returns `others` for this many catalogs. It doesn't `require` good numbers, since a caller that
// couldn't prove that would get a warning.
pub fn by_number<C: Catalog>(take replaced: List<(Size, C)>, count: Size) -> List<C?> {
  spec given = old replaced
  claim result.size == count and has_just(result, given)

  var others = List<C?>.filled_by(count, _ => none)
  for done, (catalog, titles) in take replaced {
    invariant others.size == count and has_just(others, given[..done])

    if catalog >= count { panic("a refresh names a catalog that doesn't exist") }
    if others[catalog] is not none { panic("a refresh names a catalog twice") }
    others[catalog] = titles
  }

  others
}

// Whether it has the contents that are named, and no others. No catalog is then named twice.
pub spec fn has_just<C: Catalog>(others: [C?], replaced: [(Size, C)]) -> Bool {
  (every later, change in replaced {
    change.0 < others.size
      and others[change.0] is some(titles)
      and identical(titles, change.1)
      and every earlier in 0..later { replaced[earlier].0 != change.0 }
  })
    and every catalog in 0..others.size {
      others[catalog] is none or replaced.any(change => change.0 == catalog)
    }
}

// Whether a catalog's contents in use and its other contents have changed places, if it has both.
pub spec fn is_exchanged<C: Catalog>(was: C, was_other: C?, now: C, now_other: C?) -> Bool {
  if was_other is some(titles) {
    identical(now, titles) and now_other is some(kept) and identical(kept, was)
  } else {
    identical(now, was) and now_other is none
  }
}

// Doing it twice changes nothing.
pub fn exchange<C: Catalog>(edit catalogs: [C], edit others: [C?]) {
  proved require catalogs.size == others.size
  claim every c in 0..others.size {
    is_exchanged((old catalogs)[c], (old others)[c], catalogs[c], others[c])
  }

  for catalog in 0..others.size {
    invariant every c in 0..catalog {
      is_exchanged((old catalogs)[c], (old others)[c], catalogs[c], others[c])
    }

    invariant every c in catalog..others.size {
      identical(catalogs[c], (old catalogs)[c]) and identical(others[c], (old others)[c])
    }

    if edit others[catalog] is some(titles) { swap(edit catalogs[catalog], edit titles) }
  }
}
