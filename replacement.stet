// Swaps new contents into a list of catalogs, in a way that can be undone. Nothing is copied.
//
// `new_contents` and `old_contents` have an item for each catalog that there was before, which is
// none unless that catalog is being replaced.

import ./catalog { Catalog }

// Returns `new_contents` for this many catalogs. It doesn't `require` good numbers, since a caller
// that couldn't prove that would get a warning.
pub fn by_number<C: Catalog>(take replaced: List<(Size, C)>, count: Size) -> List<C?> {
  spec given = old replaced
  claim result.size == count and has_just(result, given)

  var new_contents = List<C?>.filled_by(count, _ => none)
  for done, (catalog, titles) in take replaced {
    invariant new_contents.size == count and has_just(new_contents, given[..done])

    if catalog >= count { panic("a refresh names a catalog that doesn't exist") }
    if new_contents[catalog] is not none { panic("a refresh names a catalog twice") }
    new_contents[catalog] = titles
  }

  new_contents
}

// Whether it has the contents that are named, and no others. No catalog is then named twice.
pub spec fn has_just<C: Catalog>(new_contents: [C?], replaced: [(Size, C)]) -> Bool {
  (every later, change in replaced {
    change.0 < new_contents.size
      and new_contents[change.0] is some(titles)
      and identical(titles, change.1)
      and every earlier in 0..later { replaced[earlier].0 != change.0 }
  })
    and every catalog in 0..new_contents.size {
      new_contents[catalog] is none or replaced.any(change => change.0 == catalog)
    }
}

// Puts the new contents in use and the added catalogs after the last, and returns `old_contents`.
pub fn swap_in<C: Catalog>(
  edit catalogs: List<C>,
  take new_contents: List<C?>,
  take added: List<(C, Bool)>,
) -> List<C?> {
  spec count = (old catalogs).size
  proved require catalogs.size == new_contents.size
  claim result.size == count and catalogs.size == count + (old added).size
  claim every c in 0..count {
    is_exchanged((old catalogs)[c], (old new_contents)[c], catalogs[c], result[c])
  }

  claim every i, addition in old added { identical(catalogs[count + i], addition.0) }

  var spares = new_contents
  exchange(edit catalogs, edit spares)
  spec exchanged = catalogs
  for done, (titles, _) in take added {
    invariant catalogs.size == count + done
    invariant every c in 0..count { identical(catalogs[c], exchanged[c]) }
    invariant every i in 0..done { identical(catalogs[count + i], (old added)[i].0) }

    catalogs.push(titles)
  }

  spares
}

// Undoes swap_in, and drops what that put in.
pub fn swap_back<C: Catalog>(edit catalogs: List<C>, take old_contents: List<C?>) {
  proved require catalogs.size >= old_contents.size
  claim catalogs.size == (old old_contents).size and every c, contents in old old_contents {
    identical(catalogs[c], contents else (old catalogs)[c])
  }

  catalogs.truncate(old_contents.size)
  exchange(edit catalogs, edit old_contents)
}

// Whether a catalog's contents in use and its spare contents have changed places, if it has both.
pub spec fn is_exchanged<C: Catalog>(was: C, was_spare: C?, now: C, now_spare: C?) -> Bool {
  if was_spare is some(titles) {
    identical(now, titles) and now_spare is some(kept) and identical(kept, was)
  } else {
    identical(now, was) and now_spare is none
  }
}

// Swaps each catalog with its spare contents, if it has any. Doing it twice changes nothing.
fn exchange<C: Catalog>(edit catalogs: [C], edit spares: [C?]) {
  proved require catalogs.size == spares.size
  claim every c in 0..spares.size {
    is_exchanged((old catalogs)[c], (old spares)[c], catalogs[c], spares[c])
  }

  for catalog in 0..spares.size {
    invariant every c in 0..catalog {
      is_exchanged((old catalogs)[c], (old spares)[c], catalogs[c], spares[c])
    }

    invariant every c in catalog..spares.size {
      identical(catalogs[c], (old catalogs)[c]) and identical(spares[c], (old spares)[c])
    }

    if edit spares[catalog] is some(titles) { swap(edit catalogs[catalog], edit titles) }
  }
}
