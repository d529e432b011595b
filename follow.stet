// Follows a title from before a refresh into the new contents.
//
// `old_contents` has what each catalog held before, or none if it wasn't replaced. A `title` is an
// entry of what they held then, and its catalog needn't be on.

part proofs/follow

import ./bookmark { Bookmark }
import ./catalog { Catalog, Entry, has_nan }
import ./cursor { Cursor, are_switched }
import ./limits { max_remembered }
import ./order {
  are_sorted, comes_before_old, has_title, is_nearest, is_same_or_gone, is_sorted, keys_in,
  ties_before,
}
import ./proofs/cuts { is_cut }
import ./proofs/full_merge { counts_the_earlier, full_merge }
import ./proofs/ranks { ranks_agree, ranks_of }
import ./selection { Ranges }
import ./tournament { Bracket }

// What a redraw goes by: the grid's top, the focus's slot on the screen, or the screen's first
// title.
pub type Anchor = top | focus_slot(Size) | first_title(Entry)

// Returns the new focus, and where to redraw from if there's an anchor and any title is shown. With
// no `focused` title to follow, the focus is on the first.
pub fn focus_and_screen<C: Catalog>(
  catalogs: [C],
  old_contents: [C?],
  bracket: Bracket,
  sizes: [Size],
  focused: Entry?,
  anchor: Anchor?,
) -> (Bookmark?, Size?) fails C.Failure {
  spec ranks = ranks_of(catalogs)
  spec is_known = are_sorted(catalogs)
    and are_switched(ranks, sizes)
    and if focused is some(title) { can_follow(catalogs, old_contents, title) }
  claim if succeeds and sizes.sum() > 0 {
    result.0 is some(found) and found.cursor.sizes == sizes and found.cursor.position < sizes.sum()
  }

  claim if succeeds and result.0 is some(found) { found.cursor.remembered() <= max_remembered(1) }
  claim if succeeds and is_known and result.0 is some(found) { found.is_true(ranks) }
  claim if succeeds { (result.1 is none) == (anchor is none or sizes.sum() == 0) }

  focus = if focused is some(title) {
    mark(catalogs, old_contents, bracket, sizes, title)
  } else {
    bookmark.first(catalogs, bracket, sizes)
  }

  start: Size? = if anchor is some(chosen) and sizes.sum() > 0 and focus is some(found) {
    redraw_start(catalogs, old_contents, sizes, chosen, found.cursor.position)
  } else {
    none
  }

  (focus, start)
}

// `focus` is the position that has the focus now.
fn redraw_start<C: Catalog>(
  catalogs: [C],
  old_contents: [C?],
  sizes: [Size],
  anchor: Anchor,
  focus: Size,
) -> Size fails C.Failure {
  match anchor {
    :top => 0
    :focus_slot(slot) => max(focus - slot, 0)
    :first_title(title) => {
      min(cut_before_old_title(catalogs, old_contents, sizes, title).sum(), sizes.sum() - 1)
    }
  }
}

// A title's index in its catalog's new contents. If it's gone, that's where it would be.
data Place { index: Size, is_gone: Bool }

// Finds the title that has an equal key, and as many with that key before it. Ties may be many, so
// they're counted by binary search. `size` is how many titles the new contents have.
fn search_new_contents<C: Catalog>(after: C, size: Size, before: C, index: Size) -> Place
    fails C.Failure {
  spec keys = after.keys() else []
  spec old_keys = before.keys() else []
  spec is_known = after.keys() is not none
    and size == keys.size
    and is_sorted(keys)
    and is_sorted(old_keys)
    and index < old_keys.size
  claim if succeeds and is_known { result.is_true(keys, old_keys, index) }

  key = before.key_at(index)
  ties = index - count_lesser(before, index, key)
  proof if is_known {
    ties_follow_the_lesser(old_keys, index - ties, old_keys[index], index)
  }

  first = count_lesser(after, size, key)

  // If the new contents aren't sorted, a key that isn't greater may still be less, or have a NaN.
  found = min(ties + 1, size - first).partition_point(i => after.key_at(first + i) == key)

  prove every i in 0..keys.size {
    if is_known {
      (keys[i] < old_keys[index]) == (i < first)
        and if keys[i] == old_keys[index] { ties_before(keys, i) == i - first }
    }
  } by {
    ties_follow_the_lesser(keys, first, old_keys[index], i)
  }

  prove if is_known and found > 0 { keys[first + found - 1] == old_keys[index] }
  prove if is_known and found <= ties and first + found < keys.size {
    old_keys[index] < keys[first + found]
  }

  prove every i in first..first + found {
    if is_known { keys[i] == old_keys[index] }
  }

  prove every i in first + found..keys.size {
    if is_known and found <= ties { old_keys[index] < keys[i] }
  }

  Place { index: first + min(found, ties), is_gone: found <= ties }
}

// Returns how many of a catalog's first `count` titles have keys that are less than this one.
fn count_lesser<C: Catalog>(titles: C, count: Size, key: C.Key) -> Size fails C.Failure {
  claim if succeeds { result <= count }
  claim if succeeds and titles.keys() is some(keys) and count <= keys.size {
    (result == 0 or keys[result - 1] < key) and (result == count or not (keys[result] < key))
  }

  count.partition_point(index => C.is_key_less(titles.key_at(index), key))
}

fn place_after_refresh<C: Catalog>(
  catalogs: [C],
  old_contents: [C?],
  title: Entry,
  size: Size,
) -> Place fails C.Failure {
  spec keys = keys_in(catalogs, title.catalog)
  spec is_known = can_follow(catalogs, old_contents, title) and size == keys.size
  claim if succeeds and is_known {
    result.is_true(keys, keys_before(catalogs, old_contents, title.catalog), title.index)
  }

  before = old_contents[title.catalog] else {
    place = Place { index: title.index, is_gone: false }
    proof if is_known { unchanged_keeps_its_place(keys, place) }
    return place
  }

  search_new_contents(catalogs[title.catalog], size, before, title.index)
}

// Returns the cut just before a title, or where it would be if it were there and shown.
fn cut_before_old_title<C: Catalog>(
  catalogs: [C],
  old_contents: [C?],
  sizes: [Size],
  title: Entry,
) -> List<Size> fails C.Failure {
  spec ranks = ranks_of(catalogs)
  spec old_keys = keys_before(catalogs, old_contents, title.catalog)
  spec is_known = can_follow(catalogs, old_contents, title) and are_switched(ranks, sizes)
  claim if succeeds and is_known and sizes.sum() > 0 {
    is_cut(ranks, sizes, result)
      and is_nearest(
        catalogs,
        full_merge(ranks, sizes),
        min(result.sum(), sizes.sum() - 1),
        old_keys,
        title,
      )
  }

  var ranges = Ranges.whole(sizes)
  if sizes[title.catalog] > 0 {
    ranges.pin(
      title.catalog,
      place_after_refresh(catalogs, old_contents, title, sizes[title.catalog]).index,
    )
  }

  before = old_contents[title.catalog] else catalogs[title.catalog]
  key = before.key_at(title.index)

  // A search for a NaN wouldn't give a cut, and that would spoil the pages of sorted new contents.
  if has_nan(key) { return List.filled(sizes.size, 0) }
  cut = selection.cut_before_key(catalogs, ranges, key, title.catalog)
  proof if is_known and sizes.sum() > 0 {
    prove every c in 0..sizes.size {
      every i in 0..sizes[c] {
        comes_before_old(catalogs, c, i, old_keys, title) == (i < cut[c])
      }
    }

    split_gives_the_nearest(catalogs, sizes, cut, old_keys, title)
  }

  cut
}

// Marks the same title, or else the nearest that's shown. If none is shown, it marks the same title
// unless that's gone.
fn mark<C: Catalog>(
  catalogs: [C],
  old_contents: [C?],
  bracket: Bracket,
  sizes: [Size],
  title: Entry,
) -> Bookmark? fails C.Failure {
  spec ranks = ranks_of(catalogs)
  spec old_keys = keys_before(catalogs, old_contents, title.catalog)
  spec is_known = can_follow(catalogs, old_contents, title) and are_switched(ranks, sizes)
  claim if succeeds and sizes.sum() > 0 { result is some(found) and found.cursor.sizes == sizes }
  claim if succeeds and result is some(found) { found.cursor.remembered() <= max_remembered(1) }
  claim if succeeds and is_known and result is some(found) { found.is_true(ranks) }
  claim if succeeds and is_known and sizes.sum() > 0 and result is some(found) {
    is_nearest(catalogs, full_merge(ranks, sizes), found.cursor.position, old_keys, title)
  }

  claim if succeeds and is_known and sizes.sum() == 0 {
    is_same_or_gone(catalogs, result?.entry, old_keys, title)
  }

  if sizes.sum() > 0 {
    cut = cut_before_old_title(catalogs, old_contents, sizes, title)
    return bookmark.nearest(catalogs, bracket, Cursor.new(sizes, cut))
  }

  place = place_after_refresh(catalogs, old_contents, title, catalogs[title.catalog].title_count())
  if place.is_gone { return none }
  bookmark.alone(catalogs, Entry { catalog: title.catalog, index: place.index })
}
