// Follows a title from before a refresh into the new contents.
//
// `replaced` has each catalog's old contents, or none if they haven't changed. A `title` is an
// entry of those, and its catalog needn't be on.

import ./bookmark { Bookmark }
import ./catalog { Catalog, Entry }
import ./cursor { Cursor }
import ./selection { Ranges }
import ./tournament { Bracket }

// A title's index in its catalog's new contents. If it's gone, that's where it would be.
data Place { index: Size, is_gone: Bool }

// Finds the title that has an equal key, and as many with that key before it. Ties may be many, so
// they're counted by binary search.
fn place_in<C: Catalog>(after: C, before: C, index: Size) -> Place fails C.Failure {
  key = before.key_at(index)
  ties = index - count_lesser(before, index, key)
  size = after.title_count()
  first = count_lesser(after, size, key)
  found = min(ties + 1, size - first)
    .partition_point(i => { not C.is_key_less(key, after.key_at(first + i)) })

  Place { index: first + min(found, ties), is_gone: found <= ties }
}

// Returns how many of a catalog's first `count` titles have keys that are less than this one.
fn count_lesser<C: Catalog>(titles: C, count: Size, key: C.Key) -> Size fails C.Failure {
  count.partition_point(index => C.is_key_less(titles.key_at(index), key))
}

fn place_of<C: Catalog>(catalogs: [C], replaced: [C?], title: Entry) -> Place fails C.Failure {
  before = replaced[title.catalog] else return Place { index: title.index, is_gone: false }
  place_in(catalogs[title.catalog], before, title.index)
}

// Returns the cut just before a title, or where it would be if it were there and shown.
pub fn cut_before<C: Catalog>(
  catalogs: [C],
  replaced: [C?],
  sizes: [Size],
  title: Entry,
) -> List<Size> fails C.Failure {
  var ranges = Ranges.whole(sizes)
  if sizes[title.catalog] > 0 {
    own = place_of(catalogs, replaced, title).index
    ranges.low[title.catalog] = own
    ranges.high[title.catalog] = own
  }

  before = replaced[title.catalog] else catalogs[title.catalog]
  selection.cut_before_key(catalogs, ranges, before.key_at(title.index), title.catalog)
}

// Marks the same title, or else the nearest that's shown. If none is shown, it marks the same title
// unless that's gone.
pub fn mark<C: Catalog>(
  catalogs: [C],
  replaced: [C?],
  bracket: Bracket,
  sizes: [Size],
  title: Entry,
) -> Bookmark? fails C.Failure {
  if sizes.sum() > 0 {
    cut = cut_before(catalogs, replaced, sizes, title)
    return bookmark.nearest(catalogs, bracket, Cursor.new(sizes, cut))
  }

  place = place_of(catalogs, replaced, title)
  if place.is_gone { return none }
  bookmark.alone(catalogs, Entry { catalog: title.catalog, index: place.index })
}

// Returns where to redraw a screen that had these entries. `had_focus` is the title that had the
// focus, and `focus` is the position that has it now.
pub fn screen<C: Catalog>(
  catalogs: [C],
  replaced: [C?],
  sizes: [Size],
  entries: [Entry],
  had_focus: Entry?,
  focus: Size,
) -> Size fails C.Failure {
  if had_focus is some(title) and entries.find(title) is some(slot) { return max(focus - slot, 0) }
  min(cut_before(catalogs, replaced, sizes, entries[0]).sum(), sizes.sum() - 1)
}
