// A place in the combined order that stays good when catalogs are switched.

import ./catalog { Catalog, Entry }
import ./merge
import ./selection
import ./tournament { Direction }

// The place just before a title.
pub type Bookmark {
  pub readonly entry: Entry,
  // The title's position when the bookmark was made.
  pub readonly position: Size,
  // How many titles each catalog has before it. That doesn't depend on the other catalogs, so it
  // never goes stale, but it's unknown for one that took no part when the bookmark was made.
  counts: List<Size?>,
}

// `cut` is the cut just before the title, or just after it.
pub fn Bookmark.new(entry: Entry, cut: [Size], sizes: [Size]) -> Bookmark {
  var counts = List<Size?>.filled_by(cut.size, i => if sizes[i] > 0 { cut[i] } else { none })
  counts[entry.catalog] = entry.index
  Bookmark { entry, position: cut.sum() - cut[entry.catalog] + entry.index, counts }
}

// Marks the first title after a cut, or else the last one before it. It's none if no title is
// shown.
pub fn nearest<C: Catalog>(catalogs: [C], sizes: [Size], take cut: List<Size>) -> Bookmark?
    fails C.Failure {
  direction: Direction = if cut == sizes { :backward } else { :forward }
  var found: Entry? = none
  merge.walk(catalogs, sizes, edit cut, direction, 1, 1, entry => found = entry)
  Bookmark.new(try found, cut, sizes)
}

// Marks the same title among the catalogs that are now on, or the nearest if it isn't shown.
pub fn Bookmark.after_switch<C: Catalog>(self, catalogs: [C], sizes: [Size]) -> Bookmark?
    fails C.Failure {
  cut = @cut_before(catalogs, sizes)
  if sizes[@entry.catalog] > 0 {
    Bookmark.new(@entry, cut, sizes)
  } else {
    nearest(catalogs, sizes, cut)
  }
}

// Returns the cut just before the title, even if its catalog is now off. Only the catalogs that
// have come on since are searched, so usually nothing is read.
pub fn Bookmark.cut_before<C: Catalog>(self, catalogs: [C], sizes: [Size]) -> List<Size>
    fails C.Failure {
  to_search = List<Size>.filled_by(sizes.size, i => if @counts[i] is none { sizes[i] } else { 0 })
  var cut = if to_search.any(size => size > 0) {
    selection.cut_before(catalogs, to_search, @entry)
  } else {
    List<Size>.filled(sizes.size, 0)
  }

  for catalog, size in sizes {
    if size > 0 and @counts[catalog] is some(count) { cut[catalog] = count }
  }

  cut
}

// Returns the cut just after the title, even if its catalog is now off.
pub fn Bookmark.cut_after<C: Catalog>(self, catalogs: [C], sizes: [Size]) -> List<Size>
    fails C.Failure {
  var cut = @cut_before(catalogs, sizes)
  if sizes[@entry.catalog] > 0 { cut[@entry.catalog] += 1 }
  cut
}
