// Finds any page of the combined order of many sorted lists, without merging the pages before it.
//
// The lists are called catalogs, and their items titles. Titles that tie come in catalog order, and
// positions count from 0.

pub module

import ./catalog
import ./merge
import ./selection

pub trait Catalog = catalog.Catalog
pub type Entry = catalog.Entry

// The combined order of some catalogs. A call fails only if reading a catalog does.
pub type Grid<C: Catalog> {
  pub readonly catalogs: List<C>,
  sizes: List<Size>,
  // How many titles there are in all.
  pub readonly size: Size,
}

// A slice of the combined order, with at least one title.
pub type Page {
  // The position of the first entry.
  pub readonly start: Size,
  pub readonly entries: List<Entry>,
}

// Each catalog has to be sorted, and together they can have up to 2^56 titles.
pub fn Grid.new(take catalogs: List<C>) -> Grid<C> {
  sizes = catalogs.map(titles => titles.title_count())
  Grid { catalogs, sizes, size: sizes.sum() }
}

// Returns how many titles each catalog has before a position, or none if that's not in 0..=size.
pub fn Grid.counts_before(self, position: Int) -> List<Size>? fails C.Failure {
  if not (0 <= position <= @size) { return none }
  selection.cut_at(@catalogs, @sizes, position)
}

// Returns `count` titles from `start`, or fewer at the end. It's none if that gives no title.
pub fn Grid.page(self, start: Int, count: Size) -> Page? fails C.Failure {
  if not (0 <= start < @size) or count == 0 { return none }
  var cut = selection.cut_at(@catalogs, @sizes, start)
  var entries = List<Entry>()
  merge.walk(@catalogs, @sizes, edit cut, :forward, count, 1, entry => entries.push(entry))
  Page { start, entries }
}
