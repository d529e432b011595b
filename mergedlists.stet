// Finds any page of the combined order of many sorted lists, without merging the pages before it.
//
// The lists are called catalogs, and their items titles. Titles that tie come in catalog order, and
// positions count from 0.
//
// This file makes a grid. Its other calls are in grid/, where each file has the public calls for
// one job, and then their helpers.

pub module

part grid/terms, grid/pages, grid/positions, grid/focus, grid/switches, grid/refresh, proofs/grid

import ./bookmark { Bookmark }
import ./catalog { has_nan }
import ./cursor { Cursor, are_switched }
import ./follow
import ./landmarks { Landmarks }
import ./limits { max_focus_titles, max_remembered }
import ./merge
import ./order {
  are_sorted, are_tied, has_title, is_below, is_nearest, is_same_or_gone, keys_in, left_off,
  precedes,
}
import ./proofs/cuts { is_between, is_cut, surround_key }
import ./proofs/full_merge {
  count_below, counts_are_of_titles, counts_at, counts_the_earlier, first_ones_count,
  rank_gives_position, ranks_rise, title_at, title_follows_its_cut, title_is_at_its_count,
}
import ./proofs/ranks { lower_ranks_are_below, ranks_agree, ranks_of }
import ./replacement
import ./selection { Ranges }
import ./ties
import ./titles
import ./tournament { Bracket }

pub trait Catalog = catalog.Catalog
pub type Entry = catalog.Entry

// A catalog of text that's packed into one block. It's smaller and faster than a List of Text.
pub type Titles = titles.Titles

// The combined order of the catalogs that are switched on, with the focus on one title. A call
// fails only if reading a catalog does, and then it changes nothing.
pub type Grid<C: Catalog> {
  pub readonly catalogs: List<C>,
  pub readonly switches: List<Bool>,
  // How many titles each catalog shows, which is 0 if it's off. A catalog keeps its size until it's
  // switched or replaced, even if its file is cut short, since the focus and the pages rely on it.
  sizes: List<Size>,
  // How many titles are shown in all.
  pub readonly size: Size,
  bracket: Bracket,
  landmarks: Landmarks,
  // The focused title. While no title is shown, it's the one that had the focus last.
  focused: Bookmark?,
  // How many refreshes there have been.
  edition: Int,
}
  claim @switches.size == @catalogs.size and @sizes.size == @catalogs.size and @size == @sizes.sum()
  claim @size == 0 or (@focused is some(mark) and mark.cursor.sizes == @sizes)
  // The focus is never past the end, whatever the catalogs hold or do.
  claim if @size > 0 and @focused is some(mark) { mark.cursor.position < @size }
  // What it keeps doesn't grow with the number of titles, or with use.
  claim @landmarks.size() <= 1023 * (@catalogs.size + 1)
  claim if @focused is some(mark) { mark.cursor.remembered() <= max_remembered(max_focus_titles) }
  claim every method except [refresh] {
    identical(@catalogs, old @catalogs) and @edition == old @edition
  }
  claim every method except [refresh] {
    if (old self).is_sound() { @is_sound() }
  }

// Starts with the focus on the first title, and every catalog on unless `switches` says otherwise.
// Each catalog has to be sorted, and those that are on can have up to 2^56 titles between them.
// If they're in memory, it also finds some landmarks, by up to about a thousand short searches.
pub fn Grid.new(take catalogs: List<C>, take switches: List<Bool>? = none) -> Grid<C>
    fails C.Failure {
  claim if succeeds { identical(result.catalogs, catalogs) }
  claim if succeeds and are_sorted(catalogs) { result.is_sound() }
  claim if succeeds and switches is some(chosen) { result.switches == chosen }
  claim if succeeds and switches is none { result.switches.all(is_on => is_on) }
  claim if succeeds and result.focus() is some(focus) { focus.position == 0 }

  count = catalogs.size
  bracket = merge.bracket_for(catalogs)
  landmarks = Landmarks.new(catalogs, bracket)
  var grid = Grid {
    catalogs,
    switches: List.filled(count, false),
    sizes: List.filled(count, 0),
    size: 0,
    bracket,
    landmarks,
    focused: none,
    edition: 0,
  }

  grid.set_switches(switches else List.filled(count, true))
  grid
}

// Returns the index of the first title whose key is less than the one before it or has a NaN, or
// none if the catalog is sorted. It reads the whole catalog, which is why a grid doesn't check for
// itself.
pub fn find_unsorted<C: Catalog>(titles: C) -> Size? fails C.Failure {
  claim if succeeds and titles.keys() is some(keys) { (result is none) == order.is_sorted(keys) }
  claim if succeeds and titles.keys() is some(keys) and result is some(index) {
    index < keys.size and order.is_sorted(keys[..index]) and not order.is_sorted(keys[..index + 1])
  }

  if titles.title_count() == 0 { return none }
  var previous = titles.key_at(0)
  if has_nan(previous) { return 0 }
  for index in 1..titles.title_count() {
    invariant if titles.keys() is some(keys) {
      identical(previous, keys[index - 1]) and order.is_sorted(keys[..index])
    }

    key = titles.key_at(index)
    if key < previous or has_nan(key) { return index }
    previous = key
  }

  none
}
