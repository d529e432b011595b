// Finds any page of the combined order of many sorted lists, without merging the pages before it.
//
// The lists are called catalogs, and their items titles. Titles that tie come in catalog order, and
// positions count from 0.

pub module

import ./bookmark { Bookmark }
import ./catalog
import ./cursor { Cursor }
import ./landmarks { Landmarks }
import ./merge
import ./order
import ./selection { Ranges }
import ./titles
import ./tournament { Bracket }

pub trait Catalog = catalog.Catalog
pub type Entry = catalog.Entry

// A catalog of text that's packed into one block. It's smaller and faster than a List of Text.
pub type Titles = titles.Titles

// Starting a merge compares a key of each catalog, so the focus merges a few rows ahead of itself.
const focus_lookahead = 16

// The combined order of the catalogs that are switched on, with the focus on one title. A call
// fails only if reading a catalog does, and then it changes nothing.
pub type Grid<C: Catalog> {
  pub readonly catalogs: List<C>,
  pub readonly switches: List<Bool>,
  // How many titles each catalog shows, which is 0 if it's off.
  sizes: List<Size>,
  // How many titles are shown in all.
  pub readonly size: Size,
  bracket: Bracket,
  landmarks: Landmarks,
  // The focused title. While no title is shown, it's the one that had the focus last.
  focused: Bookmark?,
}

pub data Focus { entry: Entry, position: Size }

// A slice of the combined order, with at least one title. Use it only with the grid it came from.
pub type Page {
  // The position that the first entry had when the page was made.
  pub readonly start: Size,
  pub readonly entries: List<Entry>,
  // It's just before the first entry.
  cursor: Cursor,
}

// Starts with the focus on the first title, and every catalog on unless `switches` says otherwise.
// Each catalog has to be sorted, and those that are on can have up to 2^56 titles between them.
// If they're in memory, it also finds some landmarks, by up to about a thousand short searches.
pub fn Grid.new(take catalogs: List<C>, take switches: List<Bool>? = none) -> Grid<C>
    fails C.Failure {
  count = catalogs.size
  bracket = merge.bracket_for(catalogs)
  landmarks = Landmarks.new(catalogs, bracket)
  var grid = Grid {
    catalogs,
    switches: List.filled(count, false),
    sizes: List.filled(count, 0),
    size: 0,
    bracket,
    landmarks,
    focused: none,
  }

  grid.set_switches(switches else List.filled(count, true))
  grid
}

// Returns how many titles each catalog has before a position, or none if that's not in 0..=size.
pub fn Grid.counts_before(self, position: Int) -> List<Size>? fails C.Failure {
  if not (0 <= position <= @size) { return none }
  @cursor_at(position, position, position).cut
}

// Returns a cursor at `position` that has merged start..end.
fn Grid.cursor_at(self, position: Size, start: Size, end: Size) -> Cursor fails C.Failure {
  // From this far away, a merge costs about as much as a search. In memory that cost is the keys
  // that are compared, and otherwise it's those that are read.
  reach = if C.is_in_memory { @sizes.size + 32 } else { 4 * @sizes.size }
  if @size > 0 and @focused is some(focused) and focused.cursor.distance_to(start, end) <= reach {
    return focused.cursor.merged(@catalogs, @bracket, position, start, end)
  }

  cut = if C.is_in_memory {
    ranges = @landmarks.around_position(@sizes, start)
    selection.cut_near(@catalogs, @bracket, ranges, start - reach, end + reach)
  } else {
    selection.cut_at(@catalogs, @bracket, Ranges.whole(@sizes), start)
  }

  Cursor.new(@sizes, cut).merged(@catalogs, @bracket, position, start, end)
}

// Returns `count` titles from `start`, or fewer at the end. It's none if that gives no title.
pub fn Grid.page(self, start: Int, count: Size) -> Page? fails C.Failure {
  if not (0 <= start < @size) or count == 0 { return none }
  end = min(start + count, @size)
  Page.new(@cursor_at(start, start, end), end - start)
}

// Returns up to `count` titles that follow a page's last one, or none if there aren't any. It needs
// no search, and if catalogs have been switched since, it still goes on from that title.
pub fn Grid.page_after(self, page: Page, count: Size) -> Page? fails C.Failure {
  end = page.start + page.entries.size
  if page.cursor.sizes == @sizes { return @page_between(page.cursor, end, end + count) }

  cursor = page.cursor.after_switch(@catalogs, @sizes, end, page.entries[page.entries.size - 1])
  @page_between(cursor, cursor.position, cursor.position + count)
}

// Like page_after, for the titles that lead up to a page's first one.
pub fn Grid.page_before(self, page: Page, count: Size) -> Page? fails C.Failure {
  if page.cursor.sizes == @sizes {
    return @page_between(page.cursor, page.start - count, page.start)
  }

  cursor = page.cursor.after_switch(@catalogs, @sizes, page.start, page.entries[0])
  @page_between(cursor, cursor.position - count, cursor.position)
}

// Merges as much of from..to as is in the grid, by going on from a cursor that's next to it.
fn Grid.page_between(self, cursor: Cursor, from: Int, to: Int) -> Page? fails C.Failure {
  (start, end) = (max(from, 0), min(to, @size))
  if start == end { return none }
  Page.new(cursor.merged(@catalogs, @bracket, start, start, end), end - start)
}

fn Page.new(take cursor: Cursor, count: Size) -> Page {
  Page { start: cursor.position, entries: cursor.entries(count), cursor }
}

// Whether there's such a title, and its catalog is on.
pub fn Grid.shows(self, entry: Entry) -> Bool {
  entry.catalog < @sizes.size and entry.index < @sizes[entry.catalog]
}

// Returns a title's position, or none if it isn't shown.
pub fn Grid.position_of(self, entry: Entry) -> Size? fails C.Failure {
  if not @shows(entry) { return none }
  @cut_before(entry).sum()
}

fn Grid.cut_before(self, entry: Entry) -> List<Size> fails C.Failure {
  selection.cut_before(@catalogs, @landmarks.around_title(@sizes, entry), entry)
}

// Returns the position of the first title whose key is at least this one, or `size` if there's no
// such title. It suits a jump to a letter.
pub fn Grid.position_of_key(self, key: C.Key) -> Size fails C.Failure {
  ranges = @landmarks.around_key(@catalogs, @sizes, key)
  selection.cut_before_key(@catalogs, ranges, key, 0).sum()
}

// Returns the focused title and its position. It's none only if no title is shown.
pub fn Grid.focus(self) -> Focus? {
  if @size == 0 { return none }
  focused = @focused else panic("a grid that shows titles has a focus")
  Focus { entry: focused.entry, position: focused.cursor.position }
}

// Moves the focus to a position. If there's no title there, it stays, and this returns false.
pub fn Grid.focus_at(edit self, position: Int) -> Bool fails C.Failure {
  claim if fails { identical(self, old self) }

  if not (0 <= position < @size) { return false }
  if edit @focused is some(focused) and focused.cursor.has_merged(position) {
    focused.move_to(position)
    return true
  }

  ahead = if C.is_in_memory { focus_lookahead } else { 0 }
  (start, end) = if @focus() is some(focus) and position < focus.position {
    (max(position - ahead, 0), position + 1)
  } else {
    (position, min(position + 1 + ahead, @size))
  }

  @focused = Bookmark.new(@cursor_at(position, start, end))
  true
}

// Moves the focus to a title. If that isn't shown, it stays, and this returns false.
pub fn Grid.focus_on(edit self, entry: Entry) -> Bool fails C.Failure {
  claim if fails { identical(self, old self) }

  if not @shows(entry) { return false }
  @focused = Bookmark.of(entry, Cursor.new(@sizes, @cut_before(entry)))
  true
}

// Switches one catalog on or off. The focus stays on its title if that's still shown, and otherwise
// goes to the nearest following one, or else to the last.
pub fn Grid.switch(edit self, catalog: Size, is_on: Bool) fails C.Failure {
  require catalog < @catalogs.size

  var switches = copy @switches
  switches[catalog] = is_on
  @set_switches(switches)
}

// Like switch, for all the catalogs at once, so that the focus moves at most once.
//
// Finding the focus's place in a catalog that comes on may read the focused title, even if its own
// catalog is off. If that's gone for good, pass `keeps_focus: false` to start at the first title.
pub fn Grid.set_switches(edit self, take switches: List<Bool>, keeps_focus: Bool = true)
    fails C.Failure {
  require switches.size == @catalogs.size
  claim if fails { identical(self, old self) }
  claim if succeeds and keeps_focus and (old @focused) is some(before) and @shows(before.entry) {
    @focus() is some(after) and after.entry == before.entry
  }

  var sizes = List<Size>()
  for i, titles in @catalogs {
    sizes.push(if switches[i] { titles.title_count() } else { 0 })
  }

  // Only these reads can fail, so they come before any change.
  if keeps_focus and @focused is some(before) {
    if before.after_switch(@catalogs, @bracket, sizes) is some(after) { @focused = after }
  } else {
    @focused = bookmark.nearest(@catalogs, @bracket, Cursor.new(sizes, List.filled(sizes.size, 0)))
  }

  @size = sizes.sum()
  @sizes = sizes
  @switches = switches
}

// Returns the index of the first title whose key is less than the one before it, or none if the
// catalog is sorted. It reads the whole catalog, which is why a grid doesn't check for itself.
pub fn find_unsorted<C: Catalog>(titles: C) -> Size? fails C.Failure {
  claim if succeeds and titles.keys() is some(keys) { (result is none) == order.is_sorted(keys) }

  if titles.title_count() == 0 { return none }
  var previous = titles.key_at(0)
  for index in 1..titles.title_count() {
    invariant if titles.keys() is some(keys) {
      previous == keys[index - 1] and order.is_sorted(keys[..index])
    }

    key = titles.key_at(index)
    if key < previous { return index }
    previous = key
  }

  none
}
