// Finds any page of the combined order of many sorted lists, without merging the pages before it.
//
// The lists are called catalogs, and their items titles. Titles that tie come in catalog order, and
// positions count from 0.

pub module

part grid/terms, grid/pages, grid/positions, proofs/grid

import ./bookmark { Bookmark }
import ./catalog { has_nan }
import ./cursor { Cursor, are_switched }
import ./follow
import ./landmarks { Landmarks }
import ./merge
import ./order {
  are_sorted, are_tied, has_title, is_below, is_nearest, is_same_or_gone, keys_in, left_off,
  precedes,
}
import ./proofs/cuts { is_between, is_cut, surround_key }
import ./proofs/full_merge {
  count_below, counts_are_of_titles, counts_at, counts_the_earlier, first_ones_count,
  rank_gives_position, ranks_rise, title_at, title_follows_its_cut, title_is_at_its_count,
}
import ./proofs/ranks { lower_ranks_are_below, ranks_agree, ranks_of }
import ./replacement
import ./selection { Ranges }
import ./ties
import ./titles
import ./tournament { Bracket }

pub trait Catalog = catalog.Catalog
pub type Entry = catalog.Entry

// A catalog of text that's packed into one block. It's smaller and faster than a List of Text.
pub type Titles = titles.Titles

// Starting a merge compares a key of each catalog, so the focus merges a few rows ahead of itself.
const focus_lookahead = 16

// The combined order of the catalogs that are switched on, with the focus on one title. A call
// fails only if reading a catalog does, and then it changes nothing.
pub type Grid<C: Catalog> {
  pub readonly catalogs: List<C>,
  pub readonly switches: List<Bool>,
  // How many titles each catalog shows, which is 0 if it's off.
  sizes: List<Size>,
  // How many titles are shown in all.
  pub readonly size: Size,
  bracket: Bracket,
  landmarks: Landmarks,
  // The focused title. While no title is shown, it's the one that had the focus last.
  focused: Bookmark?,
  // How many refreshes there have been.
  edition: Int,
}
  claim @switches.size == @catalogs.size and @sizes.size == @catalogs.size and @size == @sizes.sum()
  claim @size == 0 or (@focused is some(mark) and mark.cursor.sizes == @sizes)
  // The focus is never past the end, whatever the catalogs hold or do.
  claim if @size > 0 and @focused is some(mark) { mark.cursor.position < @size }
  // What it keeps doesn't grow with the number of titles, or with use.
  claim @landmarks.size() <= 1023 * (@catalogs.size + 1)
  claim if @focused is some(mark) { mark.cursor.remembered() <= 177 }
  claim every method except [refresh] {
    identical(@catalogs, old @catalogs) and @edition == old @edition
  }
  claim every method except [refresh] {
    if (old self).is_sound() { @is_sound() }
  }

pub data Focus { entry: Entry, position: Size }

// Starts with the focus on the first title, and every catalog on unless `switches` says otherwise.
// Each catalog has to be sorted, and those that are on can have up to 2^56 titles between them.
// If they're in memory, it also finds some landmarks, by up to about a thousand short searches.
pub fn Grid.new(take catalogs: List<C>, take switches: List<Bool>? = none) -> Grid<C>
    fails C.Failure {
  claim if succeeds { identical(result.catalogs, catalogs) }
  claim if succeeds and are_sorted(catalogs) { result.is_sound() }
  claim if succeeds and switches is some(chosen) { result.switches == chosen }
  claim if succeeds and switches is none { result.switches.all(is_on => is_on) }
  claim if succeeds and result.focus() is some(focus) { focus.position == 0 }

  count = catalogs.size
  bracket = merge.bracket_for(catalogs)
  landmarks = Landmarks.new(catalogs, bracket)
  var grid = Grid {
    catalogs,
    switches: List.filled(count, false),
    sizes: List.filled(count, 0),
    size: 0,
    bracket,
    landmarks,
    focused: none,
    edition: 0,
  }

  grid.set_switches(switches else List.filled(count, true))
  grid
}

// Returns the focused title and its position. It's none only if no title is shown.
pub fn Grid.focus(self) -> Focus? {
  claim never panics
  claim (result is none) == (@size == 0)
  claim if result is some(focus) { focus.position < @size }
  claim if @is_sound() and result is some(focus) {
    @full_merge().get(focus.position) == focus.entry
  }

  if @size == 0 { return none }
  focused = @focused else panic("a grid that shows titles has a focus")
  Focus { entry: focused.entry, position: focused.cursor.position }
}

// Moves the focus to a position. If there's no title there, it stays, and this returns false.
pub fn Grid.focus_at(edit self, position: Int) -> Bool fails C.Failure {
  claim if fails { identical(self, old self) }
  claim if succeeds {
    result == (0 <= position < @size) and @switches == old @switches
  }

  claim if succeeds {
    if result {
      @focus() is some(focus) and focus.position == position
    } else {
      identical(self, old self)
    }
  }

  claim before Cursor.merged(cursor, _, _, _, from, to) {
    from <= position < to <= from + 17 and (old self).is_near(cursor, from, to)
  }

  if not (0 <= position < @size) { return false }
  if edit @focused is some(focused) and focused.cursor.has_merged(position) {
    focused.move_to(position)
    return true
  }

  ahead = if C.is_in_memory { focus_lookahead } else { 0 }
  (start, end) = if @focus() is some(focus) and position < focus.position {
    (max(position - ahead, 0), position + 1)
  } else {
    (position, min(position + 1 + ahead, @size))
  }

  @focused = Bookmark.new(@cursor_at(position, start, end))
  true
}

// Moves the focus to a title. If that isn't shown, it stays, and this returns false.
pub fn Grid.focus_on(edit self, entry: Entry) -> Bool fails C.Failure {
  claim if fails { identical(self, old self) }
  claim if succeeds { result == @shows(entry) and @switches == old @switches }
  claim if succeeds {
    if result {
      @focus() is some(focus) and focus.entry == entry
    } else {
      identical(self, old self)
    }
  }

  if not @shows(entry) { return false }
  proof @is_switched()
  @focused = Bookmark.of(entry, Cursor.new(@sizes, @cut_before_shown(entry)))
  true
}

// Switches one catalog on or off. The focus stays on its title if that's still shown, and otherwise
// goes to the nearest following one, or else to the last.
pub fn Grid.switch(edit self, catalog: Size, is_on: Bool) fails C.Failure {
  require catalog < @catalogs.size
  claim if fails { identical(self, old self) }
  claim if succeeds { @switches == (old @switches).with_item_at(catalog, is_on) }
  claim if succeeds and (old self).is_sound() { @has_focus_from((old self).last_focused()) }
  claim if succeeds and (old self).last_focused() is some(entry) and @shows(entry) {
    @last_focused() == entry
  }

  var switches = copy @switches
  switches[catalog] = is_on
  @set_switches(switches)
}

// Like switch, for all the catalogs at once, so that the focus moves at most once. It can't fail if
// every unreadable catalog goes off, and none comes on.
//
// Finding the focus's place in a catalog that comes on may read the focused title, even if its own
// catalog is off. If that's gone for good, pass `keeps_focus: false` to start at the first title.
pub fn Grid.set_switches(edit self, take switches: List<Bool>, keeps_focus: Bool = true)
    fails C.Failure {
  require switches.size == @catalogs.size
  claim if fails { identical(self, old self) }
  claim if succeeds and keeps_focus and (old @focused) is some(before) and @shows(before.entry) {
    @focus() is some(after) and after.entry == before.entry
  }

  claim if succeeds { @switches == switches }
  claim if succeeds and (old self).is_sound() and keeps_focus {
    @has_focus_from((old self).last_focused())
  }

  claim if succeeds and (not keeps_focus or (old self).last_focused() is none) {
    @has_focus_from(none)
  }

  sizes = shown_sizes(@catalogs, switches, @sizes, are_kept: @switches)
  prove if @is_sound() { are_switched(ranks_of(@catalogs), sizes) }
  proof if @is_sound() and @focused is some(mark) {
    rank_gives_position(ranks_of(@catalogs), mark.cursor.sizes, mark.cursor.position)
    counts_by_rank(@catalogs, sizes, mark.entry)
  }

  // Only these reads can fail, so they come before any change.
  if keeps_focus and @focused is some(before) {
    if before.after_switch(@catalogs, @bracket, sizes) is some(after) { @focused = after }
  } else {
    @focused = bookmark.first(@catalogs, @bracket, sizes)
  }

  @size = sizes.sum()
  @sizes = sizes
  @switches = switches
}

// A catalog that's off isn't asked for its size, since it may be unable to give it. Nor is one that
// stays on with the same contents, as `are_kept` says, since the focus and the pages rely on its
// old size.
fn shown_sizes<C: Catalog>(
  catalogs: [C],
  switches: [Bool],
  old_sizes: [Size],
  are_kept: [Bool],
) -> List<Size> {
  spec are_unchanged = every c, is_kept in are_kept {
    if is_kept { old_sizes.get(c) == keys_in(catalogs, c).size }
  }

  claim result.size == catalogs.size
  claim if are_sorted(catalogs) and switches.size == catalogs.size and are_unchanged {
    are_shown_sizes(catalogs, switches, result)
  }

  var sizes = List<Size>()
  for i, titles in catalogs {
    sizes.push(
      if not switches[i] { 0 } else if are_kept[i] { old_sizes[i] } else { titles.title_count() }
    )
  }

  sizes
}

// Gives new sorted contents to the catalogs that `replaced` names by number, and puts those in
// `added` after the last, each with its switch. It panics if a catalog is named twice, or doesn't
// exist. Every earlier page is then out of date.
//
// The focus stays on its title, or if that's gone goes to the nearest following one, or else to the
// last. Given the page on `screen`, it returns the position to redraw from, unless nothing is
// shown. That keeps the focus in its slot if it was on the page, and otherwise follows the first
// title.
//
// Following a title may read the replaced contents. If they're gone for good, pass
// `keeps_place: false` to start the focus and the screen at the first title.
pub fn Grid.refresh(
  edit self,
  take replaced: List<(Size, C)>,
  take added: List<(C, Bool)> = [],
  screen: Page? = none,
  keeps_place: Bool = true,
) -> Size? fails C.Failure {
  spec before = old self
  claim if fails { identical(self, before) }
  claim if succeeds { @has_contents(before, old replaced, old added) }
  claim if succeeds and before.is_sound() and are_sorted(@catalogs) {
    @is_sound() and if keeps_place { @has_focus_after(before) }
  }

  claim if succeeds and not keeps_place { @has_focus_from(none) and (result else 0) == 0 }
  claim if succeeds { (result is none) == (screen is none or @size == 0) }
  claim if succeeds and before.is_sound() and are_sorted(@catalogs) and keeps_place {
    if screen is some(page) and before.has_made(page) and result is some(start) {
      @redraws(before, page, start)
    }
  }

  claim if screen is some(page) { not before.is_out_of_date(page) }
  claim if succeeds { @edition == before.edition + 1 }

  if screen is some(page) { @check_page(page) }
  had_focus = @focus()?.entry
  var others = replacement.by_number(replaced, @catalogs.size)
  switches = @switches + added.map(((_, is_on)) => is_on)

  // A search needs the catalogs in one list, so they go in first, and come out if a read fails.
  replacement.exchange(edit @catalogs, edit others)
  spec exchanged = @catalogs
  for done, (titles, _) in take added {
    invariant @catalogs.size == exchanged.size + done
    invariant every c in 0..exchanged.size { identical(@catalogs[c], exchanged[c]) }
    invariant every i in 0..done { identical(@catalogs[exchanged.size + i], (old added)[i].0) }

    @catalogs.push(titles)
  }

  are_kept =
    List.filled_by(switches.size, c => c < others.size and @switches[c] and others[c] is none)
  sizes = shown_sizes(@catalogs, switches, @sizes, are_kept)
  spec is_known = before.is_sound() and are_sorted(@catalogs)
  prove if is_known { are_switched(ranks_of(@catalogs), sizes) }
  proof if is_known and @focused is some(last) {
    rank_gives_position(ranks_of(before.catalogs), last.cursor.sizes, last.cursor.position)
    follow.old_title_is_known(before.catalogs, @catalogs, others, last.entry)
  }

  proof if is_known and screen is some(page) and before.has_made(page) {
    before.places_title_of(page, 0)
    follow.old_title_is_known(before.catalogs, @catalogs, others, page.entries[0])
  }

  size = sizes.sum()
  bracket = merge.bracket_for(@catalogs)
  (landmarks, focused, start) = {
    mark = if keeps_place and @focused is some(last) {
      follow.mark(@catalogs, others, bracket, sizes, last.entry)
    } else {
      bookmark.first(@catalogs, bracket, sizes)
    }

    redraw: Size? = if screen is some(page) and size > 0 and mark is some(after) {
      if keeps_place {
        follow.screen(@catalogs, others, sizes, page.entries, had_focus, after.cursor.position)
      } else {
        0
      }
    } else {
      none
    }

    (Landmarks.new(@catalogs, bracket), mark, redraw)
  } catch failure {
    @catalogs.truncate(others.size)
    replacement.exchange(edit @catalogs, edit others)
    fail failure
  }

  @switches = switches
  @sizes = sizes
  @size = size
  @bracket = bracket
  @landmarks = landmarks
  @focused = focused
  @edition += 1
  start
}

// Returns the index of the first title whose key is less than the one before it or has a NaN, or
// none if the catalog is sorted. It reads the whole catalog, which is why a grid doesn't check for
// itself.
pub fn find_unsorted<C: Catalog>(titles: C) -> Size? fails C.Failure {
  claim if succeeds and titles.keys() is some(keys) { (result is none) == order.is_sorted(keys) }
  claim if succeeds and titles.keys() is some(keys) and result is some(index) {
    index < keys.size and order.is_sorted(keys[..index]) and not order.is_sorted(keys[..index + 1])
  }

  if titles.title_count() == 0 { return none }
  var previous = titles.key_at(0)
  if has_nan(previous) { return 0 }
  for index in 1..titles.title_count() {
    invariant if titles.keys() is some(keys) {
      identical(previous, keys[index - 1]) and order.is_sorted(keys[..index])
    }

    key = titles.key_at(index)
    if key < previous or has_nan(key) { return index }
    previous = key
  }

  none
}
