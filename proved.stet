// This file is only here for its proofs, and the package's users can't import it.
//
// It has the laws about several calls, in a viewer's words. Generic code is proved for the types
// that it's given, so it also gives a grid each kind of catalog.

import ./mergedlists { Catalog, Entry, Grid, Page, Titles, find_unsorted }
import ./order { are_sorted, are_tied, is_same_title, keys_in, precedes }

// Paging forward from the first page shows each title exactly once, in order.
fn page_down<C: Catalog>(grid: Grid<C>, count: Size, keeps_ties_together: Bool) -> List<Entry>
    fails C.Failure {
  spec applies = grid.is_sound() and count > 0
  claim if succeeds and applies { result == grid.full_merge() }

  var seen = List<Entry>(), next = grid.page(0, count, keeps_ties_together)
  while next is some(page) {
    invariant if applies {
      seen.size <= grid.size
        and seen == grid.full_merge()[..seen.size]
        and grid.is_slice(next, seen.size, grid.end_of(seen.size, count, keeps_ties_together))
    }

    seen.extend(page.entries)
    proof if applies { grid.counts_to_position(seen.size - 1) }
    next = grid.page_after(page, count, keeps_ties_together)
  }

  seen
}

// So does paging backward from the last title.
fn page_up<C: Catalog>(grid: Grid<C>, count: Size, keeps_ties_together: Bool) -> List<Entry>
    fails C.Failure {
  spec applies = grid.is_sound() and count > 0
  claim if succeeds and applies { result == grid.full_merge() }

  var seen = List<Entry>(), next = grid.page(grid.size - 1, 1)
  while next is some(page) {
    spec end = grid.size - seen.size
    spec start = if seen.is_empty() {
      end - 1
    } else {
      grid.start_of(end, count, keeps_ties_together)
    }

    invariant if applies {
      end >= 0 and seen == grid.full_merge()[end..] and grid.is_slice(next, start, end)
    }

    seen = page.entries + seen
    proof if applies { grid.counts_to_position(page.start) }
    next = grid.page_before(page, count, keeps_ties_together)
  }

  seen
}

// Whether a page fits in `count` slots, and none of its films is also among the titles `beyond` its
// edge, unless that one film is in every slot.
spec fn has_whole_films<C: Catalog>(
  grid: Grid<C>,
  page: Page,
  count: Int,
  beyond: [Entry],
) -> Bool {
  page.entries.size <= count and every other in beyond {
    if page.entries.any(entry => are_tied(grid.catalogs, entry, other)) {
      page.entries.size == count
        and page.entries.all(entry => are_tied(grid.catalogs, entry, other))
    }
  }
}

// A jump that keeps ties together hides no other choice of a film beyond the page's end.
fn jump_keeping_ties<C: Catalog>(grid: Grid<C>, start: Int, count: Size) -> Page? fails C.Failure {
  claim if succeeds and grid.is_sound() and result is some(found) {
    has_whole_films(grid, found, count, grid.full_merge()[found.start + found.entries.size..])
  }

  proof if grid.is_sound() { grid.ends_between_films(start, count) }
  grid.page(start, count, keeps_ties_together: true)
}

// Nor does a turn, in the direction that it goes, whatever has been switched since the old page.
fn turn_keeping_ties<C: Catalog>(grid: Grid<C>, page: Page, count: Size, is_forward: Bool) -> Page?
    fails C.Failure {
  spec applies = grid.is_sound() and page.is_from(grid.catalogs)
  claim if succeeds and applies and result is some(found) {
    all = grid.full_merge()
    beyond = if is_forward { all[found.start + found.entries.size..] } else { all[..found.start] }
    has_whole_films(grid, found, count, beyond)
  }

  if is_forward {
    proof if applies {
      grid.ends_between_films(grid.count_through(page.entries[page.entries.size - 1]), count)
    }

    grid.page_after(page, count, keeps_ties_together: true)
  } else {
    proof if applies {
      grid.starts_between_films(grid.count_before(page.entries[0]), count)
    }

    grid.page_before(page, count, keeps_ties_together: true)
  }
}

// Whatever is switched after a page was made, the next page repeats nothing up to its last title,
// and leaves out no shown title on the way to its own last one.
fn switch_and_turn<C: Catalog>(
  edit grid: Grid<C>,
  page: Page,
  take switches: List<Bool>,
  keeps_ties_together: Bool,
) -> Page? fails C.Failure {
  spec applies = (old grid).is_sound() and page.is_from((old grid).catalogs)
  spec last = page.entries[page.entries.size - 1]
  claim if succeeds and applies and result is some(next) {
    every entry in next.entries { precedes(grid.catalogs, last, entry) }
  }

  claim if succeeds and applies {
    every entry in grid.full_merge() {
      if precedes(grid.catalogs, last, entry) {
        result is some(next)
          and (next.entries.has(entry)
            or precedes(grid.catalogs, next.entries[next.entries.size - 1], entry))
      }
    }
  }

  grid.set_switches(switches)
  next = grid.page_after(page, page.entries.size, keeps_ties_together)
  proof if applies {
    grid.is_fully_merged()

    // The old page's last title is still one of the catalogs', even if it's hidden now.
    grid.places_title_of(page, page.entries.size - 1)
    grid.counts_split_it(last)
  }

  next
}

// The focus never jumps over a shown title, and only goes back if no title follows.
fn switch_with_focus<C: Catalog>(edit grid: Grid<C>, take switches: List<Bool>) fails C.Failure {
  claim if succeeds
      and (old grid).is_sound()
      and (old grid).focus() is some(before)
      and grid.focus() is some(after) {
    every entry in grid.full_merge() {
      if precedes(grid.catalogs, entry, before.entry) {
        not precedes(grid.catalogs, after.entry, entry)
      } else {
        not precedes(grid.catalogs, after.entry, before.entry)
          and not precedes(grid.catalogs, entry, after.entry)
      }
    }
  }

  spec before = grid
  grid.set_switches(switches)
  proof if before.is_sound() and before.focus() is some(focus) {
    before.is_fully_merged()
    grid.is_fully_merged()
    grid.counts_split_it(focus.entry)
  }
}

// If the focused title is still shown after a refresh, it still has the focus.
fn refresh_with_focus<C: Catalog>(
  edit grid: Grid<C>,
  take replaced: List<(Size, C)>,
  take added: List<(C, Bool)>,
) fails C.Failure {
  spec before = old grid
  claim if succeeds
      and before.is_sound()
      and are_sorted(grid.catalogs)
      and before.last_focused() is some(title) {
    every entry in grid.full_merge() {
      if is_same_title(grid.catalogs, entry, keys_in(before.catalogs, title.catalog), title) {
        grid.focus()?.entry == entry
      }
    }
  }

  _ = grid.refresh(replaced, added)
  proof if before.is_sound()
      and are_sorted(grid.catalogs)
      and before.last_focused() is some(title)
      and grid.focus() is some(focus) {
    grid.same_title_is_nearest(keys_in(before.catalogs, title.catalog), title, focus.position)
  }
}

// Whatever is refreshed and switched, a new grid gives the same page and the same position.
fn is_like_new<C: Catalog + Copy>(
  edit grid: Grid<C>,
  take replaced: List<(Size, C)>,
  take added: List<(C, Bool)>,
  take switches: List<Bool>,
  start: Size,
  count: Size,
  entry: Entry,
) -> Bool fails C.Failure {
  claim if succeeds and (old grid).is_sound() and are_sorted(grid.catalogs) { result }

  _ = grid.refresh(replaced, added)
  grid.set_switches(switches)
  fresh = Grid.new(copy grid.catalogs, copy grid.switches)
  spec applies = (old grid).is_sound() and are_sorted(grid.catalogs)
  prove if applies { grid.full_merge() == fresh.full_merge() }

  (page, new_page) = (grid.page(start, count), fresh.page(start, count))
  prove if applies { page?.entries == new_page?.entries }

  (position, new_position) = (grid.position_of(entry), fresh.position_of(entry))
  prove if applies { position == new_position } by {
    if position is some(at) { grid.counts_to_position(at) }
    if new_position is some(at) { grid.counts_to_position(at) }
  }

  page?.entries == new_page?.entries and position == new_position
}

// A page from before a refresh never leads to another page, whatever is switched or refreshed next.
fn refresh_and_turn<C: Catalog>(
  edit grid: Grid<C>,
  page: Page,
  take replaced: List<(Size, C)>,
  take switches: List<Bool>,
  refreshes: Size,
  is_forward: Bool,
  keeps_ties_together: Bool,
) -> Page? fails C.Failure {
  claim if (old grid).has_made(page) { fails }

  _ = grid.refresh(replaced)
  grid.set_switches(switches)
  for _ in 0..refreshes {
    invariant if (old grid).has_made(page) { grid.is_newer_than(page) }

    _ = grid.refresh([])
  }

  if is_forward {
    grid.page_after(page, 1, keeps_ties_together)
  } else {
    grid.page_before(page, 1, keeps_ties_together)
  }
}

// It may refuse any read, at any time.
pub port Storage {
  can_read(index: Size) -> Bool
  any_number() -> Size
}

pub data Unreadable {}

// A catalog that isn't in memory, and whose reads can fail.
pub data Stored { titles: List<Int> }

pub Stored is Catalog {
  spec fn keys(self) -> [Int]? { @titles }
  fn title_count(self) -> Size { @titles.size }

  fn key_at(self, index: Size) -> Int fails Unreadable {
    if not Storage.can_read(index) { fail Unreadable {} }
    @titles[index]
  }
}

// A catalog that may give another size or key each time that it's asked.
pub data Damaged {}

pub Damaged is Catalog {
  fn title_count(self) -> Size { Storage.any_number() }

  fn key_at(self, index: Size) -> Int fails Unreadable {
    if not Storage.can_read(index) { fail Unreadable {} }
    Storage.any_number()
  }
}

pub data Film { name: Text, year: Int }

fn Film.key(self) -> (Str, Int) { (@name, @year) }

// A catalog whose keys have several parts.
pub data Shelf { films: List<Film> }

pub Shelf is Catalog {
  spec fn keys(self) -> [(Str, Int)]? { @films.map(film => film.key()) }
  fn title_count(self) -> Size { @films.size }
  fn key_at(self, index: Size) -> (Str, Int) { @films[index].key() }
}

// The claims about a grid ask that it `is_sound`. For Lists, it's enough that they're sorted.
pub fn grid_of_lists(take catalogs: List<List<Text>>) -> Grid<List<Text>> {
  claim if every titles in catalogs { titles.is_sorted() } { result.is_sound() }

  Grid.new(catalogs)
}

// Floats are the only keys that can have no order, as a NaN doesn't. find_unsorted passes just the
// lists that std calls sorted, and that have none.
pub fn can_browse_floats(ratings: List<F64>) -> Bool {
  claim result == (ratings.is_sorted() and not ratings.any(rating => rating.is_nan()))

  find_unsorted(ratings) is none
}

// Makes every call at least once.
fn browse<C: Catalog + Copy>(take catalogs: List<C>, position: Size, entry: Entry, key: C.Key)
    fails C.Failure {
  _ = find_unsorted(catalogs[0])
  var grid = Grid.new(catalogs)
  _ = (page_down(grid, position, true), page_up(grid, position, true))
  _ = (grid.counts_before(position), grid.position_of(entry), grid.position_of_key(key))
  _ = grid.focus_at(position)
  _ = grid.focus_on(entry)
  grid.switch(entry.catalog, false)
  page = grid.page(position, position) else return
  _ = switch_and_turn(edit grid, page, copy grid.switches, true)
  _ = (jump_keeping_ties(grid, position, position), turn_keeping_ties(grid, page, position, true))
  switch_with_focus(edit grid, copy grid.switches)
  _ = grid.refresh([], [], page)
  refresh_with_focus(edit grid, [], [])
  _ = is_like_new(edit grid, [], [], copy grid.switches, position, position, entry)
  _ = refresh_and_turn(edit grid, page, [], copy grid.switches, position, true, true)
}

pub fn browse_stored(take catalogs: List<Stored>, position: Size, entry: Entry, key: Int) {
  browse(catalogs, position, entry, key)
}

pub fn browse_damaged(take catalogs: List<Damaged>, position: Size, entry: Entry, key: Int) {
  browse(catalogs, position, entry, key)
}

pub fn browse_shelves(take catalogs: List<Shelf>, position: Size, entry: Entry, key: (Str, Int)) {
  browse(catalogs, position, entry, key)
}

pub fn browse_lists(take catalogs: List<List<Text>>, position: Size, entry: Entry, key: Text) {
  browse(catalogs, position, entry, key)
}

pub fn browse_floats(take catalogs: List<List<F64>>, position: Size, entry: Entry, key: F64) {
  browse(catalogs, position, entry, key)
}

pub fn browse_slices(numbers: [Int], position: Size, entry: Entry, key: Int) {
  browse<[Int]>([numbers[..position], numbers[position..]], position, entry, key)
}

pub fn browse_packed(take catalogs: List<Titles>, position: Size, entry: Entry, key: Str) {
  browse(catalogs, position, entry, key.bytes)
}
