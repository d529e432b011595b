// How often catalogs are read, in memory or not, and what happens when a read fails.

import mergedlists { Catalog, Entry, Focus, Grid, Page }
import ./storage {
  FakeStorage, Series, Storage, Stored, Unreadable, fail_each_read, resident, stored,
}

with Storage = FakeStorage {}

type Layout = interleaved | all_tied | one_after_another | last_catalog_first

fn catalogs_of(layout: Layout, count: Size, size: Size) -> List<Series> {
  List.filled_by(count, number => match layout {
    :interleaved => Series { size, first: number, gap: count }
    :all_tied => Series { size, gap: 0 }
    :one_after_another => Series { size, first: number * size }
    :last_catalog_first => Series { size, first: -number * size }
  })
}

fn grid_of(layout: Layout, count: Size, size: Size) -> Grid<Stored<Series>> {
  Grid.new(stored(catalogs_of(layout, count, size)))
}

// What a full merge of such a grid has at a position.
fn entry_at(layout: Layout, count: Size, size: Size, position: Size) -> Entry {
  match layout {
    :interleaved => Entry { catalog: position % count, index: position / count }
    :all_tied | :one_after_another => Entry { catalog: position / size, index: position % size }
    :last_catalog_first => Entry { catalog: count - 1 - position / size, index: position % size }
  }
}

test "a jump reads a few titles of each catalog per halving, up to the largest grid" {
  layout = each(Layout.all)
  levels = each(10, 20, 51)
  size = 1 << levels
  grid = grid_of(layout, 32, size)
  for start in [0, 1, size, grid.size / 3, grid.size / 2, grid.size - 41, grid.size - 40] {
    before = Storage.reads
    page = try grid.page(start, 40)
    expect Storage.reads - before <= 3 * 32 * levels
    expect page.entries == List.filled_by(40, i => entry_at(layout, 32, size, start + i))
    expect grid.position_of(page.entries[0]) == start
  }
}

// Makes each kind of jump to places all over a grid of 8 catalogs, with 2^levels titles in each.
fn expect_short_jumps<C: Catalog>(edit grid: Grid<C>, layout: Layout, levels: Int) fails C.Failure {
  // In memory, a search may first make three guesses, each with one read per halving.
  reads_per_halving = if C.is_in_memory { 6 } else { 3 }
  size = 1 << levels
  for start in [700, size, grid.size - 40, grid.size / 3, 0, grid.size / 2, size / 2] {
    entry = entry_at(layout, 8, size, start)
    for call in 0..5 {
      before = Storage.reads
      match call {
        0 => {
          expected = List.filled_by(40, i => entry_at(layout, 8, size, start + i))
          expect grid.page(start, 40)?.entries == expected
        }
        1 => expect grid.counts_before(start).map(counts => counts.sum()) == start
        2 => expect grid.position_of(entry) == start
        3 => expect grid.focus_at(start) and grid.focus()?.entry == entry
        else => expect grid.focus_on(entry) and grid.focus()?.position == start
      }

      // That allows for the page, and a few dozen titles beside it.
      expect Storage.reads - before <= reads_per_halving * 8 * levels + 100
    }
  }
}

test "every kind of jump reads a few titles of each catalog per halving" {
  layout = each(Layout.all)
  levels = each(12, 20)
  var grid = grid_of(layout, 8, 1 << levels)
  expect_short_jumps(edit grid, layout, levels)
}

// From 2^32 titles on, a catalog is too long for a landmark to count.
test "so it does in memory, with landmarks or without, up to the largest grid" {
  layout = each(Layout.all)
  levels = each(12, 31, 32, 53)
  var grid = Grid.new(resident(catalogs_of(layout, 8, 1 << levels)))
  expect_short_jumps(edit grid, layout, levels)
}

test "a catalog in memory can have about 2^32 titles, beside a short one" {
  size = (1 << 32) + each(-1, 0, 1, 1 << 32)
  long = Series { size }
  short = Series { size: 2, first: size - 1 }
  var grid = Grid.new(resident([long, short]))
  last = Entry { catalog: 0, index: size - 1 }
  expect grid.page(size - 1, 2)?.entries == [last, Entry { catalog: 1, index: 0 }]
  expect grid.position_of_key(size) == size + 1 and grid.focus_on(last)

  grid.switch(0, false)
  expect grid.focus() == Focus { entry: Entry { catalog: 1, index: 0 }, position: 0 }
}

test "finding the landmarks takes a short search for each, however long the catalogs are" {
  grid = Grid.new(resident(catalogs_of(each(Layout.all), 8, 1 << 31)))
  expect grid.size == 8 << 31 and Storage.reads <= 1023 * 6 * 8 * 31
}

test "a neighboring page reads only its own titles, and one more of each other catalog" {
  grid = grid_of(:interleaved, 32, 1_000_000)
  page = try grid.page(20_000_000, 40)
  before = Storage.reads
  _ = if each(true, false) { grid.page_after(page, 40) } else { grid.page_before(page, 40) }
  expect Storage.reads - before == 40 + 31
}

test "keeping ties together takes no extra search, among 48 catalogs that have the same keys" {
  grid = Grid.new(stored(List.filled(48, Series { size: 1 << 40 })))
  middle = 48 << 39
  (page, extra) =
    with_extra_reads(keeps_ties_together => grid.page(middle, 100, keeps_ties_together))
  expect page.start == middle and page.entries.size == 96 and extra <= 200

  (previous, extra_before) =
    with_extra_reads(keeps_ties_together => grid.page_before(page, 100, keeps_ties_together))
  expect previous.start == middle - 96 and previous.entries.size == 96 and extra_before <= 200

  (next, extra_after) =
    with_extra_reads(keeps_ties_together => grid.page_after(page, 100, keeps_ties_together))
  expect next.start == middle + 96 and next.entries.size == 96 and extra_after <= 200
}

// Returns a page that keeps ties together, and how many more keys that read than one that doesn't.
fn with_extra_reads(get: fn(Bool) -> Page? fails Unreadable) -> (Page, Int) {
  before = Storage.reads
  _ = get(false)
  between = Storage.reads
  page = get(true) else panic("there's such a page")
  (page, (Storage.reads - between) - (between - before))
}

type Way = at_position | after | before

fn page_beside(
  grid: Grid<Stored<Series>>,
  page: Page,
  way: Way,
  count: Size,
  keeps_ties_together: Bool,
) -> Page? {
  match way {
    :at_position => grid.page(page.start + 1, count, keeps_ties_together)
    :after => grid.page_after(page, count, keeps_ties_together)
    :before => grid.page_before(page, count, keeps_ties_together)
  }
}

test "keeping ties together reads no further than the next title, however long a film is" {
  (layout, way) = (each(Layout.all), each(Way.all))
  grid = grid_of(layout, 32, 1 << 51)
  start = try grid.page(grid.size / 3, 1)
  (page, extra) =
    with_extra_reads(keeps_ties_together => page_beside(grid, start, way, 40, keeps_ties_together))

  // It merges one more title, and compares that with the page's until one doesn't tie.
  expect page.entries.size == 40 and extra <= if layout is :all_tied { 2 + 40 } else { 2 + 1 }
}

test "moving the focus to a nearby title needs no search" {
  var grid = grid_of(:interleaved, 32, 1_000_000)
  expect grid.focus_at(20_000_000)
  before = Storage.reads
  position = 20_000_000 + each(-8, -1, 1, 8)
  expect grid.focus_at(position)
  expect Storage.reads - before <= 2 * 32 + 8
  expect grid.focus()?.entry == entry_at(:interleaved, 32, 1_000_000, position)
}

test "going back over the same titles reads nothing" {
  var grid = grid_of(:interleaved, 32, 1_000_000)
  expect grid.focus_at(20_000_000) and grid.focus_at(20_000_008)
  page = try grid.page(10_000_000, 40)
  next = try grid.page_after(page, 40)
  before = Storage.reads
  expect grid.focus_at(20_000_003) and grid.page_before(next, 40)?.entries == page.entries
  expect Storage.reads == before
}

test "switching a catalog on searches only that one, and switching it off reads nothing" {
  var grid = grid_of(:interleaved, 32, 1_000_000)
  expect grid.focus_at(20_000_000)
  before = Storage.reads
  grid.switch(5, false)
  expect Storage.reads == before
  grid.switch(5, true)
  expect Storage.reads - before <= 21
}

test "a catalog that can't be read any more can be switched off, even with the focus in it" {
  var grid = grid_of(:interleaved, 3, 100)
  expect grid.focus_at(31)
  page = try grid.page(31, 4)
  Storage.unreadable = ["1"]
  expect grid.page(200, 4) fails Unreadable {}

  grid.switch(1, false)
  expect grid.focus() == Focus { entry: Entry { catalog: 2, index: 10 }, position: 21 }
  expect grid.page_after(page, 4)?.start == 23 and grid.page_before(page, 4)?.start == 17
  expect grid.page(150, 4)?.entries.size == 4
}

test "a grid can start with a catalog that can't be read, if that's off" {
  catalogs = copy grid_of(:interleaved, 3, 100).catalogs
  Storage.unreadable = ["0"]
  expect Grid.new(catalogs) fails Unreadable {}
  grid = Grid.new(catalogs, switches: [false, true, true])
  expect grid.focus() == Focus { entry: Entry { catalog: 1, index: 0 }, position: 0 }
}

test "when the only catalog that was on is unplugged, another can come on from its top" {
  var grid = grid_of(:interleaved, 2, 100)
  grid.switch(1, false)
  expect grid.focus_at(50)
  Storage.unreadable = ["0"]
  grid.switch(0, false)
  expect grid.switch(1, true) fails Unreadable {}

  grid.set_switches([false, true], keeps_focus: false)
  expect grid.focus() == Focus { entry: Entry { catalog: 1, index: 0 }, position: 0 }
}

type Change = focus_at | focus_on | set_switches

test "whichever read fails, the call fails and the grid is as it was" {
  change = each(Change.all)
  var grid = grid_of(:interleaved, 3, 100)
  grid.switch(2, false)
  before = copy grid

  fail_each_read(() => {
    match change {
      :focus_at => _ = grid.focus_at(150)
      :focus_on => _ = grid.focus_on(Entry { catalog: 1, index: 70 })
      :set_switches => grid.set_switches([false, true, true])
    } catch _ {
      expect grid.focus() == before.focus()
      expect grid.switches == before.switches and grid.size == before.size
      expect grid.page(0, 300)?.entries == before.page(0, 300)?.entries
      return false
    }

    true
  })

  expect grid.focus() != before.focus()
}

// Each film is in all three catalogs.
fn tied_grid() -> Grid<Stored<Series>> { Grid.new(stored(List.filled(3, Series { size: 100 }))) }

test "whichever read fails, a page that keeps ties together fails" {
  way = each(Way.all)
  grid = tied_grid()
  start = try grid.page(149, 1)
  fail_each_read(() => {
    page = page_beside(grid, start, way, 7, true) catch _ { return false }
    expect page?.entries.size == if way is :before { 5 } else { 6 }
    true
  })
}

test "keeping ties together doesn't read a catalog that has been switched off" {
  way = each(Way.all)
  var grid = tied_grid()
  page = try grid.page(147, 3)
  catalog = each(0, 2)
  Storage.unreadable = ["{catalog}"]
  grid.switch(catalog, false)
  expect page_beside(grid, page, way, 5, true)?.entries.size == 4
}
