// What a refresh reads, and what happens when a read fails.

import mergedlists { Catalog, Entry, Grid }
import ./helpers { films, focus }
import ./storage {
  FakeStorage, Resident, Series, Storage, Stored, Unreadable, fail_each_read, stored,
}

with Storage = FakeStorage {}

fn file(name: Str, take titles: List<Text>) -> Stored<List<Text>> {
  Stored { name, contents: titles }
}

// The focus is on Jaws, at position 4.
fn stored_films() -> Grid<Stored<List<Text>>> {
  var grid = Grid.new(stored(films()))
  _ = grid.focus_at(4)
  grid
}

test "a failed refresh changes nothing, and unreadable contents can still be replaced" {
  var grid = stored_films()
  page = try grid.page(0, 2)
  Storage.unreadable = ["new 1"]
  expect grid.refresh([(1, file("new 1", ["Babe", "Jaws", "Kes"]))]) fails Unreadable {}
  expect grid.focus() == focus(1, 2, position: 4)
  expect (try grid.page_after(page, 2)).entries[0] == Entry { catalog: 0, index: 1 }

  Storage.unreadable = ["1"]
  Storage.touched = Set()
  expect grid.refresh([(1, file("new 1", ["Heat", "Jaws"]))], [], page, keeps_place: false) == 0
  expect grid.size == 5 and grid.focus() == focus(0, 0, position: 0)
  expect not Storage.touched.has("1")
}

test "a catalog that's off is only touched if it holds a title that's being followed" {
  var grid = stored_films()
  screen = try grid.page(each(0, 1), each(2, 5))
  grid.switch(0, false)
  Storage.touched = Set()
  var replaced: List<(Size, Stored<List<Text>>)> = [(1, file("new 1", ["Babe", "Jaws"]))]
  if each(true, false) { replaced.push((0, file("new 0", ["Fargo"]))) }
  _ = grid.refresh(replaced, [(file("2", ["Kes"]), false)], screen)

  // Alien is only followed if it's first on a screen that doesn't have the focus.
  follows_alien = screen.start == 0 and screen.entries.size == 2
  expect Storage.touched.has("0") == follows_alien
    and not Storage.touched.has_any(Set.of(["new 0", "2"]))
}

test "a remembered title isn't read while its catalog is unchanged and nothing is shown" {
  var grid = stored_films()
  grid.set_switches([false, false])
  before = Storage.reads
  _ = grid.refresh([(0, file("new 0", ["Kes"]))])
  expect Storage.reads == before
  grid.set_switches([true, true])
  expect grid.focus() == focus(1, 2, position: 2)
}

fn series(size: Size, run: Int) -> Stored<Series> {
  Stored { name: "series", contents: Series { size, run } }
}

fn expect_all_or_nothing<C: Catalog + Owned + Copy + Equal>(catalog_of: fn(Stored<Series>) -> C)
    fails C.Failure {
  var grid = Grid.new([40, 50, 60].map(size => catalog_of(series(size, run: 3))))
  expect grid.focus_at(70)
  screen = grid.page(100, 5) else panic("the grid has titles there")
  before = copy grid
  replaced: List<(Size, C)> = [
    (2, catalog_of(series(70, run: 2))),
    (0, catalog_of(series(9, run: 1))),
  ]
  added = [(catalog_of(series(30, run: 1)), true)].list()

  fail_each_read(() => {
    _ = grid.refresh(replaced, added, screen) catch _ {
      expect grid.catalogs == before.catalogs and grid.switches == before.switches
      expect grid.focus() == before.focus() and not grid.is_out_of_date(screen)
      expect grid.page(0, 300)?.entries == before.page(0, 300)?.entries
      return false
    }

    true
  })

  expect grid.size == 159
}

test "whichever read fails, the refresh fails and the grid is as it was" {
  expect_all_or_nothing(titles => titles)
}

test "so it is if the read is for a landmark" {
  expect_all_or_nothing(titles => Resident { file: titles })
}

test "the focus is found among 2^40 ties in a few reads" {
  tied = series(1 << 40, run: 1 << 40)
  var grid = Grid.new(List.filled(48, tied))
  expect grid.focus_on(Entry { catalog: 20, index: 1 << 39 })
  screen = if each(true, false) { grid.page(30 << 40, 40) } else { none }
  before = Storage.reads
  shorter = series((1 << 39) + 1, run: 1 << 40)
  start = grid.refresh([(0, series(0, run: 1 << 40)), (20, shorter)], screen: screen)
  expect Storage.reads - before < 10_000
  expect grid.focus() == focus(20, 1 << 39, position: (19 << 40) + (1 << 39))
  expect start == screen.map(_ => (28 << 40) + (1 << 39) + 1)
}

// Returns how many keys some jumps all over a grid read.
fn reads_of_jumps(grid: Grid<Resident<Series>>) -> Int {
  before = Storage.reads
  for part in 1..20 { _ = grid.page(grid.size / 20 * part, 40) }
  Storage.reads - before
}

test "in memory, a refresh reads about what a new grid does, and so do later jumps" {
  catalogs = List.filled_by(8, i => Resident { file: series(1 << (13 + i), run: 1 + i) })
  fresh = Grid.new(catalogs)
  reads_of_new = Storage.reads

  var grid = Grid.new(List.filled(7, Resident { file: series(100, run: 1) }))
  screen = grid.page(300, 40)
  before = Storage.reads
  _ = grid.refresh(
    List<(Size, Resident<Series>)>.filled_by(7, i => (i, catalogs[i])),
    [(catalogs[7], true)],
    screen,
  )

  // That allows for two searches of each catalog.
  expect Storage.reads - before <= reads_of_new + 2 * (8 + 3) * 21
  expect reads_of_jumps(grid) == reads_of_jumps(fresh)
}
