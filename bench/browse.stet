// Times a viewer who browses 48 catalogs with a million titles in all.
//
// Usage: browse [ROUNDS [CATALOGS [TITLES [lists | packed]]]]
// It prints a checksum of every answer, so that two builds can be compared, and logs the times.

import mergedlists { Catalog, Entry, Grid, Page }
import random { Rng }
import ./library

const page_size = 40
const row_size = 8
const moves = [-row_size, -1, 1, row_size]
const letters: List<Text> = List.filled_by(26, i => "{Char(u8(65 + i))}")
const max_switched_off = 4

type Viewer { rng: Rng, switched_off: List<Size> = [], checksum: u64 = 0 }

fn Viewer.see(edit self, number: Int) { @checksum = @checksum *% 31 +% u64.wrap(number) }

fn Viewer.see_page(edit self, page: Page) {
  @see(page.start)
  for entry in page.entries { @see(entry.index * 64 + entry.catalog) }
}

fn Viewer.browse<C: Catalog>(edit self, edit grid: Grid<C>, find: fn(Grid<C>, Text) -> Size)
    fails C.Failure {
  start = if @rng.chance(0.5) {
    @rng.below(max(grid.size, 1))
  } else {
    find(grid, letters[@rng.below(letters.size)])
  }

  if grid.page(start, page_size) is some(page) {
    @see_page(page)
    _ = grid.focus_at(page.start + @rng.below(page.entries.size))
    @move_focus(edit grid)
    @turn_pages(grid, page)
  }

  @ask_position(grid)
  @switch(edit grid)
}

fn Viewer.move_focus<C: Catalog>(edit self, edit grid: Grid<C>) fails C.Failure {
  for _ in 0..20 {
    focus = grid.focus() else return
    @see(focus.entry.index)
    _ = grid.focus_at(focus.position + moves[@rng.below(moves.size)])
  }
}

// All five go the same way, so that no page is seen twice.
fn Viewer.turn_pages<C: Catalog>(edit self, grid: Grid<C>, take first: Page) fails C.Failure {
  is_forward = @rng.chance(0.5)
  var page = first
  for _ in 0..5 {
    next = if is_forward {
      grid.page_after(page, page_size)
    } else {
      grid.page_before(page, page_size)
    }

    page = next else return
    @see_page(page)
  }
}

// The title may be anywhere.
fn Viewer.ask_position<C: Catalog>(edit self, grid: Grid<C>) fails C.Failure {
  catalog = @rng.below(grid.catalogs.size)
  index = @rng.below(max(grid.catalogs[catalog].title_count(), 1))
  @see(grid.position_of(Entry { catalog, index }) else -1)
}

// Only a few catalogs are off at a time, so the grid stays large.
fn Viewer.switch<C: Catalog>(edit self, edit grid: Grid<C>) fails C.Failure {
  if @rng.below(max_switched_off) < @switched_off.size {
    grid.switch(@switched_off.swap_remove(@rng.below(@switched_off.size)), true)
  } else {
    catalog = @rng.below(grid.catalogs.size)
    @switched_off.push_unique(catalog)
    grid.switch(catalog, false)
  }

  focus = grid.focus() else return
  @see(focus.position)
  start = focus.position - focus.position % page_size
  @see_page(grid.page(start, page_size) else panic("the focus is on a page"))
}

fn argument(index: Size, default: Size) -> Size {
  args = Env.args()
  arg = args.get(index) else return default
  Size.of(arg.to_int() else -1) else panic("an argument has to be a count")
}

fn Viewer.time<C: Catalog>(edit self, take catalogs: List<C>, find: fn(Grid<C>, Text) -> Size)
    fails C.Failure {
  rounds = argument(0, 100_000)
  began = Clock.monotonic()
  var grid = Grid.new(catalogs)
  made = Clock.monotonic()
  for _ in 0..rounds { @browse(edit grid, find) }
  elapsed = Clock.monotonic() - made

  Console.print("{@checksum}")
  each_round = F64(elapsed.micros()) / F64(rounds)
  Log.line("{(made - began).micros()} us to make the grid, {each_round.to_fixed(2)} us a round")
}

fn main() {
  (catalog_count, title_count) = (argument(1, 48), argument(2, 1_000_000))
  var viewer = Viewer { rng: random.new(1) }
  if Env.args() is [_, _, _, "packed"] {
    catalogs = library.random_packed(edit viewer.rng, catalog_count, title_count)
    viewer.time(catalogs, (grid, letter) => grid.position_of_key(letter))
  } else {
    catalogs = library.random_lists(edit viewer.rng, catalog_count, title_count)
    viewer.time(catalogs, (grid, letter) => grid.position_of_key(letter))
  }
}
