// Refreshes 48 catalogs with a million titles in all, and compares that with making a new grid.
// It logs the times, and exits with 1 if the two grids differ or the viewer's place is lost.

import mergedlists { Grid, Titles }
import random
import ./library

const catalog_count = 48
const title_count = 1_000_000
const page_size = 40

// Returns each catalog with about one title in a hundred left out, but not any copy of `kept`.
fn thinned(edit rng: random.Rng, catalogs: [Titles], kept: Str) -> List<Titles> {
  catalogs.map(titles => {
    var fewer = Titles.new()
    for index in 0..titles.size() {
      if titles.at(index) == kept or rng.chance(0.99) { fewer.push(titles.at(index)) }
    }

    fewer
  })
}

fn focused_title(grid: Grid<Titles>) -> Text {
  entry = grid.focus()?.entry else panic("the grid has titles")
  grid.catalogs[entry.catalog].at(entry.index)
}

fn main() -> u8 {
  var rng = random.new(1)
  var grid = Grid.new(library.random_packed(edit rng, catalog_count, title_count))
  for _ in 0..5 {
    top = rng.below(grid.size - page_size)
    _ = grid.focus_at(top + 7)
    screen = grid.page(top, page_size)
    title = focused_title(grid)
    catalogs = thinned(edit rng, grid.catalogs, title)
    replaced = List<(Size, Titles)>.filled_by(catalog_count, i => (i, catalogs[i]))

    began = Clock.monotonic()
    fresh = Grid.new(catalogs)
    made = Clock.monotonic()
    start = grid.refresh(replaced, screen: screen) else return 1
    Log.line("{made - began} to make a grid, {Clock.monotonic() - made} to refresh one")

    if focused_title(grid) != title or grid.focus()?.position != start + 7 { return 1 }
    for from in 0..=fresh.size by 997 {
      if grid.page(from, page_size)?.entries != fresh.page(from, page_size)?.entries { return 1 }
    }
  }

  0
}
