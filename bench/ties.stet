// Pages through a million titles, with each film in one to three of 48 catalogs. It logs the times
// with ties kept together and without, and exits with 1 if keeping them splits or skips a film.

import mergedlists { Entry, Grid }
import random

const catalog_count = 48
const film_count = 500_000

// A film's key is its number.
fn random_grid() -> Grid<List<Int>> {
  var rng = random.new(1), catalogs = List.filled(catalog_count, List<Int>())
  for film in 0..film_count {
    first = rng.below(catalog_count)
    for i in 0..1 + rng.below(3) { catalogs[(first + 7 * i) % catalog_count].push(film) }
  }

  Grid.new(catalogs)
}

fn film_of(grid: Grid<List<Int>>, entry: Entry) -> Int { grid.catalogs[entry.catalog][entry.index] }

// Pages from one end to the other, and returns whether it saw each title, and each film only once.
fn sees_whole_films(
  grid: Grid<List<Int>>,
  count: Size,
  is_forward: Bool,
  keeps_ties_together: Bool,
) -> Bool {
  began = Clock.monotonic()
  start = if is_forward { 0 } else { grid.position_of_key(film_count - 1) }
  var titles = 0, films = 0, next = grid.page(start, count, keeps_ties_together)
  while next is some(page) {
    titles += page.entries.size
    films += film_of(grid, page.entries[page.entries.size - 1]) - film_of(grid, page.entries[0]) + 1
    next = if is_forward {
      grid.page_after(page, count, keeps_ties_together)
    } else {
      grid.page_before(page, count, keeps_ties_together)
    }
  }

  Log.line("{Clock.monotonic() - began} for pages of {count}, and {films - film_count} were split")
  titles == grid.size and films == film_count
}

fn main() -> u8 {
  grid = random_grid()
  for count in [3, 40, grid.size - 4] {
    for is_forward in [true, false] {
      _ = sees_whole_films(grid, count, is_forward, false)
      if not sees_whole_films(grid, count, is_forward, true) { return 1 }
    }
  }

  0
}
