// Pages that keep a film's titles together.

import mergedlists { Entry, Focus, Grid, Titles }
import ./helpers { focus, listed }

// The order is Alien, Brazil, Fargo, Heat, Heat, Heat, Jaws, Kes, Rocky, Up, Up.
fn grid_with_ties() -> Grid<List<Text>> {
  Grid<List<Text>>.new([
    ["Alien", "Heat", "Jaws", "Up"],
    ["Brazil", "Heat", "Rocky", "Up"],
    ["Fargo", "Heat", "Kes"],
  ])
}

test "a film that doesn't fit at a page's end begins the next page" {
  grid = grid_with_ties()
  first = try grid.page(0, 4, keeps_ties_together: true)
  expect listed(grid, first) == "0: Alien0 Brazil1 Fargo2"
  second = try grid.page_after(first, 4, keeps_ties_together: true)
  expect listed(grid, second) == "3: Heat0 Heat1 Heat2 Jaws0"
  third = try grid.page_after(second, 4, keeps_ties_together: true)
  expect listed(grid, third) == "7: Kes2 Rocky1 Up0 Up1"
  expect grid.page_after(third, 4, keeps_ties_together: true) is none
}

test "ties are only kept together if the call asks for it" {
  grid = grid_with_ties()
  expect listed(grid, grid.page(0, 4)) == "0: Alien0 Brazil1 Fargo2 Heat0"
  short = try grid.page(0, 4, keeps_ties_together: true)
  expect listed(grid, grid.page_after(short, 2)) == "3: Heat0 Heat1"
  expect listed(grid, grid.page_before(try grid.page(9, 2), 5))
    == "4: Heat1 Heat2 Jaws0 Kes2 Rocky1"
}

test "a page keeps a film only if all the rest of its titles fit" {
  grid = grid_with_ties()
  expect listed(grid, grid.page(0, 5, keeps_ties_together: true)) == "0: Alien0 Brazil1 Fargo2"
  expect listed(grid, grid.page(0, 6, keeps_ties_together: true))
    == "0: Alien0 Brazil1 Fargo2 Heat0 Heat1 Heat2"

  expect listed(grid, grid.page(6, 4, keeps_ties_together: true)) == "6: Jaws0 Kes2 Rocky1"
}

test "a film that doesn't fit at a page's start ends the page before" {
  grid = grid_with_ties()
  last = try grid.page(9, 2, keeps_ties_together: true)
  expect listed(grid, last) == "9: Up0 Up1"
  third = try grid.page_before(last, 5, keeps_ties_together: true)
  expect listed(grid, third) == "6: Jaws0 Kes2 Rocky1"
  second = try grid.page_before(third, 5, keeps_ties_together: true)
  expect listed(grid, second) == "1: Brazil1 Fargo2 Heat0 Heat1 Heat2"
  first = try grid.page_before(second, 5, keeps_ties_together: true)
  expect listed(grid, first) == "0: Alien0"
  expect grid.page_before(first, 5, keeps_ties_together: true) is none
}

test "a page before one that begins partway through a film still ends there" {
  grid = grid_with_ties()
  page = try grid.page(5, 2)
  expect listed(grid, grid.page_before(page, 3, keeps_ties_together: true))
    == "2: Fargo2 Heat0 Heat1"
}

test "a jump to partway through a film begins there" {
  grid = grid_with_ties()
  expect listed(grid, grid.page(4, 4, keeps_ties_together: true)) == "4: Heat1 Heat2 Jaws0 Kes2"
}

test "only the titles that are shown count as a film's" {
  var grid = grid_with_ties()
  page = try grid.page(0, 4, keeps_ties_together: true)
  grid.switch(0, false)
  expect listed(grid, grid.page_after(page, 3, keeps_ties_together: true)) == "2: Heat1 Heat2 Kes2"
  grid.set_switches([true, false, false])
  expect listed(grid, grid.page(0, 2, keeps_ties_together: true)) == "0: Alien0 Heat0"
}

test "titles that tie in one catalog are one film" {
  grid = Grid<List<Text>>.new([["Alien", "Heat", "Heat", "Up"]])
  page = try grid.page(0, 2, keeps_ties_together: true)
  expect listed(grid, page) == "0: Alien0"
  expect listed(grid, grid.page_after(page, 3, keeps_ties_together: true)) == "1: Heat0 Heat0 Up0"
}

test "a refresh doesn't count a title that was left off as on the screen" {
  var grid = grid_with_ties()
  heat = Entry { catalog: 0, index: 1 }
  expect grid.focus_on(heat)
  screen = try grid.page(0, 4, keeps_ties_together: true)
  expect grid.focus() == Focus { entry: heat, position: 3 }
  expect grid.refresh([(2, ["Babe", "Fargo", "Heat", "Kes"])], screen: screen) == 0
  expect grid.focus() == Focus { entry: heat, position: 4 } and grid.is_out_of_date(screen)
}

test "a refresh follows the first title that a page kept" {
  var grid = grid_with_ties()
  screen = grid.page_before(try grid.page(9, 2), 5, keeps_ties_together: true)
  expect grid.refresh([(2, ["Babe", "Fargo", "Heat", "Kes"])], screen: screen) == 7
}

test "a redraw may leave the focus off the page" {
  var grid = Grid<List<Text>>.new([["Alien", "Heat", "Up"], ["Brazil", "Jaws"]])
  expect grid.focus_at(2)
  screen = grid.page(0, 3, keeps_ties_together: true)
  expect listed(grid, screen) == "0: Alien0 Brazil1 Heat0"
  expect grid.refresh([(1, ["Brazil", "Heat", "Jaws"])], screen: screen) == 0
  expect grid.focus() == focus(0, 1, position: 2)

  page = try grid.page(0, 3, keeps_ties_together: true)
  expect listed(grid, page) == "0: Alien0 Brazil1"
  expect listed(grid, grid.page_after(page, 3, keeps_ties_together: true)) == "2: Heat0 Heat1 Jaws1"
}

test "a redraw may begin partway through a film" {
  var grid = Grid<List<Text>>.new([["Alien", "Up"], ["Brazil", "Heat", "Jaws"]])
  screen = grid.page(2, 2, keeps_ties_together: true)
  expect listed(grid, screen) == "2: Heat1 Jaws1" and grid.focus() == focus(0, 0, position: 0)
  expect grid.refresh([(0, ["Alien", "Heat", "Up"])], screen: screen) == 3

  page = try grid.page(3, 2, keeps_ties_together: true)
  expect listed(grid, page) == "3: Heat1 Jaws1"
  expect listed(grid, grid.page_before(page, 2, keeps_ties_together: true)) == "1: Brazil1 Heat0"
}

test "a film that's longer than the page fills it, so that paging down skips nothing" {
  grid = grid_with_ties()
  first = try grid.page(2, 2, keeps_ties_together: true)
  expect listed(grid, first) == "2: Fargo2"
  second = try grid.page_after(first, 2, keeps_ties_together: true)
  expect listed(grid, second) == "3: Heat0 Heat1"
  expect listed(grid, grid.page_after(second, 2, keeps_ties_together: true)) == "5: Heat2 Jaws0"
  expect listed(grid, grid.page(3, 1, keeps_ties_together: true)) == "3: Heat0"
}

test "so it does when paging up" {
  grid = grid_with_ties()
  page = try grid.page_before(try grid.page(6, 2), 2, keeps_ties_together: true)
  expect listed(grid, page) == "4: Heat1 Heat2"
  expect listed(grid, grid.page_before(page, 2, keeps_ties_together: true)) == "2: Fargo2 Heat0"
}

test "a page of no titles is none, and the largest count goes to the grid's end" {
  grid = grid_with_ties()
  page = try grid.page(3, 1)
  expect grid.page(each(-1, 11), 4, keeps_ties_together: true) is none
  expect grid.page(4, 0, keeps_ties_together: true) is none
  expect grid.page_after(page, 0, keeps_ties_together: true) is none
  expect grid.page_before(page, 0, keeps_ties_together: true) is none
  expect grid.page_before(page, 1 << 56, keeps_ties_together: true)?.entries.size == 3
  expect grid.page(4, 1 << 56, keeps_ties_together: true)?.entries.size == 7
  expect grid.page_after(page, 1 << 56, keeps_ties_together: true)?.entries.size == 7
}

test "packed titles tie, and so do 0.0 and -0.0" {
  packed = Grid.new(grid_with_ties().catalogs.map(titles => Titles.of(titles)))
  expect packed.page(0, 5, keeps_ties_together: true)?.entries.size == 3
  floats = Grid<List<F64>>.new([[-1.0, 0.0], [-0.0, 1.0]])
  expect floats.page(0, 2, keeps_ties_together: true)?.entries.size == 1
}
