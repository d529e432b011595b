// Finding unsorted catalogs, browsing them and mending them. unsorted_off.tests has the tests that
// one that's off doesn't spoil the others.

import mergedlists { Entry, Grid, Page, find_unsorted }
import random
import ./helpers { nan }

test "find_unsorted points to the first title that's out of order" (titles: List<u8>) {
  if find_unsorted(titles) is some(index) {
    expect titles[..index].is_sorted() and titles[index] < titles[index - 1]
  } else {
    expect titles.is_sorted()
  }
}

test "a NaN has no place in the order, so find_unsorted points to it" {
  expect find_unsorted<List<F64>>([3.0, nan, 1.0]) == 1
  expect find_unsorted<List<F64>>([1.0, 4.0, nan]) == 2
  expect find_unsorted<List<F64>>([nan]) == 0
  expect find_unsorted<List<(Int, F64)>>([(1, 0.5), (2, nan), (3, 0.5)]) == 1
  expect find_unsorted<List<F64>>([-F64.infinity(), 0.0, -0.0, F64.infinity()]) is none
}

type Step = jump(u8) | next | previous | focus_at(u8) | switch(u8, Bool) | refresh(u8, List<u8>)

test "with unsorted catalogs, pages and the focus still name titles that are shown" (
  titles: List<List<u8>>,
  steps: List<Step>,
) {
  expect_shown_titles(titles, steps)
}

test "so they do with unsorted catalogs that are long enough to have landmarks" (
  seed: u32,
  steps: List<Step>,
) {
  var rng = random.new(seed)
  expect_shown_titles(List.filled_by(4, _ => rng.bytes(rng.below(400))), steps)
}

fn expect_shown_titles(titles: [List<u8>], steps: [Step]) {
  keeps_ties_together = each(false, true)
  var grid = Grid.new(titles.list() + [[2, 1]])
  var page = grid.page(0, 3) else panic("the grid has titles")
  for step in steps {
    match step {
      :jump(place) => page = checked(grid, grid.page(place, 3, keeps_ties_together)) else page
      :next => page = checked(grid, grid.page_after(page, 3, keeps_ties_together)) else page
      :previous => page = checked(grid, grid.page_before(page, 3, keeps_ties_together)) else page
      :focus_at(place) => _ = grid.focus_at(place)
      :switch(pick, is_on) => grid.switch(Int(pick) % grid.catalogs.size, is_on)
      :refresh(pick, contents) => {
        // The added catalog makes sure that there's a page to go on with.
        start = grid.refresh([(Int(pick) % grid.catalogs.size, contents)], [([2, 1], true)], page)
        page = checked(grid, grid.page(start else -1, 3)) else panic("a redraw has a title")
      }
    }

    if grid.focus() is some(focus) {
      expect grid.shows(focus.entry) and focus.position < grid.size
    }
  }
}

fn checked(grid: Grid<List<u8>>, take page: Page?) -> Page? {
  if page is some(found) { expect found.entries.all(entry => grid.shows(entry)) }
  page
}

test "a refresh that mends an unsorted catalog gives a new grid's pages, wherever the focus was" {
  unsorted: List<F64> = each([2.0, nan, 4.0], [nan, nan, 0.0], [4.0, 2.0, 0.0])
  var grid = Grid<List<F64>>.new([[1.0, 5.0], unsorted, [0.0, 3.0]])
  expect grid.focus_on(Entry { catalog: 1, index: each(0..3) })
  _ = grid.refresh([(1, [2.0, 4.0])])

  fresh = Grid.new(copy grid.catalogs)
  expect grid.page(0, 6)?.entries == fresh.page(0, 6)?.entries
  focus = try grid.focus()
  expect fresh.position_of(focus.entry) == focus.position
}

test "a remembered title with a NaN is forgotten when a refresh mends its catalog" {
  (index, position) = each((2, 0), (1, 1))
  var grid = Grid<List<F64>>.new([[1.0, 2.0, nan]])
  expect grid.focus_on(Entry { catalog: 0, index })
  grid.switch(0, false)
  _ = grid.refresh([(0, [1.0, 2.0, 3.0, 4.0])])
  grid.switch(0, true)
  expect grid.focus()?.position == position
}

type Pair = (Int, F64)

fn pairs(numbers: [u8]) -> List<Pair> { numbers.map(n => (Int(n % 3), F64(n % 4))).sorted() }

test "a refresh never follows a key with a NaN, whether or not anything is shown" (
  before: List<u8>,
  after: List<u8>,
  other: List<u8>,
  place: u8,
) {
  var unsorted = pairs(before)
  index = Int(place) % (unsorted.size + 1)
  unsorted.insert(index, (each(0..3), nan))
  var grid = Grid.new([pairs(other), unsorted])
  expect grid.focus_on(Entry { catalog: 1, index })
  is_shown = each(true, false)
  grid.set_switches([is_shown, is_shown])
  _ = grid.refresh([(1, pairs(after))])
  grid.set_switches([true, true])
  expect grid.size == 0 or grid.focus()?.position == 0
}
