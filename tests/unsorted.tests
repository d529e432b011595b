import mergedlists { Entry, Grid, Page, find_unsorted }
import random

test "find_unsorted points to the first title that's out of order" (titles: List<u8>) {
  if find_unsorted(titles) is some(index) {
    expect titles[..index].is_sorted() and titles[index] < titles[index - 1]
  } else {
    expect titles.is_sorted()
  }
}

const nan = 0.0 / 0.0

test "a NaN has no place in the order, so find_unsorted points to it" {
  expect find_unsorted<List<F64>>([3.0, nan, 1.0]) == 1
  expect find_unsorted<List<F64>>([1.0, 4.0, nan]) == 2
  expect find_unsorted<List<F64>>([nan]) == 0
  expect find_unsorted<List<(Int, F64)>>([(1, 0.5), (2, nan), (3, 0.5)]) == 1
  expect find_unsorted<List<F64>>([-F64.infinity(), 0.0, -0.0, F64.infinity()]) is none
}

type Step = jump(u8) | next | previous | focus_at(u8) | switch(u8, Bool) | refresh(u8, List<u8>)

test "with unsorted catalogs, pages and the focus still name titles that are shown" (
  titles: List<List<u8>>,
  steps: List<Step>,
) {
  expect_shown_titles(titles, steps)
}

test "so they do with unsorted catalogs that are long enough to have landmarks" (
  seed: u32,
  steps: List<Step>,
) {
  var rng = random.new(seed)
  expect_shown_titles(List.filled_by(4, _ => rng.bytes(rng.below(400))), steps)
}

fn expect_shown_titles(titles: [List<u8>], steps: [Step]) {
  keeps_ties_together = each(false, true)
  var grid = Grid.new(titles.list() + [[2, 1]])
  var page = grid.page(0, 3) else panic("the grid has titles")
  for step in steps {
    match step {
      :jump(place) => page = checked(grid, grid.page(place, 3, keeps_ties_together)) else page
      :next => page = checked(grid, grid.page_after(page, 3, keeps_ties_together)) else page
      :previous => page = checked(grid, grid.page_before(page, 3, keeps_ties_together)) else page
      :focus_at(place) => _ = grid.focus_at(place)
      :switch(pick, is_on) => grid.switch(Int(pick) % grid.catalogs.size, is_on)
      :refresh(pick, contents) => {
        // The added catalog makes sure that there's a page to go on with.
        start = grid.refresh([(Int(pick) % grid.catalogs.size, contents)], [([2, 1], true)], page)
        page = checked(grid, grid.page(start else -1, 3)) else panic("a redraw has a title")
      }
    }

    if grid.focus() is some(focus) {
      expect grid.shows(focus.entry) and focus.position < grid.size
    }
  }
}

fn checked(grid: Grid<List<u8>>, take page: Page?) -> Page? {
  if page is some(found) { expect found.entries.all(entry => grid.shows(entry)) }
  page
}

test "a refresh that mends an unsorted catalog gives a new grid's pages, wherever the focus was" {
  unsorted: List<F64> = each([2.0, nan, 4.0], [nan, nan, 0.0], [4.0, 2.0, 0.0])
  var grid = Grid<List<F64>>.new([[1.0, 5.0], unsorted, [0.0, 3.0]])
  expect grid.focus_on(Entry { catalog: 1, index: each(0..3) })
  _ = grid.refresh([(1, [2.0, 4.0])])

  fresh = Grid.new(copy grid.catalogs)
  expect grid.page(0, 6)?.entries == fresh.page(0, 6)?.entries
  focus = try grid.focus()
  expect fresh.position_of(focus.entry) == focus.position
}

fn in_order(count: Size) -> List<Int> { List.filled_by(count, i => i) }

test "an unsorted catalog that's off doesn't mislead a jump to a key" {
  unsorted = List.filled_by(100, i => i * 37 % 100)
  grid = Grid.new([in_order(100), in_order(100), unsorted], [true, true, false])
  for key in 0..100 { expect grid.position_of_key(key) == 2 * key }
}

type WayOff = from_the_start | switched | added

test "nor does it spoil a page or a position, however it came to be off" {
  (sorted, unsorted) = (in_order(200), List.filled_by(600, i => i * 34 % 200))
  var grid = Grid.new([sorted, sorted])
  match each(WayOff.all) {
    :from_the_start => grid = Grid.new([sorted, sorted, unsorted], [true, true, false])
    :switched => {
      grid = Grid.new([sorted, sorted, unsorted])
      expect grid.focus_at(600)
      grid.set_switches([true, true, false], keeps_focus: false)
    }
    :added => _ = grid.refresh([], [(unsorted, false)])
  }

  all = List.filled_by(400, position => Entry { catalog: position % 2, index: position / 2 })
  expect grid.size == 400 and grid.focus()?.position == 0
  for position, entry in all {
    expect grid.page(position, 4)?.entries == all[position..].first_items(4)
    expect grid.position_of(entry) == position
    expect grid.position_of_key(entry.index) == 2 * entry.index
  }
}

test "a remembered title with a NaN is forgotten when a refresh mends its catalog" {
  (index, position) = each((2, 0), (1, 1))
  var grid = Grid<List<F64>>.new([[1.0, 2.0, nan]])
  expect grid.focus_on(Entry { catalog: 0, index })
  grid.switch(0, false)
  _ = grid.refresh([(0, [1.0, 2.0, 3.0, 4.0])])
  grid.switch(0, true)
  expect grid.focus()?.position == position
}

type Pair = (Int, F64)

fn pairs(numbers: [u8]) -> List<Pair> { numbers.map(n => (Int(n % 3), F64(n % 4))).sorted() }

test "a refresh never follows a key with a NaN, whether or not anything is shown" (
  before: List<u8>,
  after: List<u8>,
  other: List<u8>,
  place: u8,
) {
  var unsorted = pairs(before)
  index = Int(place) % (unsorted.size + 1)
  unsorted.insert(index, (each(0..3), nan))
  var grid = Grid.new([pairs(other), unsorted])
  expect grid.focus_on(Entry { catalog: 1, index })
  is_shown = each(true, false)
  grid.set_switches([is_shown, is_shown])
  _ = grid.refresh([(1, pairs(after))])
  grid.set_switches([true, true])
  expect grid.size == 0 or grid.focus()?.position == 0
}
