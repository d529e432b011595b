import mergedlists { Entry, Grid }
import random
import ./helpers { films }
import ../plain { Letter, count_by_catalog, merge_of_switched_on, sorted_catalogs, switches_from }

test "a page draws on every catalog, and ties go to the earlier one" {
  grid = Grid.new(films())
  page = try grid.page(2, 3)
  expect page.entries.map(e => grid.catalogs[e.catalog][e.index]) == ["Heat", "Heat", "Jaws"]
  expect page.entries.map(e => e.catalog) == [0, 1, 1]
  expect grid.counts_before(3) == [2, 1]
}

test "a grid can borrow its catalogs" {
  titles = [1, 4, 2, 3]
  grid = Grid<[Int]>.new([titles[..2], titles[2..]])
  expect grid.page(3, 1)?.entries == [Entry { catalog: 0, index: 1 }]
}

test "there's no page outside the grid, and a huge count stops at the end" {
  grid = Grid<List<Int>>.new([[1, 2], [3]])
  expect grid.page(each(Int.min_value(), -1, 3, Int.max_value()), 2) is none
  expect grid.counts_before(each(-1, 4)) is none
  expect grid.page(0, 0) is none
  expect grid.page(1, 1 << 56)?.entries.size == 2
  expect Grid<List<Int>>.new([]).page(0, 5) is none
}

test "every page is the same slice of a full merge" (
  letters: List<List<Letter>>,
  bits: u8,
  count: u8,
) {
  catalogs = sorted_catalogs(letters)
  switches = switches_from(bits, catalogs.size)
  all = merge_of_switched_on(catalogs, switches)
  var grid = Grid.new(catalogs)
  grid.set_switches(switches)
  expect grid.size == all.size
  for start in 0..=all.size {
    expect grid.counts_before(start) == count_by_catalog(all[..start], catalogs.size)

    expected = all[start..].first_items(count)
    if grid.page(start, count) is some(page) {
      expect page.start == start and page.entries == expected and not expected.is_empty()
    } else {
      expect expected.is_empty()
    }
  }
}

// These are long enough to have pages both near the focus and far from it.
test "a page is the same wherever the focus is" {
  var rng = random.new(each(0..20))
  catalogs = List.filled_by(6, _ => List.filled_by(rng.below(90), _ => rng.below(50)).sorted())
  switches = List.filled_by(6, _ => rng.below(4) > 0)
  all = merge_of_switched_on(catalogs, switches)
  var grid = Grid.new(catalogs)
  expect grid.focus_at(rng.below(grid.size))
  grid.set_switches(switches)
  for start in 0..all.size {
    expect grid.page(start, 7)?.entries == all[start..].first_items(7)
  }
}
