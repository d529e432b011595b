import mergedlists { Catalog, Entry, Grid, Titles }
import random
import ./helpers { films, panics }
import ./storage { Series }
import ../plain { Letter, count_by_catalog, merge_of_switched_on, sorted_catalogs, switches_from }

test "a page draws on every catalog, and ties go to the earlier one" {
  grid = Grid.new(films())
  page = try grid.page(2, 3)
  expect page.entries.map(e => grid.catalogs[e.catalog][e.index]) == ["Heat", "Heat", "Jaws"]
  expect page.entries.map(e => e.catalog) == [0, 1, 1]
  expect grid.counts_before(3) == [2, 1]
}

test "a grid can borrow its catalogs" {
  titles = [1, 4, 2, 3]
  grid = Grid<[Int]>.new([titles[..2], titles[2..]])
  expect grid.page(3, 1)?.entries == [Entry { catalog: 0, index: 1 }]
}

test "there's no page outside the grid, and a huge count stops at the end" {
  grid = Grid<List<Int>>.new([[1, 2], [3]])
  expect grid.page(each(Int.min_value(), -1, 3, Int.max_value()), 2) is none
  expect grid.counts_before(each(-1, 4)) is none
  expect grid.page(0, 0) is none
  expect grid.page(1, 1 << 56)?.entries.size == 2
  expect Grid<List<Int>>.new([]).page(0, 5) is none
}

test "a grid shows at most 2^56 titles" {
  extra = each(0, 1)
  catalogs: List<Series> = [Series { size: 1 << 56 }, Series { size: extra }]
  expect panics(() => { _ = Grid.new(catalogs) }) == (extra > 0)
}

fn expect_byte_order<C: Catalog>(grid: Grid<C>, find: fn(Text) -> Size) fails C.Failure {
  entries = grid.page(0, 9)?.entries else []
  expect entries.map(e => (e.catalog, e.index)) == [(0, 0), (1, 0), (0, 1), (1, 1)]
  expect find("a") == 2 and find("Ö") == 4
  expect grid.page(4, 9) is none and grid.counts_before(4) == [2, 2]
}

test "text is in the order of its bytes, in Lists and in packed titles" {
  lists = Grid<List<Text>>.new([["Alien", "alien"], ["Zulu", "Éclair"]])
  expect_byte_order(lists, key => lists.position_of_key(key))
  packed = Grid.new(lists.catalogs.map(titles => Titles.of(titles)))
  expect_byte_order(packed, key => packed.position_of_key(key))
}

test "every page is the same slice of a full merge" (
  letters: List<List<Letter>>,
  bits: u8,
  count: u8,
) {
  catalogs = sorted_catalogs(letters)
  switches = switches_from(bits, catalogs.size)
  all = merge_of_switched_on(catalogs, switches)
  var grid = Grid.new(catalogs)
  grid.set_switches(switches)
  expect grid.size == all.size
  for start in 0..=all.size {
    expect grid.counts_before(start) == count_by_catalog(all[..start], catalogs.size)

    expected = all[start..].first_items(count)
    if grid.page(start, count) is some(page) {
      expect page.start == start and page.entries == expected and not expected.is_empty()
    } else {
      expect expected.is_empty()
    }
  }
}

// These are long enough to have pages both near the focus and far from it.
test "a page is the same wherever the focus is" {
  var rng = random.new(each(0..20))
  catalogs = List.filled_by(6, _ => List.filled_by(rng.below(90), _ => rng.below(50)).sorted())
  switches = List.filled_by(6, _ => rng.below(4) > 0)
  all = merge_of_switched_on(catalogs, switches)
  var grid = Grid.new(catalogs)
  expect grid.focus_at(rng.below(grid.size))
  grid.set_switches(switches)
  for start in 0..all.size {
    expect grid.page(start, 7)?.entries == all[start..].first_items(7)
  }
}
