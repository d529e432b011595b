// What a refresh does to the catalogs, and to the pages from before it.

import mergedlists { Catalog, Entry, Grid, Page, Titles }
import ./helpers { focused_on_jaws, panics }
import ../plain { Letter, merge_of_switched_on, sorted_catalogs, switches_from }

fn entries_of<C: Catalog>(grid: Grid<C>) -> List<Entry> fails C.Failure {
  grid.page(0, grid.size)?.entries else []
}

fn catalog_order<C: Catalog>(grid: Grid<C>) -> List<Size> fails C.Failure {
  entries_of(grid).map(entry => entry.catalog)
}

test "a refreshed grid is a full merge of the new contents, with the same switches" (
  letters: List<List<Letter>>,
  new_letters: List<List<Letter>>,
  switch_bits: u8,
  replaced_bits: u8,
) {
  var catalogs = sorted_catalogs(letters)
  switches = switches_from(switch_bits, max(letters.size, new_letters.size))
  is_replaced = switches_from(replaced_bits, letters.size)
  var grid = Grid.new(catalogs, copy switches[..letters.size])
  var replaced = List<(Size, List<Int>)>(), added = List<(List<Int>, Bool)>()
  for catalog, titles in sorted_catalogs(new_letters) {
    if catalog >= letters.size {
      added.push((titles, switches[catalog]))
      catalogs.push(titles)
    } else if is_replaced[catalog] {
      replaced.insert(0, (catalog, titles))
      catalogs[catalog] = titles
    }
  }

  _ = grid.refresh(replaced, added)
  expect grid.catalogs == catalogs and grid.switches == switches
  expect entries_of(grid) == merge_of_switched_on(catalogs, switches)
}

test "slices can be refreshed" {
  numbers: List<Int> = [1, 2, 3, 4, 5]
  var grid = Grid<[Int]>.new([numbers[..1], numbers[3..]])
  _ = grid.refresh([(0, numbers[1..3])], [(numbers[..1], true)])
  expect catalog_order(grid) == [2, 0, 0, 1, 1]
}

test "so can packed titles" {
  var grid = Grid.new([Titles.of(["Alien"]), Titles.of(["Heat"])])
  _ = grid.refresh([(0, Titles.of(["Alien", "Up"]))], [(Titles.of(["Brazil"]), true)])
  expect catalog_order(grid) == [0, 2, 1, 0]
}

test "naming a catalog twice, or one that doesn't exist yet, is refused" {
  second: Size = each(0, 1, 2, 3)
  is_refused = panics(() => {
    var grid = focused_on_jaws()
    _ = grid.refresh([(0, ["Babe"]), (second, ["Kes"])], [(["Rocky"], true)])
  })

  expect is_refused == (second != 1)
}

fn turn(grid: Grid<List<Text>>, page: Page, is_forward: Bool, count: Size) {
  _ = if is_forward { grid.page_after(page, count) } else { grid.page_before(page, count) }
}

test "every refresh puts earlier pages out of date, and paging on from them is refused" {
  var grid = focused_on_jaws()
  page = try grid.page(2, 2)
  grid.switch(0, each(true, false))
  expect not grid.is_out_of_date(page)

  _ = grid.refresh(if each(true, false) { [(1, ["Brazil", "Heat", "Rocky"])] } else { [] })
  if each(true, false) { _ = grid.refresh([(1, ["Brazil", "Heat", "Jaws"])]) }
  (is_forward, count) = (each(true, false), each(0, 2))
  expect grid.is_out_of_date(page) and panics(() => turn(grid, page, is_forward, count))

  fresh = try grid.page(1, 1)
  expect not grid.is_out_of_date(fresh) and not panics(() => turn(grid, fresh, is_forward, count))
}

test "so is handing one to a refresh, even one that doesn't keep the place" {
  (is_current, keeps_place) = (each(true, false), each(true, false))
  is_refused = panics(() => {
    var grid = focused_on_jaws()
    screen = grid.page(2, 2)
    if not is_current { _ = grid.refresh([]) }
    _ = grid.refresh([], [], screen, keeps_place)
  })

  expect is_refused != is_current
}
