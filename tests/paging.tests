import mergedlists { Entry, Grid, Page }
import ./helpers { panics }
import ../plain { Letter, first_page, full_merge, last_page, sorted_catalogs, switches_from }

type PageSize = Int where 1 <= it <= 9

test "paging goes on from the same title after its catalog is switched off" {
  var grid = Grid<List<Int>>.new([[1, 3, 5], [2, 3, 6]])
  page = try grid.page(0, 3)
  grid.switch(0, false)
  next = try grid.page_after(page, 3)
  expect next.start == 1 and next.entries.map(e => grid.catalogs[e.catalog][e.index]) == [3, 6]
  expect grid.page_before(page, 3) is none and grid.page_after(next, 3) is none
}

test "paging out from any page shows every title exactly once" (
  letters: List<List<Letter>>,
  place: u8,
  count: PageSize,
) {
  keeps_ties_together = each(false, true)
  catalogs = sorted_catalogs(letters + [[3]])
  grid = Grid.new(catalogs)
  middle = try grid.page(Int(place) % grid.size, count, keeps_ties_together)

  var seen = copy middle.entries, page = middle
  while grid.page_before(page, count, keeps_ties_together) is some(previous) {
    expect previous.start + previous.entries.size == page.start
    seen = previous.entries + seen
    page = previous
  }

  page = middle
  while grid.page_after(page, count, keeps_ties_together) is some(next) {
    expect next.start == seen.size
    seen += next.entries
    page = next
  }

  expect seen == full_merge(catalogs)
}

test "if each film fits on a page, keeping ties together puts none on two pages" (
  letters: List<List<Letter>>,
  spare_slots: PageSize,
) {
  catalogs = sorted_catalogs(letters + [[3]])
  grid = Grid.new(catalogs)
  keys = catalogs.flat_map(titles => titles)
  count = (try keys.map(key => keys.count(other => other == key)).max()) + spare_slots - 1
  is_forward = each(true, false)

  // To page up, it starts from the whole of the last film.
  start = if is_forward { 0 } else { grid.position_of_key(try keys.max()) }
  var seen = Set<Int>(), next = grid.page(start, count, keeps_ties_together: true)
  while next is some(page) {
    films = Set.of(page.entries.map(entry => catalogs[entry.catalog][entry.index]))
    expect page.entries.size <= count and not seen.has_any(films)
    seen.add_all(films)
    next = if is_forward {
      grid.page_after(page, count, keeps_ties_together: true)
    } else {
      grid.page_before(page, count, keeps_ties_together: true)
    }
  }

  expect seen == Set.of(keys)
}

type Step = next(PageSize) | previous(PageSize) | jump(u8, PageSize) | set_switches(u8)

test "paging between switches takes the shown titles next to the old page" (
  letters: List<List<Letter>>,
  steps: List<(Step, Bool)>,
) {
  catalogs = sorted_catalogs(letters + [[1, 3], [3, 4]])
  all = full_merge(catalogs)
  var grid = Grid.new(catalogs), switches = List.filled(catalogs.size, true)
  var page = try grid.page(all.size / 2, 1)
  for (step, keeps_ties_together) in steps {
    shown = all.filter(e => switches[e.catalog])
    earlier = all[..try all.find(try page.entries.first())].filter(e => switches[e.catalog])
    later = all[(try all.find(try page.entries.last())) + 1..].filter(e => switches[e.catalog])

    (found, expected) = match step {
      :next(count) => (
        grid.page_after(page, count, keeps_ties_together),
        first_page(catalogs, later, count, keeps_ties_together),
      )
      :previous(count) => (
        grid.page_before(page, count, keeps_ties_together),
        last_page(catalogs, earlier, count, keeps_ties_together),
      )
      :jump(place, count) => {
        start = Int(place) % (shown.size + 1)
        (
          grid.page(start, count, keeps_ties_together),
          first_page(catalogs, shown[start..], count, keeps_ties_together),
        )
      }
      :set_switches(bits) => {
        switches = switches_from(bits, catalogs.size)
        grid.set_switches(switches)
        continue
      }
    }

    expect (found is none) == expected.is_empty()
    page = found else continue
    expect page.entries == expected and shown.find(expected[0]) == page.start
  }
}

fn expect_no_turn_from(grid: Grid<List<Int>>, page: Page) {
  keeps_ties_together = each(false, true)
  expect panics(() => { _ = grid.page_after(page, 3, keeps_ties_together) })
  expect panics(() => { _ = grid.page_before(page, 3, keeps_ties_together) })
}

test "another grid's page is refused if a catalog has more titles here" {
  page = try Grid<List<Int>>.new([[1, 3, 5, 7], [2, 4, 6, 8]]).page(2, 2)
  other = Grid<List<Int>>.new([[-1, 0, 1, 3, 5, 7], [2, 4, 6, 8]])
  expect_no_turn_from(other, page)
}

type Difference = extra_title(Letter) | missing_title | extra_catalog | missing_catalog

test "so it is if the grids differ in any catalog's size, or in their number of catalogs" (
  letters: List<List<Letter>>,
  difference: Difference,
  pick: u8,
  place: u8,
) {
  // None is ever empty, since that would look like a catalog that's off.
  var catalogs = sorted_catalogs((letters + [[]]).map(titles => titles + [2, 3]))
  grid = Grid.new(catalogs)
  page = try grid.page(Int(place) % grid.size, 2)
  catalog = Int(pick) % catalogs.size
  match difference {
    :extra_title(letter) => catalogs[catalog] = (catalogs[catalog] + [Int(letter)]).sorted()
    :missing_title => _ = catalogs[catalog].remove(0)
    :extra_catalog => catalogs.insert(catalog, [3])
    :missing_catalog => _ = catalogs.remove(catalog)
  }

  expect_no_turn_from(Grid.new(catalogs), page)
}
