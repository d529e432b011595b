import mergedlists { Entry, Grid }
import ./helpers { films }
import ../plain { Letter, full_merge, merge_of_switched_on, sorted_catalogs, switches_from }

test "a title's position counts only the catalogs that are on" {
  var grid = Grid.new(films())
  second_heat = Entry { catalog: 1, index: 1 }
  expect grid.position_of(second_heat) == 3 and grid.position_of_key("H") == 2
  grid.switch(0, false)
  expect grid.position_of(second_heat) == 1 and grid.position_of_key("H") == 1
  grid.switch(1, false)
  expect grid.position_of(second_heat) is none and grid.position_of_key("H") == 0
}

test "a title that doesn't exist has no position" {
  grid = Grid<List<Int>>.new([[1, 2]])
  expect grid.position_of(Entry { catalog: 0, index: 2 }) is none
  expect grid.position_of(Entry { catalog: 1, index: 0 }) is none
}

test "every position is a full merge's" (letters: List<List<Letter>>, bits: u8) {
  catalogs = sorted_catalogs(letters)
  switches = switches_from(bits, catalogs.size)
  shown = merge_of_switched_on(catalogs, switches)
  var grid = Grid.new(catalogs)
  grid.set_switches(switches)

  for entry in full_merge(catalogs) { expect grid.position_of(entry) == shown.find(entry) }
  for key in -1..=6 {
    expect grid.position_of_key(key) == shown.count(e => catalogs[e.catalog][e.index] < key)
  }
}
