// Where a refresh leaves the focus and the screen.

import mergedlists { Entry, Focus, Grid }

// The focus is on Jaws, at position 4.
fn films() -> Grid<List<Text>> {
  var grid = Grid<List<Text>>.new([["Alien", "Heat", "Up"], ["Brazil", "Heat", "Jaws"]])
  _ = grid.focus_at(4)
  grid
}

fn focus(catalog: Size, index: Size, position: Size) -> Focus {
  Focus { entry: Entry { catalog, index }, position }
}

test "a removed title passes the focus to the following one, which may be new" {
  var grid = films()
  grid.refresh([(1, ["Brazil", "Heat", "Rocky"])])
  expect grid.focus() == focus(1, 2, position: 4)
}

test "with no following title, the focus goes to the last" {
  var grid = films()
  grid.refresh([(0, ["Alien"]), (1, ["Brazil", "Heat"])])
  expect grid.focus() == focus(1, 1, position: 2)
}

test "the second Heat stays the second Heat, and is gone once only one is left" {
  var grid = Grid<List<Text>>.new([["Heat", "Heat", "Heat"], ["Heat"]])
  expect grid.focus_on(Entry { catalog: 0, index: 1 })
  grid.refresh([(0, ["Alien", "Heat", "Heat"])])
  expect grid.focus() == focus(0, 2, position: 2)
  grid.refresh([(0, ["Alien", "Heat", "Up"])])
  expect grid.focus() == focus(1, 0, position: 2)
}

test "0.0 and -0.0 are the same key" {
  var grid = Grid<List<F64>>.new([[-0.0, 0.0]])
  expect grid.focus_at(1)
  grid.refresh([(0, [-1.0, 0.0, -0.0, 0.0])])
  expect grid.focus() == focus(0, 2, position: 2)
}

test "the remembered title is followed while nothing is shown" {
  var grid = films()
  grid.set_switches([false, false])
  grid.refresh([(1, ["Jaws", "Rocky"])])
  expect grid.focus() is none
  grid.set_switches([true, true])
  expect grid.focus() == focus(1, 0, position: 2)
}

test "it's forgotten if it's removed, and nothing is shown" {
  var grid = films()
  grid.set_switches([false, false])
  grid.refresh([(1, ["Rocky"])])
  grid.set_switches([true, true])
  expect grid.focus() == focus(0, 0, position: 0)
}

test "but it gives its place to a title that the same refresh shows" {
  var grid = films()
  grid.set_switches([false, false])
  grid.refresh([(1, ["Rocky"])], [(["Babe", "Kes", "Tron"], true)])
  expect grid.focus() == focus(2, 1, position: 1)
}

test "the focused title is forgotten if every title goes" {
  var grid = films()
  grid.refresh([(0, []), (1, [])])
  grid.refresh([(1, ["Brazil", "Heat", "Jaws"])])
  expect grid.focus() == focus(1, 0, position: 0)
}
