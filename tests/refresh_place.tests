// Where a refresh leaves the focus and the screen.

import mergedlists { Entry, Grid }
import ./helpers { focus, focused_on_jaws, listed }

test "a removed title passes the focus to the following one, which may be new" {
  var grid = focused_on_jaws()
  _ = grid.refresh([(1, ["Brazil", "Heat", "Rocky"])])
  expect grid.focus() == focus(1, 2, position: 4)
}

test "with no following title, the focus goes to the last" {
  var grid = focused_on_jaws()
  _ = grid.refresh([(0, ["Alien"]), (1, ["Brazil", "Heat"])])
  expect grid.focus() == focus(1, 1, position: 2)
}

test "the second Heat stays the second Heat, and is gone once only one is left" {
  var grid = Grid<List<Text>>.new([["Heat", "Heat", "Heat"], ["Heat"]])
  expect grid.focus_on(Entry { catalog: 0, index: 1 })
  _ = grid.refresh([(0, ["Alien", "Heat", "Heat"])])
  expect grid.focus() == focus(0, 2, position: 2)
  _ = grid.refresh([(0, ["Alien", "Heat", "Up"])])
  expect grid.focus() == focus(1, 0, position: 2)
}

test "0.0 and -0.0 are the same key" {
  var grid = Grid<List<F64>>.new([[-0.0, 0.0]])
  expect grid.focus_at(1)
  _ = grid.refresh([(0, [-1.0, 0.0, -0.0, 0.0])])
  expect grid.focus() == focus(0, 2, position: 2)
}

test "the remembered title is followed while nothing is shown" {
  var grid = focused_on_jaws()
  grid.set_switches([false, false])
  _ = grid.refresh([(1, ["Jaws", "Rocky"])])
  expect grid.focus() is none
  grid.set_switches([true, true])
  expect grid.focus() == focus(1, 0, position: 2)
}

test "it's forgotten if it's removed, and nothing is shown" {
  var grid = focused_on_jaws()
  grid.set_switches([false, false])
  _ = grid.refresh([(1, ["Rocky"])])
  grid.set_switches([true, true])
  expect grid.focus() == focus(0, 0, position: 0)
}

test "but it gives its place to a title that the same refresh shows" {
  var grid = focused_on_jaws()
  grid.set_switches([false, false])
  _ = grid.refresh([(1, ["Rocky"])], [(["Babe", "Kes", "Tron"], true)])
  expect grid.focus() == focus(2, 1, position: 1)
}

test "the focused title is forgotten if every title goes" {
  var grid = focused_on_jaws()
  _ = grid.refresh([(0, []), (1, [])])
  _ = grid.refresh([(1, ["Brazil", "Heat", "Jaws"])])
  expect grid.focus() == focus(1, 0, position: 0)
}

test "the focus keeps its slot on the screen" {
  var grid = focused_on_jaws()
  titles: List<Text> = ["Babe", "Brazil", "Fargo", "Heat", "Jaws"]
  expect grid.refresh([(1, titles)], screen: grid.page(3, 3)) == 5
  expect grid.focus() == focus(1, 4, position: 6)
  expect listed(grid, grid.page_before(try grid.page(5, 3), 3)) == "2: Brazil1 Fargo1 Heat0"
}

test "the redraw is from 0 if too few titles precede the focus" {
  var grid = focused_on_jaws()
  expect grid.focus_on(Entry { catalog: 1, index: 1 })
  expect grid.refresh([(0, [])], screen: grid.page(0, 4)) == 0
  expect grid.focus() == focus(1, 1, position: 1)
}

test "a screen without the focus follows its first title" {
  var grid = focused_on_jaws()
  expect grid.focus_at(0)
  screen = grid.page(4, 2)
  expect grid.refresh([(1, ["Brazil", "Heat"])], [(["Heat", "Kes"], true)], screen) == 5
  expect grid.focus() == focus(0, 0, position: 0)
  expect listed(grid, grid.page(0, 9)) == "0: Alien0 Brazil1 Heat0 Heat1 Heat2 Kes2 Up0"
}

test "on a screen from before a switch, the slot is the one that the viewer sees" {
  var grid = focused_on_jaws()
  screen = try grid.page(2, 3)
  grid.switch(0, false)
  expect grid.refresh([(1, ["Babe", "Brazil", "Heat", "Jaws"])], screen: screen) == 1
}

test "a remembered title isn't a focus, so it keeps no slot" {
  var grid = focused_on_jaws()
  screen = grid.page(1, 4)
  grid.set_switches([false, false])
  expect grid.refresh([], [(["Babe", "Casino", "Dune", "Fargo", "Gigi", "Kes"], true)], screen) == 1
  expect grid.focus() == focus(2, 5, position: 5)
}

test "there's no redraw if nothing is shown" {
  var grid = focused_on_jaws()
  screen = grid.page(3, 3)
  expect grid.refresh([(0, []), (1, [])], [], screen, keeps_place: each(true, false)) is none
}
