import mergedlists { Entry, Focus, Grid }
import ./helpers { films, focus, panics }
import ../plain { Letter, full_merge, sorted_catalogs, switches_from }

fn with_three_heats() -> Grid<List<Text>> { Grid.new(films() + [["Heat"]]) }

test "the focus stays on its title as other catalogs come and go" {
  var grid = with_three_heats()
  expect grid.focus_at(5)
  grid.switch(0, false)
  expect grid.focus() == focus(1, 2, position: 3)
  grid.switch(0, true)
  expect grid.focus() == focus(1, 2, position: 5)
}

test "a hidden title passes the focus to the following one, and not to an earlier tie" {
  var grid = with_three_heats()
  expect grid.focus_on(Entry { catalog: 1, index: 1 })
  grid.switch(1, false)
  expect grid.focus() == focus(2, 0, position: 2)
}

test "with no following title, the focus goes to the last" {
  var grid = with_three_heats()
  expect grid.focus_at(6)
  grid.switch(0, false)
  expect grid.focus() == focus(1, 2, position: 3)
}

test "an empty grid has no focus, but remembers where it was" {
  var grid = with_three_heats()
  expect grid.focus_on(Entry { catalog: 2, index: 0 })
  grid.set_switches([false, false, false])
  expect grid.focus() is none
  grid.switch(0, true)
  expect grid.focus() == focus(0, 2, position: 2)
}

test "a grid that starts with nothing on gives the focus to the first title that comes" {
  var grid = Grid<List<Int>>.new([[1], [2, 3]], switches: [false, false])
  expect grid.focus() is none
  grid.switch(1, true)
  expect grid.focus() == focus(1, 0, position: 0)
}

test "the focus moves once for each call that switches, and doesn't go back" {
  var grid = Grid<List<Text>>.new([["Alien", "Up"], ["Brazil"], ["Kes"]], [true, false, true])
  expect grid.focus() == focus(0, 0, position: 0)
  var at_once = copy grid
  at_once.set_switches([false, true, true])
  expect at_once.focus() == focus(1, 0, position: 0)

  grid.switch(0, false)
  grid.switch(1, true)
  expect grid.focus() == focus(2, 0, position: 1)
  grid.switch(0, true)
  expect grid.focus() == focus(2, 0, position: 2)
}

test "a switch for a catalog that doesn't exist is refused" {
  catalog = each(1, 2)
  is_refused = panics(() => {
    var grid = Grid.new(films())
    grid.switch(catalog, false)
  })

  expect is_refused == (catalog == 2)
}

test "so is the wrong number of switches" {
  switches = List.filled(each(1, 2, 3), true)
  is_refused = panics(() => {
    var grid = Grid.new(films())
    grid.set_switches(switches)
  })

  expect is_refused == (switches.size != 2)
  expect panics(() => { _ = Grid.new(films(), switches) }) == is_refused
}

type Step = focus_at(i8) | focus_on(u8) | switch(u8, Bool) | set_switches(u8)

test "the focus is where a full merge would put it" (
  letters: List<List<Letter>>,
  steps: List<Step>,
) {
  catalogs = sorted_catalogs(letters + [[3]])
  all = full_merge(catalogs)
  var grid = Grid.new(catalogs), switches = List.filled(catalogs.size, true), focused = all[0]
  for step in steps {
    match step {
      :focus_at(position) => {
        targets = all.filter(e => switches[e.catalog])
        expect grid.focus_at(position) == (0 <= position < targets.size)
        focused = targets.get(position) else focused
      }
      :focus_on(pick) => {
        target = all[Int(pick) % all.size]
        expect grid.focus_on(target) == switches[target.catalog]
        if switches[target.catalog] { focused = target }
      }
      :switch(pick, is_on) => {
        switches[Int(pick) % catalogs.size] = is_on
        grid.switch(Int(pick) % catalogs.size, is_on)
      }
      :set_switches(bits) => {
        switches = switches_from(bits, catalogs.size)
        grid.set_switches(switches)
      }
    }

    shown = all.filter(e => switches[e.catalog])
    expect grid.switches == switches and grid.size == shown.size
    if shown.is_empty() {
      expect grid.focus() is none
      continue
    }

    following = all[try all.find(focused)..].filter(e => switches[e.catalog])
    focused = if following.is_empty() { shown[shown.size - 1] } else { following[0] }
    expect grid.focus() == Focus { entry: focused, position: try shown.find(focused) }
  }
}
