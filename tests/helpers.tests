// Samples and small helpers that several files of tests share.

import mergedlists { Entry, Focus, Grid, Page }
import sim
import tasks

pub const nan = 0.0 / 0.0

// Their order is Alien, Brazil, Heat, Heat, Jaws, Up.
pub fn films() -> List<List<Text>> { [["Alien", "Heat", "Up"], ["Brazil", "Heat", "Jaws"]] }

// Returns a grid of those films, in which Jaws is at position 4.
pub fn focused_on_jaws() -> Grid<List<Text>> {
  var grid = Grid.new(films())
  _ = grid.focus_at(4)
  grid
}

pub fn focus(catalog: Size, index: Size, position: Size) -> Focus {
  Focus { entry: Entry { catalog, index }, position }
}

// Gives a page's position, and each of its titles with the number of its catalog.
pub fn listed(grid: Grid<List<Text>>, page: Page?) -> Text {
  found = page else return "none"
  titles = found.entries.map(entry => "{grid.catalogs[entry.catalog][entry.index]}{entry.catalog}")
  "{found.start}: {titles.join(" ")}"
}

pub fn panics(call: fn()) -> Bool {
  sim.allow_panics(1)
  tasks.isolated(() => {
    call()
    false
  }) catch _ {
    true
  }
}
