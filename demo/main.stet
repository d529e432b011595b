// Browses three catalogs of films as one alphabetical grid, four titles at a time.

import mergedlists { Catalog, Grid, Page, find_unsorted }

const page_size = 4

data Channel { name: Text, films: List<Text> }

// A List is a catalog already. This one is sorted without its "The", so it has keys of its own.
Channel is Catalog {
  // This line is optional. It lets the package's proofs cover these catalogs. README.md shows how
  // to write it if a key is a tuple.
  spec fn keys(self) -> [Str]? { @films.map(film => film.trim_prefix("The ")) }
  fn title_count(self) -> Size { @films.size }
  fn key_at(self, index: Size) -> Str { @films[index].trim_prefix("The ") }
}

fn channels() -> List<Channel> {
  [
    Channel {
      name: "Classics",
      films: ["The Birds", "Casablanca", "Metropolis", "Psycho", "Vertigo"],
    },
    Channel { name: "Family", films: ["Babe", "The Iron Giant", "Matilda", "Paddington", "Up"] },
    Channel { name: "Late Night", films: ["Alien", "The Fly", "Jaws", "Psycho", "The Thing"] },
  ]
}

fn show(grid: Grid<Channel>, heading: Str, page: Page?) {
  Console.print(heading)
  shown = page else return Console.print("  There are no titles here.")
  for offset, entry in shown.entries {
    channel = grid.catalogs[entry.catalog]
    marker = if grid.focus()?.entry == entry { ">" } else { " " }
    Console.print("{marker} {shown.start + offset} {channel.films[entry.index]} ({channel.name})")
  }
}

// Returns the page that has the focus, with pages counted from the top of the grid.
fn focused_page(grid: Grid<Channel>) -> Page? {
  position = try grid.focus()?.position
  grid.page(position - position % page_size, page_size)
}

fn main() -> u8 {
  var grid = Grid.new(channels())
  for channel in grid.catalogs {
    if find_unsorted(channel) is some(index) {
      Log.line("{channel.films[index]} is out of order in {channel.name}")
      return 1
    }
  }

  _ = grid.focus_at(grid.position_of_key("P"))
  page = focused_page(grid)
  show(grid, "Jump to P", page)
  if page is some(current) { show(grid, "Page up", grid.page_before(current, page_size)) }

  grid.switch(2, false)
  show(grid, "Late Night goes off, and the focus stays", focused_page(grid))

  grid.switch(1, false)
  show(grid, "Family goes off, and the focus moves on", focused_page(grid))
  0
}
