#!/bin/sh
# Refreshes catalogs that can't be copied, and that say when they're dropped. It's a script because
# `stet test` can't build a grid of a type that has a cleanup.
set -eu

. test/shared/new_program.sh

cat > src/main.stet <<'END'
import tv/mergedlists { Catalog, Grid }

data Unreadable {}

fn close(number: Int) { Console.print("closed {number}") }

unique type OpenFile { number: Int, titles: List<Text> } cleanup close(number)

OpenFile is Catalog {
  fn title_count(self) -> Size { @titles.size }
  fn key_at(self, index: Size) -> Str fails Unreadable {
    if @titles[index].is_empty() { fail Unreadable {} }
    @titles[index]
  }
}

fn open(number: Int, title: Str) -> OpenFile { OpenFile { number, titles: [title] } }

fn show(grid: Grid<OpenFile>) { Console.print("has {grid.catalogs.map(file => file.number)}") }

fn main() {
  var grid = Grid.new([open(1, "Up"), open(2, "Heat")])
  _ = grid.refresh([(0, open(3, "Alien"))])
  show(grid)
  _ = grid.refresh([(1, open(4, "Jaws"))], [(open(5, ""), true)]) catch _ {
    Console.print("failed")
  }

  show(grid)
}
END

stet build
tmp/main > printed.txt
diff printed.txt - <<'END'
closed 1
has [3, 2]
closed 5
closed 4
failed
has [3, 2]
closed 3
closed 2
END
