#!/bin/sh
# Releases a program whose keys have a year, and that states them for the proofs.
set -eu

package=$PWD
folder=$(mktemp -d)
trap 'rm -rf "$folder"' EXIT
stet new "$folder/years" tool empty
cd "$folder/years"
stet add "$package" tv/mergedlists

cat > src/main.stet <<'END'
import tv/mergedlists { Catalog, Grid }

data Film { name: Text, year: Int }
data Shelf { films: List<Film> }

Shelf is Catalog {
  spec fn keys(self) -> [(Str, Int)]? { @films.map(film => (film.name[..], film.year)) }
  fn title_count(self) -> Size { @films.size }
  fn key_at(self, index: Size) -> (Str, Int) { (@films[index].name[..], @films[index].year) }
}

fn main() {
  films: List<Film> = [
    Film { name: "Heat", year: 1986 },
    Film { name: "Heat", year: 1995 },
    Film { name: "Up", year: 2009 },
  ]

  var grid = Grid.new([Shelf { films }])
  _ = grid.focus_at(1)

  // Heat 1986 goes, and the focus stays on Heat 1995.
  rest = Shelf { films: films[1..] }
  start = grid.refresh([(0, rest)], screen: grid.page(0, 3)) else return
  focus = grid.focus() else return
  film = grid.catalogs[0].films[focus.entry.index]
  Console.print("{film.name} {film.year} is at {focus.position}. Redraw from {start}.")
}
END

stet release
[ "$(out/main)" = "Heat 1995 is at 0. Redraw from 0." ]
