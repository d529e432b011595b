#!/bin/sh
# Releases a program that adds this package and has a catalog type of its own. Such a release proves
# the package's claims again for that type, so they have to be true whatever it's sorted by.
set -eu

. test/shared/new_program.sh

cat > src/main.stet <<'END'
import tv/mergedlists { Catalog, Grid, find_unsorted }

data Ratings { stars: List<F64> }

Ratings is Catalog {
  fn title_count(self) -> Size { @stars.size }
  fn key_at(self, index: Size) -> F64 { @stars[index] }
}

fn main() {
  var grid = Grid.new([Ratings { stars: [1.5, 4.0] }, Ratings { stars: [2.5, 4.0] }])
  if grid.catalogs.any(ratings => find_unsorted(ratings) is not none) { return }
  page = grid.page(1, 3) else return
  if grid.page_after(page, 3) is not none or grid.page_before(page, 3) is none { return }
  Console.print("{page.entries.map(entry => entry.catalog)}")
  short = grid.page(1, 2, keeps_ties_together: true) else return
  Console.print("{short.entries.map(entry => entry.catalog)}")
  start = grid.refresh([(0, Ratings { stars: [0.5, 1.0, 1.5] })], screen: page) else return
  Console.print("{start}")
}
END

# Turning a page or refreshing mustn't give the program a warning.
stet check > check.txt 2>&1 || { cat check.txt; exit 1; }
if grep -i warning check.txt; then exit 1; fi

stet release
[ "$(out/main)" = "[1, 0, 1]
[1]
3" ]
