#!/bin/sh
# Releases a program that adds this package and has a catalog type of its own. Such a release proves
# the package's claims again for that type, so they have to be true whatever it's sorted by.
set -eu

package=$PWD
folder=$(mktemp -d)
trap 'rm -rf "$folder"' EXIT
stet new "$folder/ratings" tool empty
cd "$folder/ratings"
stet add "$package" tv/mergedlists

cat > src/main.stet <<'END'
import tv/mergedlists { Catalog, Grid, find_unsorted }

data Ratings { stars: List<F64> }

Ratings is Catalog {
  fn title_count(self) -> Size { @stars.size }
  fn key_at(self, index: Size) -> F64 { @stars[index] }
}

fn main() {
  grid = Grid.new([Ratings { stars: [1.5, 4.0] }, Ratings { stars: [2.5, 4.0] }])
  if grid.catalogs.any(ratings => find_unsorted(ratings) is not none) { return }
  page = grid.page(1, 3) else return
  Console.print("{page.entries.map(entry => entry.catalog)}")
}
END

stet release
[ "$(out/main)" = "[1, 0, 1]" ]
