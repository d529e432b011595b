// This file is only here for its proofs, and the package's users can't import it.
//
// Generic code is proved for the types that it's given, so this gives a grid each kind of catalog.

import ./mergedlists { Catalog, Entry, Grid, find_unsorted }

// It may refuse any read, at any time.
pub port Storage {
  can_read(index: Size) -> Bool
}

pub data Unreadable {}

// A catalog that isn't in memory, and whose reads can fail.
pub data Stored { titles: List<Int> }

pub Stored is Catalog {
  spec fn keys(self) -> [Int]? { @titles }
  fn title_count(self) -> Size { @titles.size }

  fn key_at(self, index: Size) -> Int fails Unreadable {
    if not Storage.can_read(index) { fail Unreadable {} }
    @titles[index]
  }
}

// Makes every call once.
fn browse<C: Catalog>(take catalogs: List<C>, position: Size, entry: Entry, key: C.Key)
    fails C.Failure {
  _ = find_unsorted(catalogs[0])
  var grid = Grid.new(catalogs)
  page = grid.page(position, position) else return
  grid.switch(entry.catalog, false)
  _ = (grid.page_after(page, position), grid.page_before(page, position))
  _ = (grid.counts_before(position), grid.position_of(entry), grid.position_of_key(key))
  _ = grid.focus_at(position)
  _ = grid.focus_on(entry)
  _ = grid.focus()
  proof if grid.is_sound() { grid.is_fully_merged() }
}

pub fn browse_stored(take catalogs: List<Stored>, position: Size, entry: Entry, key: Int) {
  browse(catalogs, position, entry, key)
}
