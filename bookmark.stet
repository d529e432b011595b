// A title's place in the combined order, which can follow it when catalogs are switched.

import ./catalog { Catalog, Entry }
import ./cursor { Cursor }
import ./tournament { Bracket }

// The cursor is just before the title.
pub type Bookmark { pub readonly entry: Entry, pub readonly cursor: Cursor }

// Marks the title after a cursor, which has to have merged it.
pub fn Bookmark.new(take cursor: Cursor) -> Bookmark { Bookmark { entry: cursor.entry(), cursor } }

// `cursor` is just before the title.
pub fn Bookmark.of(entry: Entry, take cursor: Cursor) -> Bookmark { Bookmark { entry, cursor } }

// Moves to a title that the cursor has merged.
pub fn Bookmark.move_to(edit self, position: Size) {
  @cursor.move_to(position)
  @entry = @cursor.entry()
}

// Marks the first title after a cursor, or else the last one before it. It's none if no title is
// shown.
pub fn nearest<C: Catalog>(catalogs: [C], bracket: Bracket, cursor: Cursor) -> Bookmark?
    fails C.Failure {
  position = try Size.of(min(cursor.position, cursor.sizes.sum() - 1))
  Bookmark.new(cursor.merged(catalogs, bracket, position, position, position + 1))
}

// Marks the same title among the catalogs that are now on, or the nearest if it isn't shown.
pub fn Bookmark.after_switch<C: Catalog>(
  self,
  catalogs: [C],
  bracket: Bracket,
  sizes: [Size],
) -> Bookmark? fails C.Failure {
  cursor = @cursor.after_switch(catalogs, sizes, @cursor.position, @entry)
  if sizes[@entry.catalog] > 0 {
    Bookmark.of(@entry, cursor)
  } else {
    nearest(catalogs, bracket, cursor)
  }
}
