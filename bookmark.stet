// A title's place in the combined order, which can follow it when catalogs are switched.

import ./catalog { Catalog, Entry }
import ./cursor { Cursor, are_switched }
import ./limits { max_remembered }
import ./order { are_sorted, has_title }
import ./proofs/full_merge { count_below, title_at, title_follows_its_cut, title_is_at_its_count }
import ./proofs/ranks { Ranks, ranks_of }
import ./tournament { Bracket }

// The cursor is just before the title.
pub type Bookmark { pub readonly entry: Entry, pub readonly cursor: Cursor }
  claim @cursor.cut.get(@entry.catalog) == @entry.index

// Whether a full merge of these catalogs has its title at its cursor.
pub spec fn Bookmark.is_true(self, ranks: Ranks) -> Bool {
  @cursor.is_true(ranks)
    and @cursor.position < @cursor.sizes.sum()
    and @entry == title_at(ranks, @cursor.sizes, @cursor.position)
}

// Marks the title after a cursor, which has to have merged it.
pub fn Bookmark.new(take cursor: Cursor) -> Bookmark {
  claim identical(result.cursor, cursor)
  claim every ranks: Ranks {
    if cursor.is_true(ranks) { result.is_true(ranks) }
  }

  Bookmark { entry: cursor.entry(), cursor }
}

// `cursor` is just before the title.
pub fn Bookmark.of(entry: Entry, take cursor: Cursor) -> Bookmark {
  proved require cursor.cut.get(entry.catalog) == entry.index

  Bookmark { entry, cursor }
}

// Moves to a title that the cursor has merged.
pub fn Bookmark.move_to(edit self, position: Size) {
  claim @cursor.position == position and @cursor.sizes == (old @cursor).sizes
  claim @cursor.remembered() == (old @cursor).remembered()
  claim every ranks: Ranks {
    if (old self).is_true(ranks) { @is_true(ranks) }
  }

  @cursor.move_to(position)
  @entry = @cursor.entry()
}

// Marks the first title after a cursor, or else the last one before it. It's none if no title is
// shown.
pub fn nearest<C: Catalog>(catalogs: [C], bracket: Bracket, cursor: Cursor) -> Bookmark?
    fails C.Failure {
  spec ranks = ranks_of(catalogs)
  claim if succeeds { (result is none) == (cursor.sizes.sum() == 0) }
  claim if succeeds and result is some(mark) {
    mark.cursor.sizes == cursor.sizes
      and mark.cursor.position == min(cursor.position, cursor.sizes.sum() - 1)
      and mark.cursor.remembered() <= max_remembered(1)
  }

  claim if succeeds
      and result is some(mark)
      and cursor.is_true(ranks)
      and catalogs.size == cursor.sizes.size {
    mark.is_true(ranks)
  }

  position = try Size.of(min(cursor.position, cursor.sizes.sum() - 1))
  Bookmark.new(cursor.merged(catalogs, bracket, position, position, position + 1))
}

// Marks the first title, if any is shown.
pub fn first<C: Catalog>(catalogs: [C], bracket: Bracket, sizes: [Size]) -> Bookmark?
    fails C.Failure {
  nearest(catalogs, bracket, Cursor.new(sizes, List.filled(sizes.size, 0)))
}

// Marks a title as if only its own catalog were on, so the others aren't read.
pub fn alone<C: Catalog>(catalogs: [C], entry: Entry) -> Bookmark {
  spec ranks = ranks_of(catalogs)
  spec is_known = are_sorted(catalogs) and has_title(catalogs, entry.catalog, entry.index)
  claim result.entry == entry and result.cursor.remembered() == 0
  claim if is_known { result.is_true(ranks) }

  var sizes = List<Size>.filled(catalogs.size, 0), cut = List<Size>.filled(catalogs.size, 0)
  sizes[entry.catalog] = catalogs[entry.catalog].title_count()
  cut[entry.catalog] = entry.index
  proof if is_known { title_follows_its_cut(ranks, sizes, cut, entry) }

  Bookmark.of(entry, Cursor.new(sizes, cut))
}

// Marks the same title among the catalogs that are now on, or the nearest if it isn't shown.
pub fn Bookmark.after_switch<C: Catalog>(
  self,
  catalogs: [C],
  bracket: Bracket,
  sizes: [Size],
) -> Bookmark? fails C.Failure {
  spec ranks = ranks_of(catalogs)
  spec is_known = @is_true(ranks) and are_switched(ranks, sizes) and catalogs.size == sizes.size
  spec place = count_below(ranks, sizes, ranks.of(@entry.catalog, @entry.index))
  claim if succeeds { (result is none) == (sizes.sum() == 0) }
  claim if succeeds and result is some(mark) {
    mark.cursor.sizes == sizes
      and mark.cursor.position < sizes.sum()
      and mark.cursor.remembered() <= max(@cursor.remembered(), max_remembered(1))
  }

  claim if succeeds and @entry.catalog < sizes.size and @entry.index < sizes[@entry.catalog] {
    result is some(mark) and mark.entry == @entry
  }

  claim if succeeds and is_known and result is some(mark) {
    mark.is_true(ranks) and mark.cursor.position == min(place, sizes.sum() - 1)
  }

  cursor = @cursor.after_switch(catalogs, sizes, @cursor.position, @entry)
  if @entry.index < sizes[@entry.catalog] {
    proof if is_known { title_is_at_its_count(ranks, sizes, @entry) }

    Bookmark.of(@entry, cursor)
  } else {
    nearest(catalogs, bracket, cursor)
  }
}
