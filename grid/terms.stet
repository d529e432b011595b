// The terms that the grid's claims use. Nothing here is ever run.

part of mergedlists

// Whether its catalogs are sorted, and all that it has worked out is true of them. That's so of a
// new grid whose catalogs `are_sorted`, and every method keeps it so, unless a refresh brings one
// that isn't sorted. The prover can't read a claim on the type itself that calls a member of
// Catalog.
pub spec fn Grid.is_sound(self) -> Bool {
  are_sorted(@catalogs)
    and are_shown_sizes(@catalogs, @switches, @sizes)
    and @landmarks.are_true(ranks_of(@catalogs))
    and (@focused is none or (@focused is some(mark) and mark.is_true(ranks_of(@catalogs))))
}

// Every title that's shown, in the combined order. The grid's claims compare its answers with this.
pub spec fn Grid.full_merge(self) -> [Entry] { full_merge.full_merge(ranks_of(@catalogs), @sizes) }

// That list is sorted, and has just the titles of the catalogs that are on. So it has each once.
pub proof fn Grid.is_fully_merged(self) {
  require @is_sound()

  spec all = @full_merge()
  claim all.size == @size
  claim every later in 0..all.size {
    every earlier in 0..later { precedes(@catalogs, all[earlier], all[later]) }
  } by {
    @is_in_order(earlier, later)
  }

  claim every entry: Entry {
    all.has(entry)
      == (has_title(@catalogs, entry.catalog, entry.index) and @switches[entry.catalog])
  } by {
    @has_if_shown(entry)
  }
}

// How many shown titles come before a title, which needn't be shown itself.
pub spec fn Grid.count_before(self, entry: Entry) -> Int {
  @full_merge().count(other => precedes(@catalogs, other, entry))
}

// The same, with the title itself if it's shown.
pub spec fn Grid.count_through(self, entry: Entry) -> Int {
  @full_merge().count(other => not precedes(@catalogs, entry, other))
}

// Whether a page has as much of from..to as is in the full merge, or is none if that's nothing.
pub spec fn Grid.is_slice(self, page: Page?, from: Int, to: Int) -> Bool {
  (start, end) = (max(from, 0), min(to, @full_merge().size))
  found = page else return start >= end
  start < end
    and found.start == start
    and found.entries == @full_merge()[start..end]
    and @has_made(found)
}

// Where a page of `count` titles from `start` ends, if the full merge goes that far.
pub spec fn Grid.end_of(self, start: Int, count: Int, keeps_ties_together: Bool) -> Int {
  (all, end) = (@full_merge(), start + count)
  if not (keeps_ties_together and 0 <= start < end < all.size) { return end }
  end - left_off(@catalogs, all[start..end], all[end])
}

// Where a page of `count` titles up to `end` starts, if the full merge goes that far back.
pub spec fn Grid.start_of(self, end: Int, count: Int, keeps_ties_together: Bool) -> Int {
  (all, start) = (@full_merge(), end - count)
  if not (keeps_ties_together and 0 < start < end <= all.size) { return start }
  start + left_off(@catalogs, all[start..end], all[start - 1])
}

// Where a span's page starts.
spec fn Grid.page_start(self, span: Span) -> Int {
  if span.extra is :first {
    @start_of(span.end, span.end - span.start - 1, true)
  } else {
    span.start
  }
}

// Where it ends.
spec fn Grid.page_end(self, span: Span) -> Int {
  if span.extra is :last { @end_of(span.start, span.end - span.start - 1, true) } else { span.end }
}

// Whether it's sound, and a cursor is true of the catalogs that are on.
spec fn Grid.agrees_with(self, cursor: Cursor) -> Bool {
  @is_sound() and cursor.is_true(ranks_of(@catalogs)) and cursor.sizes == @sizes
}

// Whether a grid with these catalogs made it, whichever of them were on.
pub spec fn Page.is_from<C: Catalog>(self, catalogs: [C]) -> Bool {
  @cursor.is_true(ranks_of(catalogs))
    and @cursor.position == @start
    and @cursor.covers(@start, @start + @entries.size)
    and merge.are_merged(ranks_of(catalogs), @cursor.sizes, @start, :forward, @entries)
}

// Whether it made this page, and hasn't been refreshed since.
pub spec fn Grid.has_made(self, page: Page) -> Bool {
  page.edition == @edition and page.is_from(@catalogs)
}

// Whether it has been refreshed since it made this page.
pub spec fn Grid.is_newer_than(self, page: Page) -> Bool { page.edition < @edition }

// A jump only merges from a cut that's near its page, however far it goes. Each call that jumps to
// a position claims this.
spec fn Grid.is_near(self, cursor: Cursor, start: Int, end: Int) -> Bool {
  nearby = 4 * @catalogs.size + 32 + cursor.remembered()
  not @is_sound() or start - nearby <= cursor.position <= end + nearby
}

// The title that has the focus, or that had it last if no title is shown.
pub spec fn Grid.last_focused(self) -> Entry? { @focused?.entry }

// Whether the focus is on the first shown title that doesn't come before this one, or else on the
// last. With no title to start from it's on the first, and if none is shown it's remembered.
pub spec fn Grid.has_focus_from(self, title: Entry?) -> Bool {
  if @size == 0 { return @last_focused() == title }
  place = if title is some(entry) { @count_before(entry) } else { 0 }
  @focus() is some(focus) and focus.position == min(place, @size - 1)
}

// Whether its catalogs are those of the grid `before`, with just these changes.
pub spec fn Grid.has_contents(
  self,
  before: Grid<C>,
  replaced: [(Size, C)],
  added: [(C, Bool)],
) -> Bool {
  count = before.catalogs.size
  @catalogs.size == count + added.size
    and @switches == before.switches + added.map(addition => addition.1)
    and (every change in replaced {
      change.0 < count and identical(@catalogs[change.0], change.1)
    })
    and (every i, addition in added { identical(@catalogs[count + i], addition.0) })
    and every c, titles in before.catalogs {
      identical(@catalogs[c], titles) or replaced.any(change => change.0 == c)
    }
}

// Whether a position has a title of the grid `before`, or the nearest following one, or else the
// last.
pub spec fn Grid.follows(self, before: Grid<C>, title: Entry, position: Int) -> Bool {
  is_nearest(@catalogs, @full_merge(), position, keys_in(before.catalogs, title.catalog), title)
}

// Whether the focus has followed the title that had it last in the grid `before`. If none is shown,
// that title is remembered unless it's gone.
pub spec fn Grid.has_focus_after(self, before: Grid<C>) -> Bool {
  title = before.last_focused() else return @has_focus_from(none)
  if @focus() is some(focus) { return @follows(before, title, focus.position) }
  is_same_or_gone(@catalogs, @last_focused(), keys_in(before.catalogs, title.catalog), title)
}

// Whether this is where to redraw a page of the grid `before`.
pub spec fn Grid.redraws(self, before: Grid<C>, page: Page, start: Int) -> Bool {
  if before.focus() is some(had) and page.entries.find(had.entry) is some(slot) {
    @focus() is some(focus) and start == max(focus.position - slot, 0)
  } else {
    @follows(before, page.entries[0], start)
  }
}
