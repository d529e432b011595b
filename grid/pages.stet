// Jumps to a page, and pages on from one.

part of mergedlists

// A slice of the combined order, with at least one title. Use it only with the grid it came from.
pub type Page {
  // The position that the first entry had when the page was made.
  pub readonly start: Size,
  pub readonly entries: List<Entry>,
  // It's just before the first entry.
  cursor: Cursor,
  // The edition that the grid had then.
  edition: Int,
}
  claim @entries.size > 0
  // What it keeps only grows with its own size.
  claim @cursor.remembered() <= max_remembered(@entries.size)

// Returns `count` titles from `start`, or fewer at the end. It's none if that gives no title.
//
// With `keeps_ties_together`, if its last title ties with the next one shown, it leaves that film's
// titles off its end. If that would leave it empty, it keeps them all.
pub fn Grid.page(self, start: Int, count: Size, keeps_ties_together: Bool = false) -> Page?
    fails C.Failure {
  claim if succeeds and start < 0 { result is none }
  claim if succeeds and start >= 0 and @is_sound() {
    @is_slice(result, start, @end_of(start, count, keeps_ties_together))
  }

  claim before Cursor.merged(cursor, _, _, _, from, to) {
    from == start and to <= start + count + Int(keeps_ties_together) and @is_near(cursor, from, to)
  }

  if not (0 <= start < @size) or count == 0 { return none }
  end = min(start + count, @size)
  if keeps_ties_together and end < @size {
    return @page_from(@cursor_at(start, start, end + 1), start, count, true)
  }

  @page_at(@cursor_at(start, start, end), end - start)
}

// Returns up to `count` titles that follow a page's last one, or none if there aren't any. If
// catalogs have been switched since, it still goes on from that title, and only searches those that
// have come on. It panics if the page `is_out_of_date`. `keeps_ties_together` is as for `page`.
pub fn Grid.page_after(self, page: Page, count: Size, keeps_ties_together: Bool = false) -> Page?
    fails C.Failure {
  spec from = @count_through(page.entries[page.entries.size - 1])
  spec is_known = @is_sound() and page.is_from(@catalogs)
  claim not @is_out_of_date(page)
  claim if succeeds and is_known {
    @is_slice(result, from, @end_of(from, count, keeps_ties_together))
  }

  @check_page(page)
  proof if is_known { @places_title_of(page, page.entries.size - 1) }
  end = page.start + page.entries.size
  if page.cursor.sizes == @sizes {
    return @page_from(page.cursor, end, count, keeps_ties_together)
  }

  cursor = page.cursor.after_switch(@catalogs, @sizes, end, page.entries[page.entries.size - 1])
  @page_from(cursor, cursor.position, count, keeps_ties_together)
}

// Like page_after, for the titles that lead up to a page's first one.
//
// With `keeps_ties_together`, if its first title ties with the previous one shown, it leaves that
// film's titles off its start. If that would leave it empty, it keeps them all.
pub fn Grid.page_before(self, page: Page, count: Size, keeps_ties_together: Bool = false) -> Page?
    fails C.Failure {
  spec to = @count_before(page.entries[0])
  spec is_known = @is_sound() and page.is_from(@catalogs)
  claim not @is_out_of_date(page)
  claim if succeeds and is_known {
    @is_slice(result, @start_of(to, count, keeps_ties_together), to)
  }

  @check_page(page)
  proof if is_known { @places_title_of(page, 0) }
  if page.cursor.sizes == @sizes {
    return @page_up_to(page.cursor, page.start, count, keeps_ties_together)
  }

  cursor = page.cursor.after_switch(@catalogs, @sizes, page.start, page.entries[0])
  @page_up_to(cursor, cursor.position, count, keeps_ties_together)
}

// Whether the grid has been refreshed since it made a page, and so would refuse it. It's also true
// if one of the page's catalogs is back on with another size, or of another grid's page, if the
// catalogs' number or sizes give that away.
pub fn Grid.is_out_of_date(self, page: Page) -> Bool {
  claim if @is_newer_than(page) { result }
  claim if @is_sound() and @has_made(page) { not result }

  page.edition != @edition or not @could_have_made(page)
}

// Whether a page could have come from these catalogs, as far as their number and sizes show. A
// switch only changes a size to 0 or from it, so a catalog with any other size has other contents.
fn Grid.could_have_made(self, page: Page) -> Bool {
  // A page of its own is never refused.
  claim if @is_sound() and page.is_from(@catalogs) { result }

  sizes = page.cursor.sizes
  sizes.size == @sizes.size and every catalog, size in sizes {
    size == @sizes[catalog] or size == 0 or @sizes[catalog] == 0
  }
}

// This isn't a `require`, since no caller could prove it, and so each would get a warning.
fn Grid.check_page(self, page: Page) {
  claim not @is_out_of_date(page)

  if @is_out_of_date(page) {
    panic("the page is from before a refresh, or from another grid")
  }
}

// Merges up to `count` titles from `start`, by going on from a cursor that's next to them.
fn Grid.page_from(
  self,
  cursor: Cursor,
  start: Size,
  count: Size,
  keeps_ties_together: Bool,
) -> Page? fails C.Failure {
  spec is_known = @is_sound() and cursor.is_true(ranks_of(@catalogs)) and cursor.sizes == @sizes
  claim if succeeds and is_known {
    @is_slice(result, start, @end_of(start, count, keeps_ties_together))
  }

  end = start + count
  if not keeps_ties_together or count == 0 or end >= @size {
    return @page_between(cursor, start, end)
  }

  wider = cursor.merged(@catalogs, @bracket, start, start, end + 1)
  proof if is_known { @has_in_order(start, end + 1) }
  @page_between(wider, start, start + ties.kept_from_start(@catalogs, wider.entries(count + 1)))
}

// The same, for the titles that lead up to `end`.
fn Grid.page_up_to(self, cursor: Cursor, end: Size, count: Size, keeps_ties_together: Bool) -> Page?
    fails C.Failure {
  spec is_known = @is_sound() and cursor.is_true(ranks_of(@catalogs)) and cursor.sizes == @sizes
  claim if succeeds and is_known and end <= @size {
    @is_slice(result, @start_of(end, count, keeps_ties_together), end)
  }

  start = end - count
  if not keeps_ties_together or count == 0 or start <= 0 {
    return @page_between(cursor, start, end)
  }

  wider = cursor.merged(@catalogs, @bracket, start - 1, start - 1, end)
  proof if is_known and end <= @size { @has_in_order(start - 1, end) }
  @page_between(wider, end - ties.kept_from_end(@catalogs, wider.entries(count + 1)), end)
}

// Merges as much of from..to as is in the grid, by going on from a cursor that's next to it.
fn Grid.page_between(self, cursor: Cursor, from: Int, to: Int) -> Page? fails C.Failure {
  spec is_known = @is_sound() and cursor.is_true(ranks_of(@catalogs)) and cursor.sizes == @sizes
  claim if succeeds and is_known { @is_slice(result, from, to) }

  (start, end) = (max(from, 0), min(to, @size))
  if start == end { return none }
  @page_at(cursor.merged(@catalogs, @bracket, start, start, end), end - start)
}

// Makes a page of the titles after a cursor, which has to have merged them.
fn Grid.page_at(self, take cursor: Cursor, count: Size) -> Page {
  proved require count > 0 and cursor.remembered() <= max_remembered(count)
  claim if cursor.is_true(ranks_of(@catalogs)) and cursor.sizes == @sizes {
    cursor.position + count <= @size and @is_slice(result, cursor.position, cursor.position + count)
  }

  Page { start: cursor.position, entries: cursor.entries(count), cursor, edition: @edition }
}
