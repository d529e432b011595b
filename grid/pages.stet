// Jumps to a page, and pages on from one.

part of mergedlists

// A slice of the combined order, with at least one title. Use it only with the grid it came from.
pub type Page {
  // The position that the first entry had when the page was made.
  pub readonly start: Size,
  pub readonly entries: List<Entry>,
  // It's just before the first entry.
  cursor: Cursor,
  // The edition that the grid had then.
  edition: Int,
}
  claim @entries.size > 0
  // What it keeps only grows with its own size.
  claim @cursor.remembered() <= max_remembered(@entries.size)

// Returns `count` titles from `start`, or fewer at the end. It's none if that gives no title.
//
// With `keeps_ties_together`, if its last title ties with the next one shown, it leaves that film's
// titles off its end. If that would leave it empty, it keeps them all.
pub fn Grid.page(self, start: Int, count: Size, keeps_ties_together: Bool = false) -> Page?
    fails C.Failure {
  claim if succeeds and start < 0 { result is none }
  claim if succeeds and start >= 0 and @is_sound() {
    @is_slice(result, start, @end_of(start, count, keeps_ties_together))
  }

  claim before Cursor.merged(cursor, _, _, _, from, to) {
    from == start and to <= start + count + Int(keeps_ties_together) and @is_near(cursor, from, to)
  }

  if not (0 <= start < @size) { return none }
  span = try @span_from(start, count, keeps_ties_together)
  @page_of_merged(@cursor_at(span.start, span.start, span.end), span)
}

// Returns up to `count` titles that follow a page's last one, or none if there aren't any. If
// catalogs have been switched since, it still goes on from that title, and only searches those that
// have come on. It panics if the page `is_out_of_date`. `keeps_ties_together` is as for `page`.
pub fn Grid.page_after(self, page: Page, count: Size, keeps_ties_together: Bool = false) -> Page?
    fails C.Failure {
  spec from = @count_through(page.entries[page.entries.size - 1])
  spec is_known = @is_sound() and page.is_from(@catalogs)
  claim not @is_out_of_date(page)
  claim if succeeds and is_known {
    @is_slice(result, from, @end_of(from, count, keeps_ties_together))
  }

  @check_page(page)
  proof if is_known { @places_title_of(page, page.entries.size - 1) }
  end = page.start + page.entries.size
  if page.cursor.sizes == @sizes {
    return @merge_page(page.cursor, try @span_from(end, count, keeps_ties_together))
  }

  cursor = page.cursor.after_switch(@catalogs, @sizes, end, page.entries[page.entries.size - 1])
  @merge_page(cursor, try @span_from(cursor.position, count, keeps_ties_together))
}

// Like page_after, for the titles that lead up to a page's first one.
//
// With `keeps_ties_together`, if its first title ties with the previous one shown, it leaves that
// film's titles off its start. If that would leave it empty, it keeps them all.
pub fn Grid.page_before(self, page: Page, count: Size, keeps_ties_together: Bool = false) -> Page?
    fails C.Failure {
  spec to = @count_before(page.entries[0])
  spec is_known = @is_sound() and page.is_from(@catalogs)
  claim not @is_out_of_date(page)
  claim if succeeds and is_known {
    @is_slice(result, @start_of(to, count, keeps_ties_together), to)
  }

  @check_page(page)
  proof if is_known { @places_title_of(page, 0) }
  if page.cursor.sizes == @sizes {
    return @merge_page(page.cursor, try span_up_to(page.start, count, keeps_ties_together))
  }

  cursor = page.cursor.after_switch(@catalogs, @sizes, page.start, page.entries[0])
  @merge_page(cursor, try span_up_to(cursor.position, count, keeps_ties_together))
}

// Whether the grid has been refreshed since it made a page, and so would refuse it. It's also true
// if one of the page's catalogs is back on with another size, or of another grid's page, if the
// catalogs' number or sizes give that away.
pub fn Grid.is_out_of_date(self, page: Page) -> Bool {
  claim if @is_newer_than(page) { result }
  claim if @is_sound() and @has_made(page) { not result }

  page.edition != @edition or not @could_have_made(page)
}

// Whether a page could have come from these catalogs, as far as their number and sizes show. A
// catalog keeps its size while it's on. So if one shows titles both then and now, but not as many,
// either it has come back on with another size or the page is another grid's.
fn Grid.could_have_made(self, page: Page) -> Bool {
  // A page of its own is never refused.
  claim if @is_sound() and page.is_from(@catalogs) { result }

  sizes = page.cursor.sizes
  sizes.size == @sizes.size and every catalog, size in sizes {
    size == @sizes[catalog] or size == 0 or @sizes[catalog] == 0
  }
}

// This isn't a `require`, since no caller could prove it, and so each would get a warning.
fn Grid.check_page(self, page: Page) {
  claim not @is_out_of_date(page)

  if @is_out_of_date(page) {
    panic("the page is from before a refresh, or from another grid")
  }
}

// The positions that have to be merged for a page. To keep ties together, its first or last title
// is an extra one beyond the page, which shows whether a film goes on past that edge.
type Span { start: Size, end: Size, extra: Extra = :neither }
  where end - start > Int(extra is not :neither)

type Extra = first | last | neither

fn Span.size(self) -> Size { @end - @start }

// Returns the span for up to `count` titles from `start`, or none if that gives no title.
fn Grid.span_from(self, start: Size, count: Size, keeps_ties_together: Bool) -> Span? {
  end = min(start + count, @size)
  if start == end { return none }
  if keeps_ties_together and end < @size { return Span { start, end: end + 1, extra: :last } }
  Span { start, end }
}

// The same, for the titles that lead up to `end`.
fn span_up_to(end: Size, count: Size, keeps_ties_together: Bool) -> Span? {
  start = max(end - count, 0)
  if start == end { return none }
  if keeps_ties_together and start > 0 { return Span { start: start - 1, end, extra: :first } }
  Span { start, end }
}

// Merges a span by going on from a cursor that's next to it, and makes its page.
fn Grid.merge_page(self, cursor: Cursor, span: Span) -> Page fails C.Failure {
  claim if succeeds and @agrees_with(cursor) and span.end <= @size {
    @is_slice(result, @page_start(span), @page_end(span))
  }

  @page_of_merged(cursor.merged(@catalogs, @bracket, span.start, span.start, span.end), span)
}

// Makes a span's page from a cursor that has merged the span, and is at its start.
fn Grid.page_of_merged(self, take cursor: Cursor, span: Span) -> Page fails C.Failure {
  proved require cursor.position == span.start
  proved require cursor.remembered() <= max_remembered(span.size())
  claim if succeeds and @agrees_with(old cursor) {
    @is_slice(result, @page_start(span), @page_end(span))
  }

  count = @trim_to_keep_ties(edit cursor, span)
  Page { start: cursor.position, entries: cursor.entries(count), cursor, edition: @edition }
}

// Leaves off a span's extra title, and the film that it's part of unless that fills the page. The
// cursor goes from the span's start to the page's, and this returns how many titles are left.
fn Grid.trim_to_keep_ties(self, edit cursor: Cursor, span: Span) -> Size fails C.Failure {
  spec is_known = @agrees_with(old cursor)
  proved require cursor.position == span.start
  proved require cursor.remembered() <= max_remembered(span.size())
  claim if succeeds { result > 0 and cursor.remembered() <= max_remembered(result) }
  claim if succeeds and is_known {
    @agrees_with(cursor)
      and cursor.position == @page_start(span)
      and cursor.position + result == @page_end(span)
  }

  proof if is_known and span.end <= @size { @has_in_order(span.start, span.end) }
  (start, end) = match span.extra {
    :neither => return span.size()
    :first => (span.end - ties.kept_from_end(@catalogs, cursor.entries(span.size())), span.end)
    :last => (span.start, span.start + ties.kept_from_start(@catalogs, cursor.entries(span.size())))
  }

  cursor.narrow_to(start, end)
  end - start
}
