// Finds the position of a title or a key, and the cut at a position.

part of mergedlists

// Whether there's such a title, and its catalog is on.
pub fn Grid.shows(self, entry: Entry) -> Bool {
  claim if @is_sound() { result == @full_merge().has(entry) } by { @has_if_shown(entry) }

  entry.catalog < @sizes.size and entry.index < @sizes[entry.catalog]
}

// Returns a title's position, or none if it isn't shown.
pub fn Grid.position_of(self, entry: Entry) -> Size? fails C.Failure {
  claim if succeeds { (result is not none) == @shows(entry) }
  claim if succeeds and @is_sound() and result is some(position) {
    @full_merge().get(position) == entry
  }

  if not @shows(entry) { return none }
  @cut_before_shown(entry).sum()
}

// Returns the position of the first title whose key is at least this one, or `size` if there's no
// such title. It suits a jump to a letter.
pub fn Grid.position_of_key(self, key: C.Key) -> Size fails C.Failure {
  claim if succeeds and @is_sound() {
    result == @full_merge().count(entry => is_below(@catalogs, entry.catalog, entry.index, key))
  }

  ranges = @landmarks.around_key(@catalogs, @sizes, key)
  spec searched = ranges
  cut = selection.cut_before_key(@catalogs, ranges, key, 0)
  proof if @is_sound() {
    search_ends_at_key(@catalogs, @sizes, searched.low, searched.high, cut, key)
    @counts_lesser_keys(cut, key)
  }

  cut.sum()
}

// Returns how many titles each catalog has before a position, or none if that's not in 0..=size.
pub fn Grid.counts_before(self, position: Int) -> List<Size>? fails C.Failure {
  claim if succeeds { (result is not none) == (0 <= position <= @size) }
  claim if succeeds and @is_sound() and result is some(counts) {
    counts.size == @catalogs.size and every catalog, count in counts {
      count == @full_merge()[..position].count(entry => entry.catalog == catalog)
    }
  }

  claim before Cursor.merged(cursor, _, _, _, from, to) {
    from == position and to == position and @is_near(cursor, from, to)
  }

  if not (0 <= position <= @size) { return none }
  prove every catalog in 0..@sizes.size {
    if @is_sound() {
      counts_at(ranks_of(@catalogs), @sizes, position)[catalog]
        == @full_merge()[..position].count(entry => entry.catalog == catalog)
    }
  } by {
    @is_switched()
    counts_are_of_titles(ranks_of(@catalogs), @sizes, position, catalog)
  }

  @cursor_at(position, position, position).cut
}

fn Grid.cut_before_shown(self, entry: Entry) -> List<Size> fails C.Failure {
  proved require entry.catalog < @sizes.size and entry.index < @sizes[entry.catalog]
  spec ranks = ranks_of(@catalogs)
  claim if succeeds {
    result.get(entry.catalog) == entry.index and result.sum() < @size
  }

  claim if succeeds and @is_sound() {
    is_cut(ranks, @sizes, result) and title_at(ranks, @sizes, result.sum()) == entry
  }

  ranges = @landmarks.around_title(@sizes, entry)
  cut = selection.cut_before_title(@catalogs, ranges, entry)
  proof if @is_sound() { title_follows_its_cut(ranks, @sizes, cut, entry) }

  cut
}

// Returns a cursor at `position` that has merged start..end.
fn Grid.cursor_at(self, position: Size, start: Size, end: Size) -> Cursor fails C.Failure {
  proved require start <= position <= end <= @size
  spec ranks = ranks_of(@catalogs)
  claim if succeeds { result.position == position and result.sizes == @sizes }
  claim if succeeds { result.remembered() <= max_remembered(end - start) }
  claim if succeeds and @is_sound() { result.is_true(ranks) and result.covers(start, end) }

  claim before Cursor.merged(cursor, _, _, _, from, to) {
    from == start and to == end and @is_near(cursor, start, end)
  }

  // From this far away, a merge costs about as much as a search. In memory that cost is the keys
  // that are compared, and otherwise it's those that are read.
  reach = if C.is_in_memory { @sizes.size + 32 } else { 4 * @sizes.size }
  if @size > 0 and @focused is some(focused) and focused.cursor.distance_to(start, end) <= reach {
    return focused.cursor.merged(@catalogs, @bracket, position, start, end)
  }

  cut = if C.is_in_memory {
    ranges = @landmarks.around_position(@sizes, start)
    selection.cut_near(@catalogs, @bracket, ranges, start - reach, end + reach)
  } else {
    selection.cut_at(@catalogs, @bracket, Ranges.whole(@sizes), start)
  }

  Cursor.new(@sizes, cut).merged(@catalogs, @bracket, position, start, end)
}
