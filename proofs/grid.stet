// Turns what the other proofs say of ranks and cuts into the words of the grid's claims.

part of mergedlists

spec fn are_shown_sizes<C: Catalog>(catalogs: [C], switches: [Bool], sizes: [Int]) -> Bool {
  switches.size == sizes.size and every c, size in sizes {
    size == if switches[c] { keys_in(catalogs, c).size } else { 0 }
  }
}

spec fn is_shown_size<C: Catalog>(titles: C, is_on: Bool, size: Int) -> Bool {
  keys = titles.keys() else return true
  size == if is_on { keys.size } else { 0 }
}

proof fn Grid.is_switched(self) {
  claim if @is_sound() { are_switched(ranks_of(@catalogs), @sizes) }
}

proof fn Grid.is_in_order(self, earlier: Int, later: Int) {
  require @is_sound(), 0 <= earlier < later < @size

  spec first = @full_merge()[earlier]
  spec second = @full_merge()[later]
  claim precedes(@catalogs, first, second)

  rank_gives_position(ranks_of(@catalogs), @sizes, earlier)
  rank_gives_position(ranks_of(@catalogs), @sizes, later)
  ranks_rise(ranks_of(@catalogs), @sizes, earlier, later)
  ranks_agree(@catalogs, first.catalog, first.index, second.catalog, second.index)
}

proof fn Grid.has_in_order(self, start: Int, end: Int) {
  require @is_sound(), 0 <= start <= end <= @size
  claim ties.are_in_order(@catalogs, @full_merge()[start..end])

  @is_fully_merged()
}

proof fn Grid.has_if_shown(self, entry: Entry) {
  require @is_sound()
  claim @full_merge().has(entry)
    == (entry.catalog < @sizes.size and entry.index < @sizes[entry.catalog])

  ranks = ranks_of(@catalogs)
  if entry.catalog < @sizes.size and entry.index < @sizes[entry.catalog] {
    title_is_at_its_count(ranks, @sizes, entry)
  } else {
    prove every position, title in @full_merge() { title != entry } by {
      rank_gives_position(ranks, @sizes, position)
    }
  }
}

proof fn counts_by_rank<C: Catalog>(catalogs: [C], sizes: [Int], entry: Entry) {
  spec ranks = ranks_of(catalogs)
  spec rank = ranks.of(entry.catalog, entry.index)
  spec all = full_merge.full_merge(ranks, sizes)

  require are_sorted(catalogs),
    are_switched(ranks, sizes),
    has_title(catalogs, entry.catalog, entry.index)

  claim all.count(other => precedes(catalogs, other, entry)) == count_below(ranks, sizes, rank)
  claim all.count(other => not precedes(catalogs, entry, other))
    == count_below(ranks, sizes, rank + 1)

  prove every position, other in all {
    precedes(catalogs, other, entry) == (ranks.of(other.catalog, other.index) < rank)
      and precedes(catalogs, entry, other) == (rank < ranks.of(other.catalog, other.index))
  } by {
    rank_gives_position(ranks, sizes, position)
    ranks_agree(catalogs, other.catalog, other.index, entry.catalog, entry.index)
    ranks_agree(catalogs, entry.catalog, entry.index, other.catalog, other.index)
  }
}

internal proof fn Grid.places_title_of(self, page: Page, at: Int) {
  require @is_sound(), page.is_from(@catalogs), 0 <= at < page.entries.size

  spec ranks = ranks_of(@catalogs)
  spec entry = page.entries[at]
  spec rank = ranks.of(entry.catalog, entry.index)
  claim are_switched(ranks, @sizes) and has_title(@catalogs, entry.catalog, entry.index)
  claim entry == title_at(ranks, page.cursor.sizes, page.start + at)
  claim @count_before(entry) == count_below(ranks, @sizes, rank)
  claim @count_through(entry) == count_below(ranks, @sizes, rank + 1)
  claim if page.cursor.sizes == @sizes {
    @count_before(entry) == page.start + at and @count_through(entry) == page.start + at + 1
  }

  rank_gives_position(ranks, page.cursor.sizes, page.start + at)
  counts_by_rank(@catalogs, @sizes, entry)
}

proof fn search_ends_at_key<C: Catalog>(
  catalogs: [C],
  sizes: [Int],
  low: [Int],
  high: [Int],
  cut: [Int],
  key: C.Key,
) {
  require are_sorted(catalogs), are_switched(ranks_of(catalogs), sizes)
  require surround_key(catalogs, sizes, low, high, key), is_between(low, cut, high)
  require selection.are_narrowed(catalogs, low, high, cut, cut, key, 0)
  claim surround_key(catalogs, sizes, cut, cut, key)
}

proof fn Grid.counts_lesser_keys(self, cut: [Int], key: C.Key) {
  require @is_sound(), surround_key(@catalogs, @sizes, cut, cut, key)
  claim cut.sum()
    == @full_merge().count(entry => is_below(@catalogs, entry.catalog, entry.index, key))

  ranks = ranks_of(@catalogs)
  prove every c in 0..cut.size {
    every d in 0..cut.size {
      if cut[c] > 0 and cut[d] < @sizes[d] { ranks.of(c, cut[c] - 1) <= ranks.of(d, cut[d]) }
    }
  } by {
    lower_ranks_are_below(@catalogs, d, cut[d], c, cut[c] - 1, key)
  }

  prove every position, title in @full_merge() {
    is_below(@catalogs, title.catalog, title.index, key) == (position < cut.sum())
  } by {
    c = title.catalog
    counts_the_earlier(ranks, @sizes, cut, position)
    lower_ranks_are_below(@catalogs, c, title.index, c, cut[c] - 1, key)
    lower_ranks_are_below(@catalogs, c, cut[c], c, title.index, key)
  }

  first_ones_count(
    @full_merge(),
    entry => is_below(@catalogs, entry.catalog, entry.index, key),
    cut.sum(),
  )
}

internal proof fn Grid.counts_to_position(self, position: Int) {
  require @is_sound(), 0 <= position < @size

  spec entry = @full_merge()[position]
  claim @count_before(entry) == position and @count_through(entry) == position + 1

  rank_gives_position(ranks_of(@catalogs), @sizes, position)
  counts_by_rank(@catalogs, @sizes, entry)
}

// The titles that are counted are the first ones.
internal proof fn Grid.counts_split_it(self, entry: Entry) {
  require @is_sound(), has_title(@catalogs, entry.catalog, entry.index)
  claim every position, other in @full_merge() {
    precedes(@catalogs, other, entry) == (position < @count_before(entry))
      and precedes(@catalogs, entry, other) == (position >= @count_through(entry))
  } by {
    ranks = ranks_of(@catalogs)
    rank = ranks.of(entry.catalog, entry.index)
    counts_by_rank(@catalogs, @sizes, entry)
    rank_gives_position(ranks, @sizes, position)
    full_merge.lower_ranks_come_first(ranks, @sizes, rank, position)
    full_merge.lower_ranks_come_first(ranks, @sizes, rank + 1, position)
    ranks_agree(@catalogs, other.catalog, other.index, entry.catalog, entry.index)
    ranks_agree(@catalogs, entry.catalog, entry.index, other.catalog, other.index)
  }
}

// If an old title is still shown, no other is nearer to it.
internal proof fn Grid.same_title_is_nearest(self, old_keys: [C.Key], title: Entry, position: Int) {
  require @is_sound(), is_nearest(@catalogs, @full_merge(), position, old_keys, title)
  claim every at, entry in @full_merge() {
    if order.is_same_title(@catalogs, entry, old_keys, title) { at == position }
  } by {
    if position < at {
      nearest = @full_merge()[position]
      keys = keys_in(@catalogs, entry.catalog)
      @is_in_order(position, at)
      if nearest.catalog == entry.catalog and keys[nearest.index] == keys[entry.index] {
        follow.ties_rise(keys, nearest.index, entry.index)
      }
    }
  }
}

// If a film is on both sides of a page's end, it fills the page.
internal proof fn Grid.ends_between_films(self, start: Int, count: Int) {
  require @is_sound()

  spec all = @full_merge()
  spec end = @end_of(start, count, true)
  claim if 0 <= start < start + count < all.size {
    every inside in start..end {
      every outside in end..all.size {
        if are_tied(@catalogs, all[inside], all[outside]) {
          end == start + count
            and every at in start..end { are_tied(@catalogs, all[at], all[outside]) }
        }
      }
    }
  }

  if 0 <= start < start + count < all.size {
    next = all[start + count]
    last = all[start..start + count].find_last_where(entry => not are_tied(@catalogs, entry, next))
    kept = (last else -1) + 1
    @has_in_order(0, @size)
    ties.last_ones_tie(@catalogs, all[start..start + count + 1], kept)
    prove every inside in start..end {
      every outside in end..all.size {
        if are_tied(@catalogs, all[inside], all[outside]) {
          are_tied(@catalogs, all[end - 1], all[end])
            and are_tied(@catalogs, all[end], all[outside])
        }
      }
    } by {
      ties.tie_has_no_gap(@catalogs, all, inside, end - 1, outside)
    }
  }
}

// So it does if it's on both sides of the page's start.
internal proof fn Grid.starts_between_films(self, end: Int, count: Int) {
  require @is_sound()

  spec all = @full_merge()
  spec start = @start_of(end, count, true)
  claim if 0 < end - count < end <= all.size {
    every inside in start..end {
      every outside in 0..start {
        if are_tied(@catalogs, all[inside], all[outside]) {
          start == end - count
            and every at in start..end { are_tied(@catalogs, all[at], all[outside]) }
        }
      }
    }
  }

  if 0 < end - count < end <= all.size {
    previous = all[end - count - 1]
    tied =
      all[end - count..end].find_where(entry => not are_tied(@catalogs, entry, previous)) else count
    @has_in_order(0, @size)
    ties.first_ones_tie(@catalogs, all[end - count - 1..end], tied)
    prove every inside in start..end {
      every outside in 0..start {
        if are_tied(@catalogs, all[inside], all[outside]) {
          are_tied(@catalogs, all[start - 1], all[start])
            and are_tied(@catalogs, all[start - 1], all[outside])
        }
      }
    } by {
      ties.tie_has_no_gap(@catalogs, all, outside, start - 1, inside)
    }
  }
}
