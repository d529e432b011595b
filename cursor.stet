// A place in the combined order, which remembers what has been merged around it. So going back and
// forth over the same titles compares nothing.

part proofs/cursor

import ./catalog { Catalog, Entry }
import ./limits { max_remembered }
import ./merge
import ./proofs/cuts { is_between, is_cut, is_cut_below, splits_at, zeros }
import ./proofs/full_merge {
  can_merge, count_below, counts_are_a_cut, counts_at, counts_the_lower, next_is_merged,
  passes_through, rank_gives_position, takes_next, title_at,
}
import ./proofs/ranks { Ranks, ranks_of }
import ./selection { Ranges }
import ./tournament { Bracket }

// How many merged titles are kept on each side of those that were asked for. limits.stet caps it.
const margin = 80

// merge.stet says what a cut and `sizes` are.
pub type Cursor {
  // The sizes that it was made with. If catalogs are switched, it needs `after_switch`.
  pub readonly sizes: List<Size>,
  pub readonly cut: List<Size>,
  pub readonly position: Size,
  // The catalog of each title that's merged, in the combined order. The cut gives their indexes.
  order: List<Size>,
  // How many of those are before the cut.
  behind: Size,
}

// Whether its cut and its merged titles are those of a full merge of these catalogs.
pub spec fn Cursor.is_true(self, ranks: Ranks) -> Bool {
  are_switched(ranks, @sizes)
    and @behind <= @order.size
    and is_order(ranks, @sizes, @position - @behind, @order)
    and @cut == counts_at(ranks, @sizes, @position)
}

// How many merged titles it keeps.
pub spec fn Cursor.remembered(self) -> Int { @order.size }

// Whether it has merged every title in start..end.
pub spec fn Cursor.covers(self, start: Int, end: Int) -> Bool {
  @position - @behind <= start <= end <= @position - @behind + @order.size
}

pub fn Cursor.new(take sizes: List<Size>, take cut: List<Size>) -> Cursor {
  claim result.sizes == sizes and result.cut == cut and result.position == cut.sum()
  claim result.remembered() == 0 and result.covers(result.position, result.position)
  claim every ranks: Ranks {
    if are_switched(ranks, sizes) and is_cut(ranks, sizes, cut) { result.is_true(ranks) }
  } by {
    passes_through(ranks, sizes, cut)
  }

  Cursor { sizes, position: cut.sum(), cut, order: [], behind: 0 }
}

// The merged titles have the positions start()..end().
fn Cursor.start(self) -> Int { @position - @behind }
fn Cursor.end(self) -> Int { @start() + @order.size }

pub fn Cursor.has_merged(self, position: Size) -> Bool { @start() <= position < @end() }

// How many titles that aren't wanted would have to be merged to get to start..end.
pub fn Cursor.distance_to(self, start: Size, end: Size) -> Int {
  max(max(start - @end(), @start() - end), 0)
}

// Returns a cursor at `position` that has merged start..end, which has to include that.
pub fn Cursor.merged<C: Catalog>(
  self,
  catalogs: [C],
  bracket: Bracket,
  position: Size,
  start: Size,
  end: Size,
) -> Cursor fails C.Failure {
  require start <= position <= end
  spec ranks = ranks_of(catalogs)
  spec is_known = @is_true(ranks) and catalogs.size == @sizes.size and end <= @sizes.sum()
  claim if succeeds { result.position == position and result.sizes == @sizes }
  claim if succeeds and is_known { result.is_true(ranks) and result.covers(start, end) }
  claim if succeeds { result.remembered() <= max_remembered(end - start) }

  // How many titles are missing on each side.
  (before, after) = (max(@start() - start, 0), max(end - @end(), 0))
  var order = List<Size>()
  order.reserve_exact(before + @order.size + after)
  if before > 0 {
    proof if is_known { counts_are_a_cut(ranks, @sizes, @start()) }
    earlier = merge.titles_from(catalogs, bracket, @sizes, @cut_at(@start()), :backward, before)
    push_catalogs(edit order, earlier)
    order.reverse()
  }

  prove if is_known {
    order.size == before and is_order(ranks, @sizes, @start() - before, order)
  }

  proof if is_known { orders_join(ranks, @sizes, @start() - before, order, @order) }
  order.extend(@order)
  if after > 0 {
    proof if is_known { counts_are_a_cut(ranks, @sizes, @end()) }
    later = merge.titles_from(catalogs, bracket, @sizes, @cut_at(@end()), :forward, after)
    proof if is_known {
      orders_join(ranks, @sizes, @start() - before, order, later.map(entry => entry.catalog))
    }

    push_catalogs(edit order, later)
  }

  behind = before + @behind
  var moved = Cursor { sizes: @sizes, cut: @cut, position: @position, order, behind }
  prove if is_known { moved.is_true(ranks) and moved.covers(start, end) }
  moved.move_to(position)
  moved.keep_only(start - margin, end + margin)
  moved
}

inline fn push_catalogs(edit order: List<Size>, entries: [Entry]) {
  claim order == old order + entries.map(entry => entry.catalog)

  for entry in entries { order.push(entry.catalog) }
}

// Moves to `start`, and keeps only what it would if it had been asked for start..end.
pub fn Cursor.narrow_to(edit self, start: Size, end: Size) {
  require start <= end
  claim @position == start and @sizes == old @sizes
  claim @remembered() <= max_remembered(end - start)
  claim every ranks: Ranks {
    if (old self).is_true(ranks) { @is_true(ranks) }
  }

  @move_to(start)
  @keep_only(start - margin, end + margin)
  @order.shrink_to_fit()
}

// Forgets the merged titles outside start..end.
fn Cursor.keep_only(edit self, start: Int, end: Int) {
  proved require start <= @position <= end
  claim @position == old @position and @sizes == old @sizes and @remembered() <= end - start
  claim @start() == max((old self).start(), start) and @end() == min((old self).end(), end)
  claim every ranks: Ranks {
    if (old self).is_true(ranks) { @is_true(ranks) }
  }

  held = @order.size
  @order.truncate(end - @start())
  extra = max(start - @start(), 0)
  @order.remove_range(0, extra)
  @behind -= extra

  // A short page mustn't keep the memory of a long one that it came from.
  if 2 * @order.size < held { @order.shrink_to_fit() }
}

// Moves among the merged titles.
pub fn Cursor.move_to(edit self, position: Size) {
  claim @position == position and @sizes == old @sizes
  claim @start() == (old self).start() and @remembered() == (old self).remembered()
  claim every ranks: Ranks {
    if (old self).is_true(ranks) { @is_true(ranks) }
  }

  start = @start()
  behind = position - start
  shift(edit @cut, @order, @behind, behind, proof_only(@sizes), proof_only(start))
  @behind = behind
  @position = position
}

// Returns the cut at another position among the merged titles.
pub fn Cursor.cut_at(self, position: Size) -> List<Size> {
  claim if position == @position { result == @cut }
  claim every ranks: Ranks {
    if @is_true(ranks) { result == counts_at(ranks, @sizes, position) }
  }

  var cut = copy @cut
  start = @start()
  shift(edit cut, @order, @behind, position - start, proof_only(@sizes), proof_only(start))
  cut
}

// Moves a cut from before order[from] to before order[to], where order[0] is at the position
// `start`.
fn shift(
  edit cut: [Size],
  order: [Size],
  from: Size,
  to: Size,
  sizes: ProofOnly<List<Size>>,
  start: ProofOnly<Int>,
) {
  claim to <= order.size
  claim if from == to { cut == old cut }
  claim every ranks: Ranks {
    if is_at(ranks, sizes, start, order, from, old cut) {
      cut == counts_at(ranks, sizes, start + to)
    }
  }

  if from < to {
    for done, catalog in order[from..to] {
      proof order_gives_steps(sizes, start, order, from + done)
      cut[catalog] += 1
    }
  } else {
    for left, catalog in reverse order[to..from] {
      invariant every ranks: Ranks {
        if is_at(ranks, sizes, start, order, from, old cut) {
          cut == counts_at(ranks, sizes, start + to + left)
        }
      }

      proof order_gives_steps(sizes, start, order, to + left)
      cut[catalog] -= 1
    }
  }
}

// Returns the next title, which has to be merged.
pub fn Cursor.entry(self) -> Entry {
  claim @cut.get(result.catalog) == result.index
  claim every ranks: Ranks {
    if @is_true(ranks) {
      @position < @sizes.sum() and result == title_at(ranks, @sizes, @position)
    }
  }

  catalog = @order[@behind]
  proof order_gives_steps(@sizes, @start(), @order, @behind)
  Entry { catalog, index: @cut[catalog] }
}

// Returns the next `count` titles, which have to be merged.
pub fn Cursor.entries(self, count: Size) -> List<Entry> {
  claim result.size == count and @covers(@position, @position + count)
  claim every ranks: Ranks {
    if @is_true(ranks) { merge.are_merged(ranks, @sizes, @position, :forward, result) }
  }

  var cut = copy @cut, entries = List<Entry>()
  entries.reserve_exact(count)
  for done, catalog in @order[@behind..@behind + count] {
    invariant entries.size == done
    invariant every ranks: Ranks {
      if @is_true(ranks) {
        cut == counts_at(ranks, @sizes, @position + done)
          and merge.are_merged(ranks, @sizes, @position, :forward, entries)
      }
    }

    proof order_gives_steps(@sizes, @start(), @order, @behind + done)
    entries.push(Entry { catalog, index: cut[catalog] })
    cut[catalog] += 1
  }

  entries
}

// Returns a cursor at the same place as `position`, among catalogs that have other sizes now.
// `neighbor` is the title on either side of that place, even if its catalog is now off. Only the
// catalogs that have come on, or come back with another size, are searched. So usually nothing is
// read.
pub fn Cursor.after_switch<C: Catalog>(
  self,
  catalogs: [C],
  sizes: [Size],
  position: Size,
  neighbor: Entry,
) -> Cursor fails C.Failure {
  require neighbor.catalog < sizes.size
  spec ranks = ranks_of(catalogs)
  spec rank = ranks.of(neighbor.catalog, neighbor.index)
  spec is_known = @is_true(ranks)
    and @covers(position, position)
    and are_switched(ranks, sizes)
    and catalogs.size == sizes.size
  spec is_before =
    is_known and position < @sizes.sum() and neighbor == title_at(ranks, @sizes, position)
  spec is_after = is_known and position > 0 and neighbor == title_at(ranks, @sizes, position - 1)
  claim if succeeds {
    result.sizes == sizes and result.remembered() <= @remembered()
  }

  claim if succeeds {
    result.position == result.cut.sum() and is_between(zeros(sizes.size), result.cut, sizes)
  }

  claim if succeeds and position == @position {
    result.cut.get(neighbor.catalog) == min(@cut[neighbor.catalog], sizes[neighbor.catalog])
  }

  claim if succeeds and (is_before or is_after) { result.is_true(ranks) }
  claim if succeeds and is_before { result.position == count_below(ranks, sizes, rank) }
  claim if succeeds and is_after { result.position == count_below(ranks, sizes, rank + 1) }

  proof if is_before { rank_gives_position(ranks, @sizes, position) }
  proof if is_after { rank_gives_position(ranks, @sizes, position - 1) }
  spec bound = rank + Int(is_after)
  spec old_cut = counts_at(ranks, @sizes, position)
  if have_only_gone_off(@sizes, sizes) {
    shown = still_shown(@cut_at(position), sizes)
    proof if is_before or is_after { counts_the_lower(ranks, sizes, shown, bound) }

    return @filtered(sizes, position, shown)
  }

  ranges = carried_over(@cut_at(position), @sizes, sizes, neighbor.catalog)
  spec searched = ranges

  // The neighbor may be lost, so it's only read if there's something to search.
  cut = if ranges.low == ranges.high {
    take ranges.low
  } else {
    selection.cut_before_title(catalogs, ranges, neighbor)
  }

  proof if is_before or is_after {
    new_catalogs_join(ranks, @sizes, sizes, old_cut, searched, cut, neighbor, bound)
    counts_the_lower(ranks, sizes, cut, bound)
  }

  Cursor.new(sizes, cut)
}

// Whether each catalog has kept its size or is now off.
fn have_only_gone_off(old_sizes: [Size], sizes: [Size]) -> Bool {
  claim if old_sizes.size == sizes.size { result == is_fewer(old_sizes, sizes) }

  for catalog, size in sizes {
    if size != 0 and size != old_sizes[catalog] { return false }
  }

  true
}

// Returns a cut without the titles that are no longer shown.
fn still_shown(take cut: List<Size>, sizes: [Size]) -> List<Size> {
  require cut.size == sizes.size
  claim result.size == sizes.size
  claim every c, count in result { count == min((old cut)[c], sizes[c]) }

  for catalog, size in sizes { cut[catalog] = min(cut[catalog], size) }
  cut
}

// Returns ranges that hold a cut, now that the sizes have changed. A catalog's count is still known
// if its size is the same, or if it's the `own` catalog of a title that's next to the cut.
fn carried_over(cut: [Size], old_sizes: [Size], sizes: [Size], own: Size) -> Ranges {
  claim result.low.size == sizes.size
  claim every c in 0..sizes.size { is_carried_over(cut, old_sizes, sizes, own, result, c) }

  var ranges = Ranges.whole(sizes)
  for catalog, size in sizes {
    if catalog == own or size == old_sizes[catalog] { ranges.pin(catalog, min(cut[catalog], size)) }
  }

  ranges
}

// If no catalog has come on, the merged titles that are still shown are still neighbors. `cut` is
// the one at `position`, without the catalogs that have gone off.
fn Cursor.filtered(self, sizes: [Size], position: Size, take cut: List<Size>) -> Cursor {
  claim result.sizes == sizes and result.position == cut.sum()
  claim result.remembered() <= @remembered()
  claim every ranks: Ranks {
    if @is_true(ranks)
        and is_fewer(@sizes, sizes)
        and @covers(position, position)
        and cut == masked(counts_at(ranks, @sizes, position), sizes) {
      result.is_true(ranks)
    }
  } by {
    place_is_a_cut(ranks, @sizes, sizes, position)
    passes_through(ranks, sizes, cut)
    @stays_true_when_filtered(ranks, sizes, position)
  }

  Cursor {
    ..Cursor.new(sizes, cut),
    order: @order.filter(catalog => sizes[catalog] > 0),
    behind: @order[..position - @start()].count(catalog => sizes[catalog] > 0),
  }
}
