// Why a cursor's list of catalogs is enough to give its titles and its cuts.

part of cursor

// Whether the catalogs are sorted, and each takes part with all its titles or with none.
pub spec fn are_switched(ranks: Ranks, sizes: [Int]) -> Bool {
  can_merge(ranks, sizes)
    and every c in 0..sizes.size { sizes[c] == 0 or sizes[c] == ranks.count(c) }
}

// Whether these are the catalogs of a full merge's titles, from the position `start` on.
spec fn is_order(ranks: Ranks, sizes: [Int], start: Int, order: [Int]) -> Bool {
  0 <= start
    and start + order.size <= sizes.sum()
    and every i, catalog in order { catalog == title_at(ranks, sizes, start + i).catalog }
}

// Whether they are, and this is the cut before order[at].
spec fn is_at(ranks: Ranks, sizes: [Int], start: Int, order: [Int], at: Int, cut: [Int]) -> Bool {
  can_merge(ranks, sizes)
    and is_order(ranks, sizes, start, order)
    and cut == counts_at(ranks, sizes, start + at)
}

proof fn orders_join(ranks: Ranks, sizes: [Int], start: Int, first: [Int], second: [Int]) {
  require is_order(ranks, sizes, start, first), is_order(ranks, sizes, start + first.size, second)
  claim is_order(ranks, sizes, start, first + second)
}

proof fn order_gives_steps(sizes: [Int], start: Int, order: [Int], at: Int) {
  require 0 <= at < order.size
  claim every ranks: Ranks {
    if can_merge(ranks, sizes) and is_order(ranks, sizes, start, order) {
      cut = counts_at(ranks, sizes, start + at)
      title = title_at(ranks, sizes, start + at)
      title.catalog == order[at]
        and title.catalog < cut.size
        and title.index == cut[order[at]]
        and counts_at(ranks, sizes, start + at + 1) == cut.with_item_at(order[at], title.index + 1)
    }
  } by {
    takes_next(ranks, sizes, start + at)
  }
}

// A cut without the catalogs that are now off.
spec fn masked(cut: [Int], sizes: [Int]) -> [Int] {
  opaque

  claim result.size == cut.size
  claim every c, count in result {
    count == if is_on(sizes, c) { cut[c] } else { 0 }
  }

  range_list(0, cut.size).map(c => if is_on(sizes, c) { cut[c] } else { 0 })
}

spec fn is_on(sizes: [Int], catalog: Int) -> Bool {
  0 <= catalog < sizes.size and sizes[catalog] > 0
}

// Whether no catalog has come on.
spec fn is_fewer(sizes: [Int], fewer: [Int]) -> Bool {
  fewer.size == sizes.size and every c in 0..sizes.size { fewer[c] == 0 or fewer[c] == sizes[c] }
}

// Whether catalog c's range is its old count if that's still known, and otherwise all of it.
spec fn is_carried_over(
  cut: [Int],
  old_sizes: [Int],
  sizes: [Int],
  own: Int,
  ranges: Ranges,
  c: Int,
) -> Bool {
  if not (0 <= c < min(sizes.size, ranges.low.size)) { return false }
  if c == own or old_sizes.get(c) == sizes[c] {
    c < cut.size and ranges.low[c] == min(cut[c], sizes[c]) and ranges.high[c] == ranges.low[c]
  } else {
    ranges.low[c] == 0 and ranges.high[c] == sizes[c]
  }
}

proof fn new_catalogs_join(
  ranks: Ranks,
  old_sizes: [Int],
  sizes: [Int],
  old_cut: [Int],
  ranges: Ranges,
  cut: [Int],
  neighbor: Entry,
  bound: Int,
) {
  spec rank = ranks.of(neighbor.catalog, neighbor.index)

  require are_switched(ranks, old_sizes), are_switched(ranks, sizes), rank <= bound <= rank + 1
  require neighbor.catalog < old_sizes.size and neighbor.index < old_sizes[neighbor.catalog]
  require is_cut_below(ranks, old_sizes, old_cut, bound)
  require every c in 0..sizes.size {
    is_carried_over(old_cut, old_sizes, sizes, neighbor.catalog, ranges, c)
  }

  require splits_at(ranks, ranges.low, ranges.high, cut, 1, rank)

  claim is_cut_below(ranks, sizes, cut, bound)
}

// Where a position is after some catalogs go off.
spec fn place(ranks: Ranks, sizes: [Int], fewer: [Int], position: Int) -> Int {
  masked(counts_at(ranks, sizes, position), fewer).sum()
}

proof fn place_is_a_cut(ranks: Ranks, sizes: [Int], fewer: [Int], position: Int) {
  require can_merge(ranks, sizes), is_fewer(sizes, fewer), 0 <= position <= sizes.sum()
  claim can_merge(ranks, fewer)
    and is_cut(ranks, fewer, masked(counts_at(ranks, sizes, position), fewer))
  claim 0 <= place(ranks, sizes, fewer, position) <= fewer.sum()
}

proof fn next_place(ranks: Ranks, sizes: [Int], fewer: [Int], position: Int) {
  require can_merge(ranks, sizes), is_fewer(sizes, fewer), 0 <= position < sizes.sum()

  spec title = title_at(ranks, sizes, position)
  spec here = place(ranks, sizes, fewer, position)
  claim place(ranks, sizes, fewer, position + 1) == here + Int(is_on(fewer, title.catalog))
  claim if is_on(fewer, title.catalog) { title_at(ranks, fewer, here).catalog == title.catalog }

  cut = masked(counts_at(ranks, sizes, position), fewer)
  next = masked(counts_at(ranks, sizes, position + 1), fewer)
  takes_next(ranks, sizes, position)
  place_is_a_cut(ranks, sizes, fewer, position)
  if is_on(fewer, title.catalog) {
    next_is_merged(ranks, fewer, cut, title.catalog)
    prove next == cut.with_item_at(title.catalog, title.index + 1)
  }
}

proof fn filtered_order(ranks: Ranks, sizes: [Int], fewer: [Int], start: Int, order: [Int]) {
  require can_merge(ranks, sizes), is_fewer(sizes, fewer), is_order(ranks, sizes, start, order)
  decreases order.size

  spec shown = order.filter(catalog => is_on(fewer, catalog))
  spec first = place(ranks, sizes, fewer, start)
  claim place(ranks, sizes, fewer, start + order.size) == first + shown.size
  claim is_order(ranks, fewer, first, shown)

  place_is_a_cut(ranks, sizes, fewer, start + order.size)
  if order.size > 0 {
    last = order.size - 1
    filtered_order(ranks, sizes, fewer, start, order[..last])
    next_place(ranks, sizes, fewer, start + last)
  }
}

proof fn Cursor.stays_true_when_filtered(self, ranks: Ranks, fewer: [Int], position: Int) {
  require @is_true(ranks), is_fewer(@sizes, fewer), @covers(position, position)

  spec shown = @order.filter(catalog => is_on(fewer, catalog))
  spec behind = @order[..position - (@position - @behind)].count(catalog => is_on(fewer, catalog))
  claim behind <= shown.size
  claim is_order(ranks, fewer, place(ranks, @sizes, fewer, position) - behind, shown)

  start = @position - @behind
  filtered_order(ranks, @sizes, fewer, start, @order)
  filtered_order(ranks, @sizes, fewer, start, @order[..position - start])
}
