// What it means for some counts to be a cut, in terms of ranks. merge.stet says what a cut is.

import ../catalog { Catalog, Entry }
import ../order { is_below }
import ./ranks { Ranks }

pub spec fn zeros(count: Int) -> [Int] {
  opaque

  claim result.size == max(count, 0), every zero in result { zero == 0 }
  claim result.sum() == 0

  range_list(0, count).map(_ => 0)
}

pub spec fn is_between(low: [Int], cut: [Int], high: [Int]) -> Bool {
  low.size == cut.size
    and high.size == cut.size
    and every c in 0..cut.size { 0 <= low[c] <= cut[c] <= high[c] }
}

// Whether the catalogs have this many titles.
pub spec fn fits(ranks: Ranks, sizes: [Int]) -> Bool {
  (ranks.catalog_count() == 0 or ranks.catalog_count() == sizes.size)
    and every c in 0..sizes.size { 0 <= sizes[c] <= ranks.count(c) }
}

// Whether the catalogs are also sorted, so that no two titles have the same rank.
pub spec fn is_exact(ranks: Ranks, sizes: [Int]) -> Bool {
  fits(ranks, sizes) and ranks.catalog_count() == sizes.size
}

// Whether no title before the cut comes later than a title after it.
pub spec fn is_cut(ranks: Ranks, sizes: [Int], cut: [Int]) -> Bool {
  cut.size == sizes.size
    and fits(ranks, sizes)
    and (every c in 0..cut.size { 0 <= cut[c] <= sizes[c] })
    and every c in 0..cut.size {
      every d in 0..cut.size {
        if cut[c] > 0 and cut[d] < sizes[d] { ranks.of(c, cut[c] - 1) <= ranks.of(d, cut[d]) }
      }
    }
}

pub spec fn are_cuts(ranks: Ranks, sizes: [Int], low: [Int], high: [Int]) -> Bool {
  is_cut(ranks, sizes, low) and is_cut(ranks, sizes, high) and is_between(low, low, high)
}

// Like is_cut, among the titles from `low` to `high`, and with each catalog seen as blocks.
pub spec fn is_cut_within(ranks: Ranks, low: [Int], high: [Int], cut: [Int], stride: Int) -> Bool {
  is_between(low, cut, high) and fits(ranks, high) and every c in 0..cut.size {
    every d in 0..cut.size {
      if cut[c] > low[c] and cut[d] + stride <= high[d] {
        ranks.of(c, cut[c] - 1) <= ranks.of(d, cut[d] + stride - 1)
      }
    }
  }
}

// Whether it's such a cut, and a given rank lies between its two sides.
pub spec fn splits_at(
  ranks: Ranks,
  low: [Int],
  high: [Int],
  cut: [Int],
  stride: Int,
  rank: Int,
) -> Bool {
  is_between(low, cut, high)
    and fits(ranks, high)
    and (every c in 0..cut.size {
      if cut[c] > low[c] { ranks.of(c, cut[c] - 1) <= rank }
    })
    and every c in 0..cut.size {
      if cut[c] + stride <= high[c] { rank <= ranks.of(c, cut[c] + stride - 1) }
    }
}

// Whether a title's place is somewhere from `low` to `high`. The title needn't be shown.
pub spec fn surround(ranks: Ranks, sizes: [Int], low: [Int], high: [Int], entry: Entry) -> Bool {
  rank = ranks.of(entry.catalog, entry.index)
  low.size == sizes.size
    and high.size == sizes.size
    and fits(ranks, sizes)
    and entry.catalog < sizes.size
    and entry.index < ranks.count(entry.catalog)
    and low[entry.catalog] <= entry.index
    and high[entry.catalog] >= min(entry.index, sizes[entry.catalog])
    and (every c in 0..sizes.size { 0 <= low[c] <= sizes[c] and 0 <= high[c] <= sizes[c] })
    and (every c in 0..sizes.size {
      if low[c] > 0 { ranks.of(c, low[c] - 1) <= rank }
    })
    and every c in 0..sizes.size {
      if high[c] < sizes[c] { rank <= ranks.of(c, high[c]) }
    }
}

// Whether it's the cut just before a title, or where the title would be if it were shown.
pub spec fn is_cut_before(ranks: Ranks, sizes: [Int], cut: [Int], entry: Entry) -> Bool {
  surround(ranks, sizes, cut, cut, entry)
}

// Whether it counts just the titles whose ranks are less than a bound.
pub spec fn is_cut_below(ranks: Ranks, sizes: [Int], cut: [Int], bound: Int) -> Bool {
  cut.size == sizes.size and every c in 0..sizes.size {
    0 <= cut[c] <= sizes[c]
      and (cut[c] == 0 or ranks.of(c, cut[c] - 1) < bound)
      and (cut[c] == sizes[c] or bound <= ranks.of(c, cut[c]))
  }
}

// Whether the titles before `low` have lesser keys than this, and those from `high` on don't.
pub spec fn surround_key<C: Catalog>(
  catalogs: [C],
  sizes: [Int],
  low: [Int],
  high: [Int],
  key: C.Key,
) -> Bool {
  low.size == sizes.size and high.size == sizes.size and every c in 0..sizes.size {
    0 <= low[c] <= sizes[c]
      and 0 <= high[c] <= sizes[c]
      and (low[c] == 0 or is_below(catalogs, c, low[c] - 1, key))
      and (high[c] == sizes[c] or not is_below(catalogs, c, high[c], key))
  }
}

pub proof fn sums_in_order(low: [Int], high: [Int]) {
  require low.size == high.size, every c in 0..low.size { low[c] <= high[c] }
  decreases low.size
  claim low.sum() <= high.sum()
  claim if low.sum() == high.sum() {
    every c in 0..low.size { low[c] == high[c] }
  }

  if low.size > 0 { sums_in_order(low[..low.size - 1], high[..low.size - 1]) }
}

// Of two cuts, one has all that the other has before it.
pub proof fn cuts_in_order(ranks: Ranks, sizes: [Int], low: [Int], high: [Int]) {
  require is_exact(ranks, sizes), is_cut(ranks, sizes, low), is_cut(ranks, sizes, high)
  require low.sum() <= high.sum()
  claim every c in 0..sizes.size { low[c] <= high[c] }
}

pub proof fn cuts_are_unique(ranks: Ranks, sizes: [Int], cut: [Int], other: [Int]) {
  require is_exact(ranks, sizes), is_cut(ranks, sizes, cut), is_cut(ranks, sizes, other)
  require cut.sum() == other.sum()
  claim cut == other

  cuts_in_order(ranks, sizes, cut, other)
}

// Whether a count is a whole number of blocks.
pub spec fn is_aligned(count: Int, stride: Int) -> Bool {
  opaque

  claim if count == 0 or stride == 1 { result }

  count == 0 or (stride > 0 and count % stride == 0)
}

pub proof fn blocks_halve(count: Int, stride: Int) {
  require is_aligned(count, 2 * stride), count >= 0, stride > 0
  claim is_aligned(count, stride) and is_aligned(count + stride, stride)
}
