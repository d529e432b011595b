// Why each step of a walk goes from one cut to the next.

part of merge

pub spec fn sign_of(direction: Direction) -> Int {
  if direction is :forward { 1 } else { -1 }
}

// From a count to the index of the title that stands for its next block.
spec fn offset_of(direction: Direction, stride: Int) -> Int {
  if direction is :forward { stride - 1 } else { -1 }
}

spec fn limit_of(low: [Int], high: [Int], direction: Direction) -> [Int] {
  if direction is :forward { high } else { low }
}

spec fn is_within(index: Int, bound: Int, direction: Direction) -> Bool {
  (index < bound) == (direction is :forward)
}

pub spec fn is_on_blocks(low: [Int], high: [Int], cut: [Int], stride: Int) -> Bool {
  is_between(low, cut, high)
    and stride > 0
    and every c in 0..cut.size { is_aligned(cut[c] - low[c], stride) }
}

// Whether a title lies between the two sides of a cut.
pub spec fn is_at(
  ranks: Ranks,
  low: [Int],
  high: [Int],
  cut: [Int],
  stride: Int,
  entry: Entry,
) -> Bool {
  entry.catalog < high.size
    and entry.index < high[entry.catalog]
    and splits_at(ranks, low, high, cut, stride, ranks.of(entry.catalog, entry.index))
}

// Whether these are the titles that a full merge has next to a position.
pub spec fn are_merged(
  ranks: Ranks,
  sizes: [Int],
  position: Int,
  direction: Direction,
  entries: [Entry],
) -> Bool {
  every i, entry in entries {
    entry
      == title_at(ranks, sizes, if direction is :forward { position + i } else { position - 1 - i })
  }
}

spec fn is_head<C: Catalog>(
  catalogs: [C],
  catalog: Int,
  index: Int,
  bound: Int,
  direction: Direction,
  head: C.Key?,
) -> Bool {
  opaque

  key = head else return not is_within(index, bound, direction)
  is_within(index, bound, direction)
    and (not has_title(catalogs, catalog, index)
      or identical(key, keys_in(catalogs, catalog)[index]))
}

spec fn are_heads<C: Catalog>(
  catalogs: [C],
  limit: [Int],
  cut: [Int],
  direction: Direction,
  offset: Int,
  heads: [C.Key?],
) -> Bool {
  heads.size == cut.size and limit.size == cut.size and every c in 0..cut.size {
    is_head(catalogs, c, cut[c] + offset, limit[c], direction, heads[c])
  }
}

// Whether a catalog's next block comes before the others', in this direction.
spec fn is_first(
  ranks: Ranks,
  low: [Int],
  high: [Int],
  cut: [Int],
  direction: Direction,
  stride: Int,
  catalog: Int,
) -> Bool {
  is_between(low, cut, high) and 0 <= catalog < cut.size and match direction {
    :forward => cut[catalog] + stride <= high[catalog] and every d in 0..cut.size {
      if cut[d] + stride <= high[d] {
        ranks.of(catalog, cut[catalog] + stride - 1) <= ranks.of(d, cut[d] + stride - 1)
      }
    }
    :backward => cut[catalog] > low[catalog] and every d in 0..cut.size {
      if cut[d] > low[d] {
        ranks.of(d, cut[d] - 1) <= ranks.of(catalog, cut[catalog] - 1)
      }
    }
  }
}

spec fn moved(cut: [Int], direction: Direction, stride: Int, catalog: Int) -> [Int] {
  require 0 <= catalog < cut.size

  cut.with_item_at(
    catalog,
    if direction is :forward { cut[catalog] + stride } else { cut[catalog] - stride },
  )
}

proof fn is_at_limit<C: Catalog>(
  catalogs: [C],
  low: [Int],
  high: [Int],
  cut: [Int],
  direction: Direction,
  heads: [C.Key?],
  leader: Int,
) {
  spec limit = limit_of(low, high, direction)

  require is_between(low, cut, high)
  require are_heads(catalogs, limit, cut, direction, offset_of(direction, 1), heads)
  require 0 <= leader < heads.size and heads[leader] is none
  require every c in 0..heads.size { beats(heads, direction, leader, c) }

  claim cut == limit
}

proof fn winner_outranks<C: Catalog>(
  catalogs: [C],
  direction: Direction,
  heads: [C.Key?],
  c: Int,
  i: Int,
  bound: Int,
  d: Int,
  j: Int,
  other_bound: Int,
) {
  spec ranks = ranks_of(catalogs)

  require heads.size == catalogs.size
    and 0 <= c < heads.size
    and 0 <= d < heads.size
    and c != d
    and is_head(catalogs, c, i, bound, direction, heads[c])
    and is_head(catalogs, d, j, other_bound, direction, heads[d])
  require beats(heads, direction, c, d) or not are_sorted(catalogs)
  require is_within(j, other_bound, direction)
  require 0 <= i < ranks.count(c), 0 <= j < ranks.count(d)

  claim if direction is :forward {
    ranks.of(c, i) <= ranks.of(d, j)
  } else {
    ranks.of(d, j) <= ranks.of(c, i)
  }

  ranks_agree(catalogs, c, i, d, j)
}

proof fn winner_is_first<C: Catalog>(
  catalogs: [C],
  low: [Int],
  high: [Int],
  cut: [Int],
  direction: Direction,
  stride: Int,
  heads: [C.Key?],
  winner: Int,
) {
  spec ranks = ranks_of(catalogs)
  spec limit = limit_of(low, high, direction)
  spec offset = offset_of(direction, stride)

  require is_between(low, cut, high), fits(ranks, high), stride > 0, catalogs.size == cut.size
  require are_heads(catalogs, limit, cut, direction, offset, heads)
  require 0 <= winner < cut.size
    and winner < limit.size
    and is_within(cut[winner] + offset, limit[winner], direction)
  require if have_an_order(heads) {
    every c in 0..heads.size { beats(heads, direction, winner, c) }
  }

  claim is_first(ranks, low, high, cut, direction, stride, winner)

  // Sorted catalogs have no NaN, and in any others all ranks are equal.
  prove if are_sorted(catalogs) { have_an_order(heads) }
  rank = ranks.of(winner, cut[winner] + offset)
  prove every d in 0..cut.size {
    if d != winner and is_within(cut[d] + offset, limit[d], direction) {
      if direction is :forward {
        rank <= ranks.of(d, cut[d] + offset)
      } else {
        ranks.of(d, cut[d] + offset) <= rank
      }
    }
  } by {
    winner_outranks(
      catalogs,
      direction,
      heads,
      winner,
      cut[winner] + offset,
      limit[winner],
      d,
      cut[d] + offset,
      limit[d],
    )
  }
}

proof fn step_stays_on_blocks(
  low: [Int],
  high: [Int],
  cut: [Int],
  direction: Direction,
  stride: Int,
  catalog: Int,
) {
  require is_on_blocks(low, high, cut, stride)
  require 0 <= catalog < cut.size
    and catalog < limit_of(low, high, direction).size
    and is_within(
      cut[catalog] + offset_of(direction, stride),
      limit_of(low, high, direction)[catalog],
      direction,
    )
  claim is_on_blocks(low, high, moved(cut, direction, stride, catalog), stride)
}

proof fn step_keeps_a_cut(
  ranks: Ranks,
  low: [Int],
  high: [Int],
  cut: [Int],
  direction: Direction,
  stride: Int,
  entry: Entry,
) {
  require is_on_blocks(low, high, cut, stride), is_cut_within(ranks, low, high, cut, stride)
  require is_first(ranks, low, high, cut, direction, stride, entry.catalog)
  require entry.catalog < cut.size
    and entry.index == cut[entry.catalog] + offset_of(direction, stride)
  claim is_at(ranks, low, high, moved(cut, direction, stride, entry.catalog), stride, entry)
}

proof fn step_is_merged(
  ranks: Ranks,
  low: [Int],
  sizes: [Int],
  cut: [Int],
  direction: Direction,
  position: Int,
  earlier: [Entry],
  entry: Entry,
) {
  require can_merge(ranks, sizes), every count in low { count == 0 }
  require is_on_blocks(low, sizes, cut, 1), is_cut_within(ranks, low, sizes, cut, 1)
  require is_first(ranks, low, sizes, cut, direction, 1, entry.catalog)
  require entry.catalog < cut.size and entry.index == cut[entry.catalog] + offset_of(direction, 1)
  require are_merged(ranks, sizes, position, direction, earlier)
  require cut.sum()
    == if direction is :forward { position + earlier.size } else { position - earlier.size }
  claim are_merged(ranks, sizes, position, direction, earlier + [entry])

  if direction is :forward {
    next_is_merged(ranks, sizes, cut, entry.catalog)
  } else {
    next_is_merged(ranks, sizes, moved(cut, direction, 1, entry.catalog), entry.catalog)
  }
}
