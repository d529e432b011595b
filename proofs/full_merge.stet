// A plain merge, which takes the first of the catalogs' next titles again and again. The lemmas
// show that it's sorted and has each title once, and that any cut is one that it goes through.

import ../catalog { Entry }
import ./cuts {
  cuts_are_unique, cuts_in_order, is_cut, is_cut_before, is_cut_below, is_exact, zeros,
}
import ./ranks { Ranks }

// Whether a catalog's next title comes before the others'.
pub spec fn is_next(ranks: Ranks, sizes: [Int], cut: [Int], catalog: Int) -> Bool {
  cut.size == sizes.size
    and 0 <= catalog < cut.size
    and cut[catalog] < sizes[catalog]
    and every d in 0..cut.size {
      if cut[d] < sizes[d] { ranks.of(catalog, cut[catalog]) <= ranks.of(d, cut[d]) }
    }
}

// Which of the first `count` catalogs has the next title, or -1 if they're all used up.
spec fn next_among(ranks: Ranks, sizes: [Int], cut: [Int], count: Int) -> Int {
  require cut.size == sizes.size, 0 <= count <= cut.size
  decreases count
  claim -1 <= result < count, if result >= 0 { cut[result] < sizes[result] }
  claim every d in 0..count {
    if cut[d] < sizes[d] {
      result >= 0 and ranks.of(result, cut[result]) <= ranks.of(d, cut[d])
    }
  }

  if count == 0 { return -1 }
  (best, last) = (next_among(ranks, sizes, cut, count - 1), count - 1)
  if cut[last] >= sizes[last] { return best }
  if best >= 0 and ranks.of(best, cut[best]) <= ranks.of(last, cut[last]) { best } else { last }
}

// How many titles of each catalog the merge has taken after `position` steps.
pub spec fn counts_at(ranks: Ranks, sizes: [Int], position: Int) -> [Int] {
  opaque

  decreases max(position, 0)
  claim result.size == sizes.size

  if position <= 0 { return zeros(sizes.size) }
  cut = counts_at(ranks, sizes, position - 1)
  catalog = next_among(ranks, sizes, cut, sizes.size)
  if catalog < 0 { cut } else { cut.with_item_at(catalog, cut[catalog] + 1) }
}

// The title that it takes next.
pub spec fn title_at(ranks: Ranks, sizes: [Int], position: Int) -> Entry {
  opaque

  cut = counts_at(ranks, sizes, position)
  catalog = next_among(ranks, sizes, cut, sizes.size)
  if not (0 <= catalog <= 1 << 56 and 0 <= cut[catalog] <= 1 << 56) {
    return Entry { catalog: 0, index: 0 }
  }

  Entry { catalog: Size(catalog), index: Size(cut[catalog]) }
}

// Whether there's a merge of these, which needs an Entry to be able to name each title.
pub spec fn can_merge(ranks: Ranks, sizes: [Int]) -> Bool {
  is_exact(ranks, sizes) and sizes.size <= 1 << 56 and every size in sizes { size <= 1 << 56 }
}

pub proof fn counts_are_a_cut(ranks: Ranks, sizes: [Int], position: Int) {
  require can_merge(ranks, sizes), 0 <= position <= sizes.sum()
  decreases position
  claim is_cut(ranks, sizes, counts_at(ranks, sizes, position))
  claim counts_at(ranks, sizes, position).sum() == position

  if position > 0 { counts_are_a_cut(ranks, sizes, position - 1) }
}

// One step of the merge.
pub proof fn takes_next(ranks: Ranks, sizes: [Int], position: Int) {
  require can_merge(ranks, sizes), 0 <= position < sizes.sum()

  spec cut = counts_at(ranks, sizes, position)
  spec title = title_at(ranks, sizes, position)
  claim is_next(ranks, sizes, cut, title.catalog) and title.index == cut[title.catalog]
  claim counts_at(ranks, sizes, position + 1) == cut.with_item_at(title.catalog, title.index + 1)

  counts_are_a_cut(ranks, sizes, position)
}

// However a cut was found, the merge goes through it.
pub proof fn passes_through(ranks: Ranks, sizes: [Int], cut: [Int]) {
  require can_merge(ranks, sizes), is_cut(ranks, sizes, cut)
  claim 0 <= cut.sum() <= sizes.sum() and cut == counts_at(ranks, sizes, cut.sum())

  counts_are_a_cut(ranks, sizes, cut.sum())
  cuts_are_unique(ranks, sizes, cut, counts_at(ranks, sizes, cut.sum()))
}

pub proof fn next_is_merged(ranks: Ranks, sizes: [Int], cut: [Int], catalog: Int) {
  require can_merge(ranks, sizes), is_cut(ranks, sizes, cut), is_next(ranks, sizes, cut, catalog)

  spec title = title_at(ranks, sizes, cut.sum())
  claim 0 <= cut.sum() < sizes.sum() and title.catalog == catalog and title.index == cut[catalog]

  passes_through(ranks, sizes, cut)
  ranks.differ(catalog, cut[catalog], title.catalog, title.index)
}

// The titles that a cut counts are those that the merge has before it.
pub proof fn counts_the_earlier(ranks: Ranks, sizes: [Int], cut: [Int], position: Int) {
  require can_merge(ranks, sizes), is_cut(ranks, sizes, cut), 0 <= position < sizes.sum()

  spec title = title_at(ranks, sizes, position)
  claim title.catalog < sizes.size and title.index < sizes[title.catalog]
  claim (title.index < cut[title.catalog]) == (position < cut.sum())

  takes_next(ranks, sizes, position)
  if position < cut.sum() {
    counts_are_a_cut(ranks, sizes, position + 1)
    cuts_in_order(ranks, sizes, counts_at(ranks, sizes, position + 1), cut)
  } else {
    counts_are_a_cut(ranks, sizes, position)
    cuts_in_order(ranks, sizes, cut, counts_at(ranks, sizes, position))
  }
}

pub proof fn title_follows_its_cut(ranks: Ranks, sizes: [Int], cut: [Int], entry: Entry) {
  require can_merge(ranks, sizes), is_cut_before(ranks, sizes, cut, entry)
  claim is_cut(ranks, sizes, cut)
  claim if entry.index < sizes[entry.catalog] {
    0 <= cut.sum() < sizes.sum() and title_at(ranks, sizes, cut.sum()) == entry
  }

  if entry.index < sizes[entry.catalog] { next_is_merged(ranks, sizes, cut, entry.catalog) }
}

pub spec fn full_merge(ranks: Ranks, sizes: [Int]) -> [Entry] {
  opaque

  claim result.size == max(sizes.sum(), 0)
  claim every position, entry in result { entry == title_at(ranks, sizes, position) }

  range_list(0, sizes.sum()).map(position => title_at(ranks, sizes, position))
}

// How many of its titles have ranks that are less than a bound.
pub spec fn count_below(ranks: Ranks, sizes: [Int], bound: Int) -> Int {
  opaque

  full_merge(ranks, sizes).count(entry => ranks.of(entry.catalog, entry.index) < bound)
}

pub proof fn first_ones_count(entries: [Entry], passes: fn(Entry) -> Bool, count: Int) {
  require 0 <= count <= entries.size, every i, entry in entries { passes(entry) == (i < count) }
  decreases entries.size
  claim entries.count(passes) == count

  if entries.size > 0 {
    first_ones_count(entries[..entries.size - 1], passes, min(count, entries.size - 1))
  }
}

pub proof fn counts_the_lower(ranks: Ranks, sizes: [Int], cut: [Int], bound: Int) {
  require can_merge(ranks, sizes), is_cut_below(ranks, sizes, cut, bound)
  claim is_cut(ranks, sizes, cut) and cut.sum() == count_below(ranks, sizes, bound)

  prove every position, title in full_merge(ranks, sizes) {
    (ranks.of(title.catalog, title.index) < bound) == (position < cut.sum())
  } by {
    counts_the_earlier(ranks, sizes, cut, position)
  }

  first_ones_count(
    full_merge(ranks, sizes),
    entry => ranks.of(entry.catalog, entry.index) < bound,
    cut.sum(),
  )
}

// The cuts on the two sides of a title, and their positions, follow from its rank.
pub proof fn rank_gives_position(ranks: Ranks, sizes: [Int], position: Int) {
  require can_merge(ranks, sizes), 0 <= position < sizes.sum()

  spec title = title_at(ranks, sizes, position)
  spec rank = ranks.of(title.catalog, title.index)
  claim title.catalog < sizes.size and title.index < sizes[title.catalog]
  claim is_cut_below(ranks, sizes, counts_at(ranks, sizes, position), rank)
  claim is_cut_below(ranks, sizes, counts_at(ranks, sizes, position + 1), rank + 1)
  claim count_below(ranks, sizes, rank) == position
  claim count_below(ranks, sizes, rank + 1) == position + 1

  cut = counts_at(ranks, sizes, position)
  takes_next(ranks, sizes, position)
  counts_are_a_cut(ranks, sizes, position)

  counts_the_lower(ranks, sizes, cut, rank)
}

// The merge has every title that it has counted, at the position that the title's rank gives.
proof fn has_what_it_counted(ranks: Ranks, sizes: [Int], entry: Entry, steps: Int) {
  require can_merge(ranks, sizes), 0 <= steps <= sizes.sum(), entry.catalog < sizes.size
  require entry.index < counts_at(ranks, sizes, steps)[entry.catalog]
  decreases steps

  spec position = count_below(ranks, sizes, ranks.of(entry.catalog, entry.index))
  claim 0 <= position < steps and title_at(ranks, sizes, position) == entry

  if steps > 0 {
    rank_gives_position(ranks, sizes, steps - 1)
    if title_at(ranks, sizes, steps - 1) != entry {
      has_what_it_counted(ranks, sizes, entry, steps - 1)
    }
  }
}

pub proof fn title_is_at_its_count(ranks: Ranks, sizes: [Int], entry: Entry) {
  require can_merge(ranks, sizes), entry.catalog < sizes.size and entry.index < sizes[entry.catalog]

  spec position = count_below(ranks, sizes, ranks.of(entry.catalog, entry.index))
  claim 0 <= position < sizes.sum() and title_at(ranks, sizes, position) == entry

  passes_through(ranks, sizes, sizes)
  has_what_it_counted(ranks, sizes, entry, sizes.sum())
}

pub proof fn ranks_rise(ranks: Ranks, sizes: [Int], earlier: Int, later: Int) {
  require can_merge(ranks, sizes), 0 <= earlier < later < sizes.sum()

  spec first = title_at(ranks, sizes, earlier)
  spec second = title_at(ranks, sizes, later)
  claim ranks.of(first.catalog, first.index) < ranks.of(second.catalog, second.index)

  cut = counts_at(ranks, sizes, later)
  counts_are_a_cut(ranks, sizes, later)
  rank_gives_position(ranks, sizes, later)
  counts_the_earlier(ranks, sizes, cut, earlier)
}

pub proof fn counts_are_of_titles(ranks: Ranks, sizes: [Int], position: Int, catalog: Int) {
  require can_merge(ranks, sizes), 0 <= position <= sizes.sum(), 0 <= catalog < sizes.size
  decreases position
  claim counts_at(ranks, sizes, position)[catalog]
    == full_merge(ranks, sizes)[..position].count(entry => entry.catalog == catalog)

  if position > 0 {
    takes_next(ranks, sizes, position - 1)
    counts_are_of_titles(ranks, sizes, position - 1, catalog)
  }
}

pub proof fn lower_ranks_come_first(ranks: Ranks, sizes: [Int], bound: Int, position: Int) {
  require can_merge(ranks, sizes), 0 <= position < sizes.sum()

  spec title = title_at(ranks, sizes, position)
  claim (ranks.of(title.catalog, title.index) < bound)
    == (position < count_below(ranks, sizes, bound))

  all = full_merge(ranks, sizes)
  unfold count_below(ranks, sizes, bound)
  if ranks.of(title.catalog, title.index) < bound {
    prove every i, entry in all[..position + 1] {
      ranks.of(entry.catalog, entry.index) < bound
    } by {
      if i < position { ranks_rise(ranks, sizes, i, position) }
    }
  } else {
    prove every i, entry in all[position..] { ranks.of(entry.catalog, entry.index) >= bound } by {
      if i > 0 { ranks_rise(ranks, sizes, position, position + i) }
    }

    first_ones_count(all[position..], entry => ranks.of(entry.catalog, entry.index) < bound, 0)
  }
}
