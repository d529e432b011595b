// Finds a cut without merging up to it. merge.stet says what a cut and `sizes` are.
//
// Each search here narrows a range in every catalog at once. The reads of one round don't depend on
// each other, so their cache misses overlap.

part proofs/selection

import ./catalog { Catalog, Entry }
import ./merge { is_at, is_on_blocks }
import ./order { has_title, keys_in }
import ./proofs/cuts { blocks_halve, fits, is_between, is_cut_within, splits_at, zeros }
import ./proofs/ranks { Ranks, ranks_agree, ranks_of }
import ./tournament { Bracket, Direction }

// A few guesses are almost always enough, unless the catalogs cover different parts of the order.
const max_guesses = 3

// Two cuts, with the one that's wanted between them.
pub data Ranges { low: List<Size>, high: List<Size> } where low.size == high.size

pub fn Ranges.whole(sizes: [Size]) -> Ranges {
  claim result.low == zeros(sizes.size) and result.high == sizes

  Ranges { low: List.filled(sizes.size, 0), high: sizes }
}

// Narrows a catalog's range to one count, so that it isn't searched.
pub fn Ranges.pin(edit self, catalog: Size, count: Size) {
  @low[catalog] = count
  @high[catalog] = count
}

fn Ranges.width(self, catalog: Size) -> Size { @high[catalog] - @low[catalog] }

// Returns the catalog that has the widest range.
fn Ranges.widest(self) -> Size {
  claim every c in 0..@low.size {
    c == result or (result < @low.size and 0 <= @high[c] - @low[c] <= @high[result] - @low[result])
  }

  var widest: Size = 0
  for catalog in 1..@low.size {
    if @width(catalog) > @width(widest) { widest = catalog }
  }

  widest
}

// Returns a cut whose position is in from..=to.
//
// It guesses that the catalogs are evenly mixed, and splits the ranges at the title that would then
// be in the middle. If that keeps missing, cut_at finishes the job.
pub fn cut_near<C: Catalog>(
  catalogs: [C],
  bracket: Bracket,
  take ranges: Ranges,
  from: Int,
  to: Int,
) -> List<Size> fails C.Failure {
  require catalogs.size == ranges.low.size
  require from <= to, ranges.low.sum() <= to, from <= ranges.high.sum()
  spec ranks = ranks_of(catalogs)
  spec low = (old ranges).low
  spec high = (old ranges).high
  spec are_ranges = is_between(low, low, high) and fits(ranks, high)
  claim if succeeds { from <= result.sum() <= to and result.size == low.size }
  claim if succeeds and are_ranges { is_cut_within(ranks, low, high, result, 1) }

  middle = from + (to - from) / 2
  for guess in 0..=max_guesses {
    invariant ranges.low.sum() <= to
      and from <= ranges.high.sum()
      and ranges.low.size == catalogs.size
    invariant if are_ranges {
      is_between(ranges.low, ranges.low, ranges.high)
        and is_cut_within(ranks, low, high, ranges.low, 1)
        and is_cut_within(ranks, low, high, ranges.high, 1)
    }

    (first, last) = (ranges.low.sum(), ranges.high.sum())
    if first >= from { return ranges.low }
    if last <= to { return ranges.high }
    if guess == max_guesses { break }

    catalog = ranges.widest()
    offset = i128(middle - first) * i128(ranges.width(catalog)) / i128(last - first)
    pivot = Entry { catalog, index: ranges.low[catalog] + Int(offset) }
    cut = cut_before_title(catalogs, ranges, pivot)
    proof if are_ranges { prove pivot.index < ranges.high[catalog] }

    if cut.sum() <= to { ranges.low = cut } else { ranges.high = cut }
  }

  cut_at(catalogs, bracket, ranges, middle)
}

// Returns the cut that has `position` titles before it.
//
// With a given stride, a catalog's count is known to lie in cut[catalog]..cut[catalog] + stride,
// and each round halves the stride. The ranges close in on a pivot, which is a guess at the title
// that's there. They also bound the pivot's own position, and when that rules out the one that's
// wanted, a merge of whole blocks moves the pivot. It's never more than about two blocks for each
// catalog away. So k catalogs of n titles take O(k log n) reads and O(k log k log n) comparisons,
// wherever the position is.
pub fn cut_at<C: Catalog>(
  catalogs: [C],
  bracket: Bracket,
  ranges: Ranges,
  position: Size,
) -> List<Size> fails C.Failure {
  require catalogs.size == ranges.low.size, ranges.low.sum() <= position <= ranges.high.sum()
  spec ranks = ranks_of(catalogs)
  claim if succeeds { result.sum() == position and result.size == catalogs.size }
  claim if succeeds and fits(ranks, ranges.high) {
    is_cut_within(ranks, ranges.low, ranges.high, result, 1)
  }

  var cut = copy ranges.low
  if cut.is_empty() { return cut }

  var pivot: Entry? = none  // At first it's before every title.
  width = ranges.width(ranges.widest())
  levels = u64(width).bit_width()
  for level in reverse 0..levels {
    // Each count is a whole number of blocks past `low`, so a step back can't go below that.
    invariant is_on_blocks(ranges.low, ranges.high, cut, 1 << level)
    invariant if pivot is none { cut == ranges.low }
    invariant if pivot is some(entry) and fits(ranks, ranges.high) {
      is_at(ranks, ranges.low, ranges.high, cut, 1 << level, entry)
    }

    invariant if level == 0 { cut.sum() == position }

    stride = 1 << level
    if pivot is some(entry) { halve(catalogs, ranges, edit cut, stride, entry) }

    blocks = blocks_to_move(ranges.high, cut, stride, position)
    direction: Direction = if blocks > 0 { :forward } else { :backward }
    passed = merge.walk(
      catalogs,
      bracket,
      ranges.low,
      ranges.high,
      edit cut,
      direction,
      blocks.abs(),
      stride,
    )
    if passed.last() is some(entry) { pivot = entry }
  }

  cut
}

// Narrows each range from twice the stride to the stride, by testing the title in its middle.
fn halve<C: Catalog>(catalogs: [C], ranges: Ranges, edit cut: [Size], stride: Size, pivot: Entry)
    fails C.Failure {
  spec ranks = ranks_of(catalogs)
  spec start = old cut
  spec rank = ranks.of(pivot.catalog, pivot.index)
  spec is_at_pivot = is_at(ranks, ranges.low, ranges.high, start, 2 * stride, pivot)
  proved require catalogs.size == start.size
    and is_on_blocks(ranges.low, ranges.high, start, 2 * stride)
  claim if succeeds { is_on_blocks(ranges.low, ranges.high, cut, stride) }
  claim if succeeds and is_at_pivot { is_at(ranks, ranges.low, ranges.high, cut, stride, pivot) }

  key = catalogs[pivot.catalog].key_at(pivot.index)
  for catalog, limit in ranges.high {
    invariant every c in catalog..cut.size { cut[c] == start[c] }
    invariant every c in 0..catalog {
      cut[c] == start[c] or (cut[c] == start[c] + stride and cut[c] <= ranges.high[c])
    }

    invariant if is_at_pivot {
      every c in 0..catalog {
        is_halved(ranks, c, start[c] + stride - 1, ranges.high[c], cut[c] > start[c], rank)
      }
    }

    index = cut[catalog] + stride - 1
    if index < limit {
      passed = if catalog == pivot.catalog {
        index < pivot.index
      } else {
        is_before(catalogs, catalog, index, key, pivot.catalog)
      }

      proof if is_at_pivot and catalog != pivot.catalog {
        key_stands_for_title(catalogs, catalog, index, key, pivot)
      }

      cut[catalog] += stride * Int(passed)
    }
  }

  // Each of the old blocks is two of the new ones.
  prove every c in 0..cut.size { cuts.is_aligned(cut[c] - ranges.low[c], stride) } by {
    blocks_halve(start[c] - ranges.low[c], stride)
  }
}

// Returns 0 if the pivot may be at `position`. Otherwise it returns how many blocks would bring the
// middle of the ranges there, which is negative to go back. With a stride of 1 that's exact.
fn blocks_to_move(high: [Size], cut: [Size], stride: Size, position: Size) -> Int {
  claim if stride == 1 and high.size == cut.size and every c in 0..cut.size { cut[c] <= high[c] } {
    result == position - cut.sum()
  }

  var shortfall: Int = position, slack = 0
  for catalog, count in cut {
    invariant if stride == 1
        and high.size == cut.size
        and every c in 0..cut.size { cut[c] <= high[c] } {
      slack == 0
    }

    shortfall -= count
    slack += min(stride - 1, high[catalog] - count)
  }

  if 0 <= shortfall <= slack { 0 } else { (shortfall - slack / 2) / stride }
}

// Returns the cut just before a title, whose own catalog needn't take part.
pub fn cut_before_title<C: Catalog>(catalogs: [C], take ranges: Ranges, entry: Entry) -> List<Size>
    fails C.Failure {
  spec ranks = ranks_of(catalogs)
  spec low = (old ranges).low
  spec high = (old ranges).high
  spec rank = ranks.of(entry.catalog, entry.index)
  spec is_a_title =
    catalogs.size == low.size and fits(ranks, high) and entry.index < ranks.count(entry.catalog)
  claim if succeeds { is_between(low, result, high) }
  claim if succeeds {
    entry.catalog < low.size
      and result[entry.catalog] == entry.index.clamp(low[entry.catalog], high[entry.catalog])
  }

  claim if succeeds and is_a_title { splits_at(ranks, low, high, result, 1, rank) }

  own = entry.index.clamp(ranges.low[entry.catalog], ranges.high[entry.catalog])
  ranges.pin(entry.catalog, own)
  key = catalogs[entry.catalog].key_at(entry.index)
  cut = cut_before_key(catalogs, ranges, key, entry.catalog)
  prove every c in 0..cut.size {
    if is_a_title and c != entry.catalog {
      (cut[c] == low[c] or ranks.of(c, cut[c] - 1) <= rank)
        and (cut[c] == high[c] or rank <= ranks.of(c, cut[c]))
    }
  } by {
    key_stands_for_title(catalogs, c, cut[c] - 1, key, entry)
    key_stands_for_title(catalogs, c, cut[c], key, entry)
  }

  cut
}

// A binary search of one catalog, which has `width` titles left, with `middle` the next to test.
type Search { catalog: Size, middle: Size, width: Size, passed: Int = 0 }

// Returns the cut before the first title that's at least `key`, as if that were in catalog `tied`.
// So the titles that tie with it are before the cut if they're in an earlier catalog.
pub fn cut_before_key<C: Catalog>(
  catalogs: [C],
  take ranges: Ranges,
  key: C.Key,
  tied: Size,
) -> List<Size> fails C.Failure {
  spec low = (old ranges).low
  spec high = (old ranges).high
  claim if succeeds { is_between(low, result, high) }
  claim if succeeds { are_narrowed(catalogs, low, high, result, result, key, tied) }

  var searches = List.filled(catalogs.size, Search { catalog: 0, middle: 0, width: 0 }), open = 0

  // Where each catalog's range ends, and which of the searches is its own if that's still open.
  spec var ends: [Int] = high
  spec var slots: [Int] = zeros(high.size)
  for catalog, first in ranges.low {
    invariant are_open(searches, 0, open, slots, low, high)
    invariant every i in 0..min(open, searches.size) { searches[i].catalog < catalog }
    invariant every c in 0..catalog { low[c] == high[c] or is_listed(searches, 0, open, slots, c) }

    width = ranges.width(catalog)
    searches[open] = Search { catalog, middle: first + width / 2, width }
    spec slots = slots.with_item_at(catalog, open)
    catalogs[catalog].prefetch_key(first + width / 2)
    open += Int(width > 0)
  }

  // Nothing can predict a test, or which searches it ends, so neither is a branch.
  var cut = take ranges.low
  while open > 0 {
    invariant are_narrowed(catalogs, low, high, cut, ends, key, tied) and slots.size == high.size
    invariant every c in 0..cut.size { cut[c] == ends[c] or is_listed(searches, 0, open, slots, c) }

    count = replace(edit open, 0)
    test_middles(catalogs, edit searches[..count], key, tied)
    for i in 0..count {
      // The searches before `open` are for the next round, and those from i on are still this
      // one's.
      invariant 0 <= open <= i and are_open(searches, 0, open, slots, cut, ends)
      invariant are_open(searches, i, count, slots, cut, ends)
      invariant every j in i..count { is_tested(catalogs, searches[j], key, tied) }
      invariant every c in 0..cut.size {
        cut[c] == ends[c]
          or is_listed(searches, 0, open, slots, c)
          or is_listed(searches, i, count, slots, c)
      }

      Search { catalog, middle, width, passed } = searches[i]
      cut[catalog] += (middle + 1 - cut[catalog]) * passed
      rest = (width - passed) >> 1
      next = cut[catalog] + (rest >> 1)
      spec ends = ends.with_item_at(catalog, cut[catalog] + rest)
      spec slots = slots.with_item_at(catalog, open)
      searches[open] = Search { catalog, middle: next, width: rest }
      catalogs[catalog].prefetch_key(next)
      open += Int(rest > 0)
    }
  }

  cut
}

// The shorter this loop is, the more of its cache misses the processor can wait for at once.
fn test_middles<C: Catalog>(catalogs: [C], edit searches: [Search], key: C.Key, tied: Size)
    fails C.Failure {
  claim if succeeds {
    every i, search in searches {
      search == Search { ..(old searches)[i], passed: search.passed }
        and is_tested(catalogs, search, key, tied)
    }
  }

  for search in searches { catalogs[search.catalog].prefetch_text(search.middle) }
  for edit search in searches {
    search.passed = Int(is_before(catalogs, search.catalog, search.middle, key, tied))
  }
}

// Whether a title comes before a key, as if that were in catalog `tied`.
pub inline fn is_before<C: Catalog>(
  catalogs: [C],
  catalog: Size,
  index: Size,
  key: C.Key,
  tied: Size,
) -> Bool fails C.Failure {
  claim if succeeds { may_answer(catalogs, catalog, index, key, tied, result) }

  probe = catalogs[catalog].key_at(index)
  if catalog < tied { not C.is_key_less(key, probe) } else { C.is_key_less(probe, key) }
}
