// Finds a cut without merging up to it. merge.stet says what a cut and `sizes` are.
//
// Each search here narrows a range in every catalog at once. The reads of one round don't depend on
// each other, so their cache misses overlap.

import ./catalog { Catalog, Entry }
import ./merge
import ./tournament { Bracket, Direction }

// A few guesses are almost always enough, unless the catalogs cover different parts of the order.
const max_guesses = 3

// Two cuts, with the one that's wanted between them.
pub data Ranges { low: List<Size>, high: List<Size> } where low.size == high.size

pub fn Ranges.whole(sizes: [Size]) -> Ranges {
  Ranges { low: List.filled(sizes.size, 0), high: sizes }
}

fn Ranges.width(self, catalog: Size) -> Size { @high[catalog] - @low[catalog] }

// Returns the catalog that has the widest range.
fn Ranges.widest(self) -> Size {
  var widest: Size = 0
  for catalog in 1..@low.size {
    if @width(catalog) > @width(widest) { widest = catalog }
  }

  widest
}

// Returns a cut whose position is in from..=to.
//
// It guesses that the catalogs are evenly mixed, and splits the ranges at the title that would then
// be in the middle. If that keeps missing, cut_at finishes the job.
pub fn cut_near<C: Catalog>(
  catalogs: [C],
  bracket: Bracket,
  take ranges: Ranges,
  from: Int,
  to: Int,
) -> List<Size> fails C.Failure {
  require catalogs.size == ranges.low.size
  require from <= to, ranges.low.sum() <= to, from <= ranges.high.sum()
  tested claim if succeeds { from <= result.sum() <= to }

  middle = from + (to - from) / 2
  for guess in 0..=max_guesses {
    (first, last) = (ranges.low.sum(), ranges.high.sum())
    if first >= from { return ranges.low }
    if last <= to { return ranges.high }
    if guess == max_guesses { break }

    catalog = ranges.widest()
    offset = i128(middle - first) * i128(ranges.width(catalog)) / i128(last - first)
    pivot = Entry { catalog, index: ranges.low[catalog] + Int(offset) }
    cut = cut_before(catalogs, ranges, pivot)
    if cut.sum() <= to { ranges.low = cut } else { ranges.high = cut }
  }

  cut_at(catalogs, bracket, ranges, middle)
}

// Returns the cut that has `position` titles before it.
//
// With a given stride, a catalog's count is known to lie in cut[catalog]..cut[catalog] + stride,
// and each round halves the stride. The ranges close in on a pivot, which is a guess at the title
// that's there. They also bound the pivot's own position, and when that rules out the one that's
// wanted, a merge of whole blocks moves the pivot. It's never more than about two blocks for each
// catalog away. So k catalogs of n titles take O(k log n) reads and O(k log k log n) comparisons,
// wherever the position is.
pub fn cut_at<C: Catalog>(
  catalogs: [C],
  bracket: Bracket,
  ranges: Ranges,
  position: Size,
) -> List<Size> fails C.Failure {
  require catalogs.size == ranges.low.size, ranges.low.sum() <= position <= ranges.high.sum()
  tested claim if succeeds { result.sum() == position }

  var cut = copy ranges.low
  if cut.is_empty() { return cut }

  var pivot: Entry? = none  // At first it's before every title.
  for level in reverse 0..u64(ranges.width(ranges.widest())).bit_width() {
    stride = 1 << level
    if pivot is some(entry) { halve(catalogs, ranges.high, edit cut, stride, entry) }

    blocks = blocks_to_move(ranges.high, cut, stride, position)
    direction: Direction = if blocks > 0 { :forward } else { :backward }
    passed = merge.walk(
      catalogs,
      bracket,
      ranges.low,
      ranges.high,
      edit cut,
      direction,
      blocks.abs(),
      stride,
    )
    if passed.last() is some(entry) { pivot = entry }
  }

  cut
}

// Narrows each range from twice the stride to the stride, by testing the title in its middle.
fn halve<C: Catalog>(catalogs: [C], high: [Size], edit cut: [Size], stride: Size, pivot: Entry)
    fails C.Failure {
  key = catalogs[pivot.catalog].key_at(pivot.index)
  for catalog, limit in high {
    index = cut[catalog] + stride - 1
    if index < limit {
      passed = if catalog == pivot.catalog {
        index < pivot.index
      } else {
        is_before(catalogs, catalog, index, key, pivot.catalog)
      }

      cut[catalog] += stride * Int(passed)
    }
  }
}

// Returns 0 if the pivot may be at `position`. Otherwise it returns how many blocks would bring the
// middle of the ranges there, which is negative to go back. With a stride of 1 that's exact.
fn blocks_to_move(high: [Size], cut: [Size], stride: Size, position: Size) -> Int {
  var shortfall: Int = position, slack = 0
  for catalog, count in cut {
    shortfall -= count
    slack += min(stride - 1, high[catalog] - count)
  }

  if 0 <= shortfall <= slack { 0 } else { (shortfall - slack / 2) / stride }
}

// Returns the cut just before a title, whose own catalog needn't take part.
pub fn cut_before<C: Catalog>(catalogs: [C], take ranges: Ranges, entry: Entry) -> List<Size>
    fails C.Failure {
  own = entry.index.clamp(ranges.low[entry.catalog], ranges.high[entry.catalog])
  ranges.low[entry.catalog] = own
  ranges.high[entry.catalog] = own
  cut_before_key(catalogs, ranges, catalogs[entry.catalog].key_at(entry.index), entry.catalog)
}

// A binary search of one catalog, which has `width` titles left, with `middle` the next to test.
type Search { catalog: Size, middle: Size, width: Size, passed: Int = 0 }

// Returns the cut before the first title that's at least `key`, as if that were in catalog `tied`.
// So the titles that tie with it are before the cut if they're in an earlier catalog.
pub fn cut_before_key<C: Catalog>(
  catalogs: [C],
  take ranges: Ranges,
  key: C.Key,
  tied: Size,
) -> List<Size> fails C.Failure {
  var searches = List.filled(catalogs.size, Search { catalog: 0, middle: 0, width: 0 }), open = 0
  for catalog, low in ranges.low {
    width = ranges.width(catalog)
    searches[open] = Search { catalog, middle: low + width / 2, width }
    catalogs[catalog].prefetch_key(low + width / 2)
    open += Int(width > 0)
  }

  // Nothing can predict a test, or which searches it ends, so neither is a branch.
  var cut = take ranges.low
  while open > 0 {
    test_middles(catalogs, edit searches[..open], key, tied)
    for i in 0..replace(edit open, 0) {
      Search { catalog, middle, width, passed } = searches[i]
      cut[catalog] += (middle + 1 - cut[catalog]) * passed
      rest = (width - passed) >> 1
      next = cut[catalog] + (rest >> 1)
      searches[open] = Search { catalog, middle: next, width: rest }
      catalogs[catalog].prefetch_key(next)
      open += Int(rest > 0)
    }
  }

  cut
}

// The shorter this loop is, the more of its cache misses the processor can wait for at once.
fn test_middles<C: Catalog>(catalogs: [C], edit searches: [Search], key: C.Key, tied: Size)
    fails C.Failure {
  for search in searches { catalogs[search.catalog].prefetch_text(search.middle) }
  for edit search in searches {
    search.passed = Int(is_before(catalogs, search.catalog, search.middle, key, tied))
  }
}

inline fn is_before<C: Catalog>(
  catalogs: [C],
  catalog: Size,
  index: Size,
  key: C.Key,
  tied: Size,
) -> Bool fails C.Failure {
  probe = catalogs[catalog].key_at(index)
  if catalog < tied { not C.is_key_less(key, probe) } else { C.is_key_less(probe, key) }
}
