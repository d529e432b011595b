// Finds a cut without merging up to it. merge.stet says what a cut and `sizes` are.
//
// Each search here narrows a range in every catalog at once. With a given stride, a catalog's count
// is known to lie in cut[catalog]..cut[catalog] + stride, and each round halves the stride. The
// reads of one round don't depend on each other, so their cache misses overlap.

import ./catalog { Catalog, Entry }
import ./merge
import ./tournament { Direction }

// Returns the cut that has `position` titles before it.
//
// The ranges close in on a pivot, which is a guess at the title that's there. They also bound the
// pivot's own position, and when that rules out the one that's wanted, a merge of whole blocks
// moves the pivot. It's never more than about two blocks for each catalog away. So k catalogs of n
// titles take O(k log n) reads and O(k log k log n) comparisons, wherever the position is.
pub fn cut_at<C: Catalog>(catalogs: [C], sizes: [Size], position: Size) -> List<Size>
    fails C.Failure {
  require catalogs.size == sizes.size, position <= sizes.sum()
  tested claim if succeeds { result.sum() == position }

  var cut = List<Size>.filled(sizes.size, 0)
  var pivot: Entry? = none  // At first it's before every title.
  for level in reverse 0..level_count(sizes) {
    stride = 1 << level
    if pivot is some(entry) {
      key = catalogs[entry.catalog].key_at(entry.index)
      halve(sizes, edit cut, stride, probe => precedes(catalogs, probe, entry, key))
    }

    blocks = blocks_to_move(sizes, cut, stride, position)
    direction: Direction = if blocks > 0 { :forward } else { :backward }
    merge.walk(catalogs, sizes, edit cut, direction, blocks.abs(), stride, entry => pivot = entry)
  }

  cut
}

// Returns the cut just before a title, whose own catalog needn't take part.
pub fn cut_before<C: Catalog>(catalogs: [C], sizes: [Size], entry: Entry) -> List<Size>
    fails C.Failure {
  key = catalogs[entry.catalog].key_at(entry.index)
  cut_where(sizes, probe => precedes(catalogs, probe, entry, key))
}

// Returns the cut after the titles that pass a test. Those must come before the ones that don't.
pub fn cut_where<E>(sizes: [Size], is_before: fn(Entry) -> Bool fails E) -> List<Size> fails E {
  var cut = List<Size>.filled(sizes.size, 0)
  for level in reverse 0..level_count(sizes) { halve(sizes, edit cut, 1 << level, is_before) }
  cut
}

// How often the longest catalog has to be halved.
fn level_count(sizes: [Size]) -> Int { u64(sizes.max() else 0).bit_width() }

// Narrows each range from twice the stride to the stride, by testing the title in its middle.
fn halve<E>(sizes: [Size], edit cut: [Size], stride: Size, is_before: fn(Entry) -> Bool fails E)
    fails E {
  for catalog, size in sizes {
    index = cut[catalog] + stride - 1
    if index < size {
      cut[catalog] += stride * Int(is_before(Entry { catalog, index }))
    }
  }
}

// Returns 0 if the pivot may be at `position`. Otherwise it returns how many blocks would bring the
// middle of the ranges there, which is negative to go back. With a stride of 1 that's exact.
fn blocks_to_move(sizes: [Size], cut: [Size], stride: Size, position: Size) -> Int {
  var shortfall: Int = position, slack = 0
  for catalog, count in cut {
    shortfall -= count
    slack += min(stride - 1, sizes[catalog] - count)
  }

  if 0 <= shortfall <= slack { 0 } else { (shortfall - slack / 2) / stride }
}

fn precedes<C: Catalog>(catalogs: [C], probe: Entry, entry: Entry, key: C.Key) -> Bool
    fails C.Failure {
  if probe.catalog == entry.catalog { return probe.index < entry.index }
  probe_key = catalogs[probe.catalog].key_at(probe.index)
  if probe.catalog < entry.catalog { not (key < probe_key) } else { probe_key < key }
}
