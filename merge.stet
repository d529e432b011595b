// Merges the catalogs from a cut, in either direction.
//
// The combined order is by key, then by catalog, and then by index. A *cut* is a place in that
// order, given as the number of titles that each catalog has before it. `sizes` says how many
// titles of each catalog take part, which is 0 for one that's switched off.

part proofs/merge

import ./catalog { Catalog, Entry }
import ./order { are_sorted, has_title, keys_in }
import ./proofs/cuts {
  fits, is_aligned, is_between, is_cut, is_cut_within, splits_at, sums_in_order,
}
import ./proofs/full_merge { can_merge, next_is_merged, title_at }
import ./proofs/ranks { Ranks, ranks_agree, ranks_of }
import ./tournament { Bracket, Direction, Tournament, beats, have_an_order }

// Favors the long catalogs. Any that isn't in memory may be off, and unable to give its size.
pub fn bracket_for<C: Catalog>(catalogs: [C]) -> Bracket {
  if not C.is_in_memory { return Bracket.new(List.filled(catalogs.size, 1.0)) }
  Bracket.new(catalogs.map(titles => F64(titles.title_count() + 1)))
}

// Returns the `count` titles next to a cut, with the nearest first, or as many as there are.
pub fn titles_from<C: Catalog>(
  catalogs: [C],
  bracket: Bracket,
  sizes: [Size],
  take cut: List<Size>,
  direction: Direction,
  count: Size,
) -> List<Entry> fails C.Failure {
  spec ranks = ranks_of(catalogs)
  spec position = (old cut).sum()
  spec is_from_a_cut =
    catalogs.size == sizes.size and can_merge(ranks, sizes) and is_cut(ranks, sizes, old cut)
  claim if succeeds and is_from_a_cut {
    result.size == min(count, if direction is :forward { sizes.sum() - position } else { position })
      and are_merged(ranks, sizes, position, direction, result)
  }

  top = List<Size>.filled(sizes.size, 0)
  walk(catalogs, bracket, top, sizes, edit cut, direction, count, 1)
}

// Moves the cut past `steps` titles, but not beyond the cuts `low` and `high`, and returns those
// titles in the order that it passed them.
//
// With a stride of more than 1, each catalog is seen as blocks of that many titles, and the last
// title of a block stands for it. A shorter block at a catalog's end is left out.
pub fn walk<C: Catalog>(
  catalogs: [C],
  bracket: Bracket,
  low: [Size],
  high: [Size],
  edit cut: [Size],
  direction: Direction,
  steps: Size,
  stride: Size,
) -> List<Entry> fails C.Failure {
  spec ranks = ranks_of(catalogs)
  spec start = old cut
  spec can_walk = catalogs.size == start.size and is_on_blocks(low, high, start, stride)
  spec is_from_a_cut = can_walk and is_cut_within(ranks, low, high, start, stride)
  spec is_whole =
    is_from_a_cut and stride == 1 and can_merge(ranks, high) and low.all(count => count == 0)
  claim if succeeds and can_walk { is_on_blocks(low, high, cut, stride) }
  claim if succeeds and result.is_empty() { cut == start }

  // It only stops early at a limit.
  claim if succeeds and can_walk and stride == 1 {
    cut.sum() == start.sum() + sign_of(direction) * result.size
      and cut.sum() == (start.sum() + sign_of(direction) * steps).clamp(low.sum(), high.sum())
  }

  // It ends at a cut, next to the last title that it passed.
  claim if succeeds and is_from_a_cut {
    if result.last() is some(last) { is_at(ranks, low, high, cut, stride, last) }
  }

  // It passes what a full merge has there.
  claim if succeeds and is_whole { are_merged(ranks, high, start.sum(), direction, result) }

  var passed = List<Entry>()
  if steps == 0 or cut.is_empty() { return passed }

  passed.reserve_exact(steps)
  limit = if direction is :forward { high } else { low }
  sign = if direction is :forward { 1 } else { -1 }
  offset = if direction is :forward { stride - 1 } else { -1 }  // From a count to its next index.
  var heads =
    Tournament<C>.new(bracket, first_keys(catalogs, limit, cut, direction, offset), direction)
  loop {
    invariant heads.direction == direction and passed.size < steps
    invariant if passed.is_empty() { cut == start }
    invariant if can_walk { is_on_blocks(low, high, cut, stride) }
    invariant if can_walk {
      are_heads(catalogs, limit, cut, direction, offset, heads.keys)
    }

    invariant if can_walk and stride == 1 {
      cut.sum() == start.sum() + sign_of(direction) * passed.size
    }

    invariant if is_from_a_cut {
      if passed.last() is some(last) { is_at(ranks, low, high, cut, stride, last) }
    }

    invariant if is_whole { are_merged(ranks, high, start.sum(), direction, passed) }

    catalog = heads.winner() else {
      proof if can_walk and stride == 1 {
        is_at_limit(catalogs, low, high, cut, direction, heads.keys, heads.leader)
      }

      break
    }

    entry = Entry { catalog, index: cut[catalog] + offset }
    spec before = cut
    spec earlier = passed
    proof if is_from_a_cut {
      winner_is_first(catalogs, low, high, cut, direction, stride, heads.keys, catalog)
    }

    passed.push(entry)
    cut[catalog] += sign * stride
    proof if can_walk {
      prove cut == moved(before, direction, stride, catalog)
      step_stays_on_blocks(low, high, before, direction, stride, catalog)
      sums_in_order(low, cut)
      sums_in_order(cut, high)
    }

    proof if is_from_a_cut {
      step_keeps_a_cut(ranks, low, high, before, direction, stride, entry)
    }

    proof if is_whole {
      step_is_merged(ranks, low, high, before, direction, start.sum(), earlier, entry)
    }

    // A read may be slow, so nothing is read for a step that won't be taken.
    if passed.size == steps { break }
    index = cut[catalog] + offset
    key = key_within(catalogs, catalog, index, limit[catalog], direction)
    if stride == 1 and key is not none { catalogs[catalog].prefetch_following(index, sign) }
    heads.replace_winner(key)
  }

  passed
}

// Reads the key of each catalog's next title, which is `offset` from its count.
inline fn first_keys<C: Catalog>(
  catalogs: [C],
  limit: [Size],
  cut: [Size],
  direction: Direction,
  offset: Int,
) -> List<C.Key?> fails C.Failure {
  from catalogs
  claim if succeeds and limit.size == cut.size {
    are_heads(catalogs, limit, cut, direction, offset, result)
  }

  sign = if direction is :forward { 1 } else { -1 }
  for catalog, count in cut {
    catalogs[catalog].prefetch_key(count + offset)
    catalogs[catalog].prefetch_key(count + offset + 2 * sign)
  }

  for catalog, count in cut { catalogs[catalog].prefetch_text(count + offset) }
  List<C.Key?>.filled_by(limit.size, catalog => {
    key_within(catalogs, catalog, cut[catalog] + offset, limit[catalog], direction)
  })
}

// Reads a key, unless it's past the bound.
inline fn key_within<C: Catalog>(
  catalogs: [C],
  catalog: Size,
  index: Int,
  bound: Size,
  direction: Direction,
) -> C.Key? fails C.Failure {
  claim if succeeds { is_head(catalogs, catalog, index, bound, direction, result) }

  if (index < bound) == (direction is :forward) { catalogs[catalog].key_at(index) } else { none }
}
