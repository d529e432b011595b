// Merges the catalogs from a cut, in either direction.
//
// The combined order is by key, then by catalog, and then by index. A *cut* is a place in that
// order, given as the number of titles that each catalog has before it. `sizes` says how many
// titles of each catalog take part, which is 0 for one that's switched off.

import ./catalog { Catalog, Entry }
import ./tournament { Bracket, Direction, Tournament }

// Favors the long catalogs. Any that isn't in memory may be off, and unable to give its size.
pub fn bracket_for<C: Catalog>(catalogs: [C]) -> Bracket {
  if not C.is_in_memory { return Bracket.new(List.filled(catalogs.size, 1.0)) }
  Bracket.new(catalogs.map(titles => F64(titles.title_count() + 1)))
}

// Moves the cut past `steps` titles, but not past the cut `limit`, and visits each as it's passed.
//
// With a stride of more than 1, each catalog is seen as blocks of that many titles, and the last
// title of a block stands for it. A shorter block at a catalog's end is left out.
pub fn walk<C: Catalog>(
  catalogs: [C],
  bracket: Bracket,
  limit: [Size],
  edit cut: [Size],
  direction: Direction,
  steps: Int,
  stride: Size,
  visit: fn(Entry),
) fails C.Failure {
  if steps == 0 or limit.is_empty() { return }

  sign = if direction is :forward { 1 } else { -1 }
  offset = if direction is :forward { stride - 1 } else { -1 }  // From a count to its next index.
  for catalog, count in cut {
    catalogs[catalog].prefetch_key(count + offset)
    catalogs[catalog].prefetch_key(count + offset + 2 * sign)
  }

  for catalog, count in cut { catalogs[catalog].prefetch_text(count + offset) }
  keys = List<C.Key?>.filled_by(limit.size, catalog => {
    key_within(catalogs[catalog], cut[catalog] + offset, limit[catalog], direction)
  })

  var heads = Tournament<C>.new(bracket, keys, direction)
  for step in 1..=steps {
    catalog = heads.winner() else break
    visit(Entry { catalog, index: cut[catalog] + offset })
    cut[catalog] += sign * stride

    // A read may be slow, so nothing is read for a step that won't be taken.
    if step == steps { break }
    titles = catalogs[catalog]
    index = cut[catalog] + offset
    key = key_within(titles, index, limit[catalog], direction)
    if stride == 1 and key is not none { titles.prefetch_following(index, sign) }
    heads.replace_winner(key)
  }
}

// Reads a key, unless it's past the bound.
inline fn key_within<C: Catalog>(titles: C, index: Int, bound: Size, direction: Direction) -> C.Key?
    fails C.Failure {
  if (index < bound) == (direction is :forward) { titles.key_at(index) } else { none }
}
