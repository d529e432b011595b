// Merges the catalogs from a cut, in either direction.
//
// The combined order is by key, then by catalog, and then by index. A *cut* is a place in that
// order, given as the number of titles that each catalog has before it. `sizes` says how many
// titles of each catalog take part, which is 0 for one that's switched off.

import ./catalog { Catalog, Entry }
import ./tournament { Bracket, Direction, Tournament }

// Favors the long catalogs. Any that isn't in memory may be off, and unable to give its size.
pub fn bracket_for<C: Catalog>(catalogs: [C]) -> Bracket {
  Bracket.new(catalogs.map(titles => if C.is_in_memory {
    F64(titles.title_count() + 1)
  } else {
    1.0
  }))
}

// Moves the cut past `steps` titles, but not past the cut `limit`, and visits each as it's passed.
//
// With a stride of more than 1, each catalog is seen as blocks of that many titles, and the last
// title of a block stands for it. A shorter block at a catalog's end is left out.
pub fn walk<C: Catalog>(
  catalogs: [C],
  bracket: Bracket,
  limit: [Size],
  edit cut: [Size],
  direction: Direction,
  steps: Int,
  stride: Size,
  visit: fn(Entry),
) fails C.Failure {
  if steps == 0 or limit.is_empty() { return }

  sign = if direction is :forward { 1 } else { -1 }
  for catalog, count in cut {
    index = next_index(count, direction, stride)
    catalogs[catalog].prefetch_key(index)
    catalogs[catalog].prefetch_key(index + 2 * sign)
  }

  keys = List<C.Key?>.filled_by(limit.size, catalog => {
    next_key(catalogs[catalog], cut[catalog], limit[catalog], direction, stride)
  })

  var heads = Tournament<C.Key>.new(bracket, keys, direction, (a, b) => C.is_key_less(a, b))
  for step in 1..=steps {
    catalog = heads.winner() else break
    visit(Entry { catalog, index: next_index(cut[catalog], direction, stride) })
    cut[catalog] += sign * stride

    // A read may be slow, so nothing is read for a step that won't be taken.
    if step == steps { break }
    key = next_key(catalogs[catalog], cut[catalog], limit[catalog], direction, stride)
    if stride == 1 and key is not none {
      catalogs[catalog].prefetch_following(next_index(cut[catalog], direction, 1), sign)
    }

    heads.replace_winner(key, (a, b) => C.is_key_less(a, b))
  }
}

// Reads the key that stands for a catalog's next block, if it has one.
fn next_key<C: Catalog>(
  titles: C,
  count: Size,
  bound: Size,
  direction: Direction,
  stride: Size,
) -> C.Key? fails C.Failure {
  index = next_index(count, direction, stride)
  has_block = if direction is :forward { index < bound } else { index >= bound }
  if has_block { titles.key_at(index) } else { none }
}

fn next_index(count: Size, direction: Direction, stride: Size) -> Int {
  if direction is :forward { count + stride - 1 } else { count - 1 }
}
