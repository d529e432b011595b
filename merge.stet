// Merges the catalogs from a cut, in either direction.
//
// The combined order is by key, then by catalog, and then by index. A *cut* is a place in that
// order, given as the number of titles that each catalog has before it. `sizes` says how many
// titles of each catalog take part, which is 0 for one that's switched off.

import ./catalog { Catalog, Entry }

pub type Direction = forward | backward

// The next title that a catalog has to offer.
type Head<K: Ordered> { key: K, entry: Entry }

// Moves the cut past `steps` titles, or as many as there are, and visits each as it's passed.
//
// With a stride of more than 1, each catalog is seen as blocks of that many titles, and the last
// title of a block stands for it. A shorter block at a catalog's end is left out.
pub fn walk<C: Catalog>(
  catalogs: [C],
  sizes: [Size],
  edit cut: [Size],
  direction: Direction,
  steps: Int,
  stride: Size,
  visit: fn(Entry),
) fails C.Failure {
  if steps == 0 { return }

  var first_heads = List<Head<C.Key>>()
  for catalog, size in sizes {
    index = next_index(cut[catalog], size, direction, stride) else continue
    first_heads.push(Head { key: catalogs[catalog].key_at(index), entry: Entry { catalog, index } })
  }

  var heads = Heap.of(first_heads, (a, b) => is_met_first(a, b, direction))
  for step in 1..=steps {
    entry = copy (heads.peek() else break).entry
    catalog = entry.catalog
    cut[catalog] += if direction is :forward { stride } else { -stride }
    visit(entry)

    // A read may be slow, so nothing is read for a step that won't be taken.
    if step == steps { break }

    if next_index(cut[catalog], sizes[catalog], direction, stride) is some(index) {
      head = Head { key: catalogs[catalog].key_at(index), entry: Entry { catalog, index } }
      _ = heads.replace_first(head, (a, b) => is_met_first(a, b, direction))
    } else {
      _ = heads.pop((a, b) => is_met_first(a, b, direction))
    }
  }
}

// Returns the index of the title that stands for a catalog's next block, if it has one.
fn next_index(count: Size, size: Size, direction: Direction, stride: Size) -> Size? {
  match direction {
    :forward => if stride <= size - count { count + stride - 1 } else { none }
    :backward => if count > 0 { count - 1 } else { none }
  }
}

fn is_met_first<K: Ordered>(a: Head<K>, b: Head<K>, direction: Direction) -> Bool {
  is_before(a.key, a.entry.catalog, b.key, b.entry.catalog) == (direction is :forward)
}

// Orders two titles from different catalogs, with one comparison of their keys.
pub fn is_before<K: Ordered>(key: K, catalog: Size, other_key: K, other_catalog: Size) -> Bool {
  if catalog < other_catalog { not (other_key < key) } else { key < other_key }
}
