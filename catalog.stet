// What the package needs of a sorted list, and how it names a title in one.

import type_parts { Slice }

// A list of titles in which no key is less than the one before it, and none has a NaN. The package
// reads one key at a time, so the titles can stay in a file or in a packed table. They mustn't
// change while a grid has them.
pub trait Catalog {
  // What the titles are sorted by. It may borrow from the catalog, as a Str does.
  type Key: Ordered
  type Failure

  // Says that reading a key is cheap and can't fail, so a grid may read more keys to save time.
  const is_in_memory: Bool = false

  // Every key, for claims to use. It's never run. A grid's answers are only proved for catalogs
  // that give this, and the two members below then have to agree with it. If a key is a tuple, make
  // it in an ordinary function that this and key_at both call, as README.md shows.
  spec keys(self) -> [Self.Key]? { none }

  title_count(self) -> Size
    claim if @keys() is some(keys) { result == keys.size }

  // The index is always less than a title_count() that it has given. If that title has been lost
  // since, as when a file is cut short, this should fail.
  key_at(self, index: Size) -> Self.Key fails Self.Failure
    claim if succeeds and @keys() is some(keys) and index < keys.size {
      identical(result, keys[index])
    }

  // The rest are for the package's own catalogs, and only make them faster.

  internal is_key_less(key: Self.Key, other: Self.Key) -> Bool {
    claim result == (key < other)

    key < other
  }

  // A hint that this key will soon be read. The index may be out of range.
  internal prefetch_key(self, _index: Int) {}

  // The same hint a little later, when what the first one loaded can be used to find the key's
  // text.
  internal prefetch_text(self, _index: Int) {}

  // A hint that a merge has read this key, and will go on by `step`, which is 1 or -1.
  internal prefetch_following(self, _index: Size, _step: Int) {}
}

// A merge prefetches this far ahead in a list. Nearer items tend to be in the cache line that it
// has just read, and a page seldom takes enough titles from one catalog to reach further ones.
const items_ahead = 4

pub List<T: Ordered> is Catalog {
  is_in_memory = true
  spec fn keys(self) -> [read T]? { self }
  fn title_count(self) -> Size { @size }
  fn key_at(self, index: Size) -> read T { self[index] }
  fn is_key_less(key: read T, other: read T) -> Bool { is_less<T>(key, other) }
  fn prefetch_key(self, index: Int) { @prefetch(index) }
  fn prefetch_following(self, index: Size, step: Int) { @prefetch(index + items_ahead * step) }
}

pub Slice<T: Ordered> is Catalog {
  is_in_memory = true
  spec fn keys(self) -> [read T]? { self }
  fn title_count(self) -> Size { @size }
  fn key_at(self, index: Size) -> read T { self[index] }
  fn is_key_less(key: read T, other: read T) -> Bool { is_less<T>(key, other) }
  fn prefetch_key(self, index: Int) { @prefetch(index) }
  fn prefetch_following(self, index: Size, step: Int) { @prefetch(index + items_ahead * step) }
}

// `<` on two `read T`s first tests them for equality, which doubles its time.
inline fn is_less<T: Ordered>(item: T, other: T) -> Bool { item < other }

pub fn has_nan<K: Ordered>(key: K) -> Bool { key != key }

// A title, by the number of its catalog and its index there. Switching catalogs doesn't change it,
// but a refresh may.
pub data Entry { catalog: Size, index: Size }
