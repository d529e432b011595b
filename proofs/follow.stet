// Where an old title's place is in its own catalog, and then among them all.

part of follow

// The keys that a catalog had before the refresh.
pub spec fn keys_before<C: Catalog>(catalogs: [C], old_contents: [C?], catalog: Int) -> [C.Key] {
  if 0 <= catalog < old_contents.size and old_contents[catalog] is some(titles) {
    titles.keys() else []
  } else {
    keys_in(catalogs, catalog)
  }
}

// Whether the catalogs are sorted, and so were the contents that had this title.
pub spec fn can_follow<C: Catalog>(catalogs: [C], old_contents: [C?], title: Entry) -> Bool {
  old_keys = keys_before(catalogs, old_contents, title.catalog)
  are_sorted(catalogs)
    and title.catalog < catalogs.size
    and title.index < old_keys.size
    and is_sorted(old_keys)
}

// Whether it's the place among `keys` of the title that was at `index`.
spec fn Place.is_true<K: Ordered>(self, keys: [K], old_keys: [K], index: Int) -> Bool {
  if not (0 <= index < old_keys.size) { return false }
  ties = ties_before(old_keys, index)
  @index + Int(not @is_gone) <= keys.size and every i in 0..keys.size {
    (i < @index)
        == (keys[i] < old_keys[index]
          or (keys[i] == old_keys[index] and ties_before(keys, i) < ties))
      and (i == @index and not @is_gone)
        == (keys[i] == old_keys[index] and ties_before(keys, i) == ties)
  }
}

pub proof fn ties_rise<K: Ordered>(keys: [K], earlier: Int, later: Int) {
  require is_sorted(keys), 0 <= earlier <= later < keys.size, keys[earlier] == keys[later]
  decreases later
  claim ties_before(keys, later) == ties_before(keys, earlier) + later - earlier

  if earlier < later { ties_rise(keys, earlier, later - 1) }
}

// Whether this many keys are less than one.
spec fn are_lesser<K: Ordered>(keys: [K], count: Int, key: K) -> Bool {
  0 <= count <= keys.size
    and (count == 0 or keys[count - 1] < key)
    and (count == keys.size or not (keys[count] < key))
}

proof fn ties_follow_the_lesser<K: Ordered>(keys: [K], first: Int, key: K, index: Int) {
  require is_sorted(keys), are_lesser(keys, first, key), key == key, 0 <= index < keys.size
  claim (keys[index] < key) == (index < first)
  claim if keys[index] == key { ties_before(keys, index) == index - first }

  if keys[index] == key { ties_rise(keys, first, index) }
}

proof fn unchanged_keeps_its_place<K: Ordered>(keys: [K], place: Place) {
  require is_sorted(keys), place.index < keys.size, not place.is_gone
  claim place.is_true(keys, keys, place.index)

  prove every i in 0..keys.size {
    if keys[i] == keys[place.index] {
      ties_before(keys, i) - ties_before(keys, place.index) == i - place.index
    }
  } by {
    ties_rise(keys, min(i, place.index), max(i, place.index))
  }
}

// Whether a cut counts just the titles that come before an old one.
spec fn splits_at_old<C: Catalog>(
  catalogs: [C],
  sizes: [Int],
  cut: [Int],
  old_keys: [C.Key],
  title: Entry,
) -> Bool {
  cut.size == sizes.size and every c in 0..sizes.size {
    0 <= cut[c] <= sizes[c] and every i in 0..sizes[c] {
      comes_before_old(catalogs, c, i, old_keys, title) == (i < cut[c])
    }
  }
}

proof fn split_gives_the_nearest<C: Catalog>(
  catalogs: [C],
  sizes: [Int],
  cut: [Int],
  old_keys: [C.Key],
  title: Entry,
) {
  spec ranks = ranks_of(catalogs)
  spec shown = full_merge(ranks, sizes)

  require are_sorted(catalogs), are_switched(ranks, sizes), sizes.sum() > 0
  require splits_at_old(catalogs, sizes, cut, old_keys, title)
  require title.index < old_keys.size, is_sorted(old_keys)

  claim is_cut(ranks, sizes, cut)
  claim is_nearest(catalogs, shown, min(cut.sum(), sizes.sum() - 1), old_keys, title)

  prove every c in 0..cut.size {
    every d in 0..cut.size {
      if cut[c] > 0 and cut[d] < sizes[d] { ranks.of(c, cut[c] - 1) <= ranks.of(d, cut[d]) }
    }
  } by {
    ranks_agree(catalogs, d, cut[d], c, cut[c] - 1)
  }

  prove every position, entry in shown {
    comes_before_old(catalogs, entry.catalog, entry.index, old_keys, title)
      == (position < cut.sum())
  } by {
    counts_the_earlier(ranks, sizes, cut, position)
  }
}

pub proof fn old_title_is_known<C: Catalog>(
  before: [C],
  catalogs: [C],
  old_contents: [C?],
  title: Entry,
) {
  require are_sorted(before), are_sorted(catalogs), has_title(before, title.catalog, title.index)
  require old_contents.size == before.size <= catalogs.size
  require if old_contents[title.catalog] is some(titles) {
    identical(titles, before[title.catalog])
  } else {
    identical(catalogs[title.catalog], before[title.catalog])
  }

  claim can_follow(catalogs, old_contents, title)
  claim identical(
    keys_before(catalogs, old_contents, title.catalog),
    keys_in(before, title.catalog),
  )
}
