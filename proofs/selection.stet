// The terms in which the searches say how far they've got.

part of selection

// Whether this can be the answer to "is that title before the key, as if the key were in catalog
// `tied`?" Either can, if the catalog doesn't say what its keys are.
pub spec fn may_answer<C: Catalog>(
  catalogs: [C],
  catalog: Int,
  index: Int,
  key: C.Key,
  tied: Int,
  answer: Bool,
) -> Bool {
  opaque

  if not has_title(catalogs, catalog, index) { return true }
  probe = keys_in(catalogs, catalog)[index]
  answer == if catalog < tied { not (key < probe) } else { probe < key }
}

// Comparing with a title's key is comparing with its rank.
proof fn key_stands_for_title<C: Catalog>(
  catalogs: [C],
  catalog: Int,
  index: Int,
  key: C.Key,
  pivot: Entry,
) {
  spec ranks = ranks_of(catalogs)
  spec applies = catalog != pivot.catalog
    and 0 <= catalog < catalogs.size
    and pivot.catalog < catalogs.size
    and 0 <= index < ranks.count(catalog)
    and pivot.index < ranks.count(pivot.catalog)
    and (not has_title(catalogs, pivot.catalog, pivot.index)
      or identical(key, keys_in(catalogs, pivot.catalog)[pivot.index]))
  claim if applies and may_answer(catalogs, catalog, index, key, pivot.catalog, true) {
    ranks.of(catalog, index) <= ranks.of(pivot.catalog, pivot.index)
  }

  claim if applies and may_answer(catalogs, catalog, index, key, pivot.catalog, false) {
    ranks.of(pivot.catalog, pivot.index) <= ranks.of(catalog, index)
  }

  ranks_agree(catalogs, catalog, index, pivot.catalog, pivot.index)
}

// Whether a title was put on the right side of a rank, if it's below the limit.
spec fn is_halved(
  ranks: Ranks,
  catalog: Int,
  index: Int,
  limit: Int,
  passed: Bool,
  rank: Int,
) -> Bool {
  if passed {
    ranks.of(catalog, index) <= rank
  } else {
    index >= limit or rank <= ranks.of(catalog, index)
  }
}

// Whether each catalog's titles pass the test up to `starts`, and fail it from `ends` on.
pub spec fn are_narrowed<C: Catalog>(
  catalogs: [C],
  low: [Int],
  high: [Int],
  starts: [Int],
  ends: [Int],
  key: C.Key,
  tied: Int,
) -> Bool {
  high.size == low.size
    and starts.size == low.size
    and ends.size == low.size
    and every c in 0..low.size {
      low[c] <= starts[c] <= ends[c] <= high[c]
        and (starts[c] == low[c] or may_answer(catalogs, c, starts[c] - 1, key, tied, true))
        and (ends[c] == high[c] or may_answer(catalogs, c, ends[c], key, tied, false))
    }
}

// Whether the searches in from..to each cover what's left of a catalog of their own.
spec fn are_open(
  searches: [Search],
  from: Int,
  to: Int,
  slots: [Int],
  starts: [Int],
  ends: [Int],
) -> Bool {
  0 <= from <= to <= searches.size
    and slots.size == starts.size
    and ends.size == starts.size
    and every i in from..to {
      searches[i].catalog < starts.size
        and slots[searches[i].catalog] == i
        and searches[i].width == ends[searches[i].catalog] - starts[searches[i].catalog]
        and searches[i].width > 0
        and searches[i].middle == starts[searches[i].catalog] + searches[i].width / 2
    }
}

// Whether a catalog has a search in from..to.
spec fn is_listed(searches: [Search], from: Int, to: Int, slots: [Int], catalog: Int) -> Bool {
  0 <= catalog < slots.size
    and 0 <= from <= slots[catalog] < to <= searches.size
    and searches[slots[catalog]].catalog == catalog
}

spec fn is_tested<C: Catalog>(catalogs: [C], search: Search, key: C.Key, tied: Int) -> Bool {
  (search.passed == 0 or search.passed == 1)
    and may_answer(catalogs, search.catalog, search.middle, key, tied, search.passed == 1)
}
