// Gives each title a number, its rank, so that the other proofs compare numbers and not keys.
//
// If the catalogs aren't known to be sorted, every rank is 0. So a fact such as "this rank is at
// most that one" holds for any catalogs, and only a proof that needs ranks to differ has to ask.

import ../catalog { Catalog }
import ../order { are_sorted, comes_before, has_title, is_below, keys_in }

// There's a row for each catalog, or else no rows.
pub spec type Ranks { rows: List<List<Int>> }
  claim every row in @rows {
    every later in 0..row.size {
      every earlier in 0..later { row[earlier] < row[later] }
    }
  }
  claim every c, row in @rows {
    every d in 0..c {
      every rank in row {
        every other in @rows[d] { rank != other }
      }
    }
  }

pub spec fn Ranks.catalog_count(self) -> Int { @rows.size }

// How many of a catalog's titles have a rank.
pub spec fn Ranks.count(self, catalog: Int) -> Int {
  opaque

  claim result >= 0, if @catalog_count() == 0 { result == 1 << 56 }

  if 0 <= catalog < @rows.size { @rows[catalog].size } else { 1 << 56 }
}

pub spec fn Ranks.of(self, catalog: Int, index: Int) -> Int {
  opaque

  claim if @catalog_count() == 0 { result == 0 }

  if 0 <= catalog < @rows.size { @rows[catalog].get(index) else 0 } else { 0 }
}

pub proof fn Ranks.never_fall(self, catalog: Int, index: Int, later: Int) {
  about @of(catalog, index), @of(catalog, later)
  claim if 0 <= index <= later < @count(catalog) { @of(catalog, index) <= @of(catalog, later) }
}

pub proof fn Ranks.differ(self, c: Int, i: Int, d: Int, j: Int) {
  claim if 0 <= c < @catalog_count()
      and 0 <= d < @catalog_count()
      and 0 <= i < @count(c)
      and 0 <= j < @count(d)
      and @of(c, i) == @of(d, j) {
    c == d and i == j
  }
}

pub spec fn ranks_of<C: Catalog>(catalogs: [C]) -> Ranks {
  opaque

  claim result.catalog_count() == if are_sorted(catalogs) { catalogs.size } else { 0 }
  claim if are_sorted(catalogs) {
    every c in 0..catalogs.size { result.count(c) == keys_in(catalogs, c).size }
  }

  if not are_sorted(catalogs) { return Ranks { rows: [] } }
  rows = range_list(0, catalogs.size).map(c => row_of(catalogs, c))
  prove every c, row in rows {
    every later in 0..row.size {
      every earlier in 0..later { row[earlier] < row[later] }
    }
  } by {
    row_rises(catalogs, c)
  }

  prove every c, row in rows {
    every d in 0..c {
      every rank in row {
        every other in rows[d] { rank != other }
      }
    }
  } by {
    rows_differ(catalogs, c, d)
  }

  Ranks { rows }
}

// Ranks are in the same order as the titles.
pub proof fn ranks_agree<C: Catalog>(catalogs: [C], c: Int, i: Int, d: Int, j: Int) {
  claim if are_sorted(catalogs) and has_title(catalogs, c, i) and has_title(catalogs, d, j) {
    comes_before(catalogs, c, i, d, j)
      == (ranks_of(catalogs).of(c, i) < ranks_of(catalogs).of(d, j))
  }

  if are_sorted(catalogs) and has_title(catalogs, c, i) and has_title(catalogs, d, j) {
    counts_agree(catalogs, c, i, d, j)
  }
}

pub proof fn lower_ranks_are_below<C: Catalog>(
  catalogs: [C],
  c: Int,
  i: Int,
  d: Int,
  j: Int,
  key: C.Key,
) {
  require are_sorted(catalogs)
  claim if has_title(catalogs, c, i)
      and is_below(catalogs, d, j, key)
      and ranks_of(catalogs).of(c, i) <= ranks_of(catalogs).of(d, j) {
    is_below(catalogs, c, i, key)
  }

  ranks_agree(catalogs, d, j, c, i)
}

// How many titles come before title i of catalog c, in the catalogs before d and the first j of
// d's.
spec fn counted<C: Catalog>(catalogs: [C], c: Int, i: Int, d: Int, j: Int) -> Int {
  decreases (max(d, 0), max(j, 0))

  if j > 0 {
    return counted(catalogs, c, i, d, j - 1) + Int(comes_before(catalogs, d, j - 1, c, i))
  }

  if d > 0 {
    counted(catalogs, c, i, d - 1, keys_in(catalogs, d - 1).size)
  } else {
    0
  }
}

spec fn rank<C: Catalog>(catalogs: [C], catalog: Int, index: Int) -> Int {
  opaque

  counted(catalogs, catalog, index, catalogs.size, 0)
}

spec fn row_of<C: Catalog>(catalogs: [C], catalog: Int) -> [Int] {
  opaque

  claim result.size == keys_in(catalogs, catalog).size
  claim every index, number in result { number == rank(catalogs, catalog, index) }

  range_list(0, keys_in(catalogs, catalog).size).map(index => rank(catalogs, catalog, index))
}

proof fn counts_rise<C: Catalog>(catalogs: [C], c: Int, i: Int, d: Int, j: Int, e: Int, k: Int) {
  require are_sorted(catalogs)
  require comes_before(catalogs, c, i, d, j), c >= 0, has_title(catalogs, c, i), e >= 0, k >= 0
  decreases (e, k)
  claim counted(catalogs, c, i, e, k) + Int(c < e or (c == e and i < k))
    <= counted(catalogs, d, j, e, k)

  if k > 0 {
    counts_rise(catalogs, c, i, d, j, e, k - 1)
  } else {
    if e > 0 {
      counts_rise(catalogs, c, i, d, j, e - 1, keys_in(catalogs, e - 1).size)
    }
  }
}

proof fn counts_agree<C: Catalog>(catalogs: [C], c: Int, i: Int, d: Int, j: Int) {
  require are_sorted(catalogs), has_title(catalogs, c, i), has_title(catalogs, d, j)
  claim comes_before(catalogs, c, i, d, j) == (rank(catalogs, c, i) < rank(catalogs, d, j))
  claim if rank(catalogs, c, i) == rank(catalogs, d, j) { c == d and i == j }

  if comes_before(catalogs, c, i, d, j) { counts_rise(catalogs, c, i, d, j, catalogs.size, 0) }
  if comes_before(catalogs, d, j, c, i) { counts_rise(catalogs, d, j, c, i, catalogs.size, 0) }
}

proof fn row_rises<C: Catalog>(catalogs: [C], c: Int) {
  require are_sorted(catalogs)

  spec row = row_of(catalogs, c)
  claim every later in 0..row.size {
    every earlier in 0..later { row[earlier] < row[later] }
  } by {
    counts_agree(catalogs, c, earlier, c, later)
  }
}

proof fn rows_differ<C: Catalog>(catalogs: [C], c: Int, d: Int) {
  require are_sorted(catalogs), c != d
  claim every i, number in row_of(catalogs, c) {
    every j, other in row_of(catalogs, d) { number != other }
  } by {
    counts_agree(catalogs, c, i, d, j)
  }
}
