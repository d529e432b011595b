// What one landmark says of the titles on each side of it.

part of landmarks

// How many titles each catalog has, on or off.
spec fn totals(ranks: Ranks) -> [Int] {
  opaque

  claim result.size == ranks.catalog_count(), every c, count in result { count == ranks.count(c) }

  range_list(0, ranks.catalog_count()).map(c => ranks.count(c))
}

spec fn row(counts: [u32], landmark: Int, width: Int) -> [u32] {
  start = landmark * width
  if 0 <= start <= start + width <= counts.size { counts[start..start + width] } else { [] }
}

spec fn is_landmark(ranks: Ranks, cut: [Int], title: Entry) -> Bool {
  is_cut_before(ranks, totals(ranks), cut, title)
}

spec fn Landmarks.count(self, landmark: Int, width: Int, catalog: Int) -> Int {
  row(@counts, landmark, width).get(catalog) else 0
}

spec fn Landmarks.shown_cut(self, landmark: Int, sizes: [Int]) -> [Int] {
  opaque

  claim result.size == sizes.size
  claim every c, count in result { count == min(@count(landmark, sizes.size, c), sizes[c]) }

  range_list(0, sizes.size).map(c => min(@count(landmark, sizes.size, c), sizes[c]))
}

spec fn is_title_below<C: Catalog>(catalogs: [C], title: Entry, key: C.Key) -> Bool {
  is_below(catalogs, title.catalog, title.index, key)
}

proof fn adding_keeps_them_true(
  ranks: Ranks,
  before: Landmarks,
  after: Landmarks,
  counts: [u32],
  cut: [Int],
  title: Entry,
) {
  require before.are_true(ranks), is_landmark(ranks, cut, title)
  require counts.size == cut.size and every c in 0..cut.size { counts[c] == cut[c] }
  require after.titles == before.titles + [title], after.counts == before.counts + counts
  claim after.are_true(ranks)
}

// That stays true when catalogs are switched off.
proof fn Landmarks.is_before_its_title(self, ranks: Ranks, landmark: Int, sizes: [Int]) {
  require @are_true(ranks), is_exact(ranks, sizes), 0 <= landmark < @titles.size
  claim is_cut_before(ranks, sizes, @shown_cut(landmark, sizes), @titles[landmark])
}

proof fn Landmarks.has_key_on_one_side<C: Catalog>(
  self,
  catalogs: [C],
  landmark: Int,
  sizes: [Int],
  key: C.Key,
) {
  spec ranks = ranks_of(catalogs)
  spec cut = @shown_cut(landmark, sizes)

  require are_sorted(catalogs),
    @are_true(ranks),
    is_exact(ranks, sizes),
    0 <= landmark < @titles.size

  claim every c in 0..sizes.size {
    0 <= cut[c] <= sizes[c]
      and if is_title_below(catalogs, @titles[landmark], key) {
        cut[c] == 0 or is_below(catalogs, c, cut[c] - 1, key)
      } else {
        cut[c] == sizes[c] or not is_below(catalogs, c, cut[c], key)
      }
  } by {
    title = @titles[landmark]
    lower_ranks_are_below(catalogs, c, cut[c] - 1, title.catalog, title.index, key)
    lower_ranks_are_below(catalogs, title.catalog, title.index, c, cut[c], key)
  }
}
