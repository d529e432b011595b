// A few cuts that are spread evenly through the combined order, so that a search can start with
// narrow ranges. They cover every catalog, on or off, and so a switch doesn't change them.

part proofs/landmarks

import ./catalog { Catalog, Entry, has_nan }
import ./merge
import ./order { are_sorted, is_below }
import ./proofs/cuts {
  are_cuts, cuts_in_order, is_cut, is_cut_before, is_exact, surround, surround_key,
}
import ./proofs/full_merge { passes_through, takes_next }
import ./proofs/ranks { Ranks, lower_ranks_are_below, ranks_of }
import ./selection { Ranges, is_before }
import ./tournament { Bracket }

// The order is halved at most this often, which gives 1,023 landmarks.
const max_halvings = 10

// Landmarks are at least about this many titles apart, for each catalog.
const min_spacing = 16

pub type Landmarks {
  // The title just after each landmark.
  titles: List<Entry> = [],
  // Each landmark's cut, one after another.
  counts: List<u32> = [],
}

// Whether each landmark is the cut just before its title, in these catalogs.
pub spec fn Landmarks.are_true(self, ranks: Ranks) -> Bool {
  opaque

  @counts.size == @titles.size * ranks.catalog_count() and every landmark, title in @titles {
    is_landmark(ranks, row(@counts, landmark, ranks.catalog_count()), title)
  }
}

// How many numbers and titles they take up.
pub spec fn Landmarks.size(self) -> Int { @titles.size + @counts.size }

// There are none if the catalogs aren't in memory, or one is too long for a u32 to count, or an
// unsorted one has misled the search for them.
pub fn Landmarks.new<C: Catalog>(catalogs: [C], bracket: Bracket) -> Landmarks fails C.Failure {
  claim if succeeds and are_sorted(catalogs) { result.are_true(ranks_of(catalogs)) }
  claim if succeeds { result.size() <= 1023 * (catalogs.size + 1) }

  var landmarks = Landmarks {}
  if not C.is_in_memory or catalogs.is_empty() { return landmarks }
  sizes = catalogs.map(titles => titles.title_count())
  if sizes.any(size => u32.of(size) is none) { return landmarks }

  halvings = min(u64(sizes.sum() / (2 * min_spacing * sizes.size)).bit_width(), max_halvings)
  if halvings == 0 { return landmarks }
  landmarks.titles.reserve_exact((1 << halvings) - 1)
  landmarks.counts.reserve_exact(((1 << halvings) - 1) * sizes.size)
  landmarks.add_between(catalogs, bracket, sizes, Ranges.whole(sizes), halvings)
  proof scaling_keeps_order(landmarks.titles.size, 1024, sizes.size)
  if landmarks.are_in_place(catalogs, sizes) { landmarks } else { Landmarks {} }
}

// Whether each landmark is just before its title in every catalog that's sorted. That's all that a
// search of those catalogs needs, whatever the others hold.
fn Landmarks.are_in_place<C: Catalog>(self, catalogs: [C], sizes: [Size]) -> Bool fails C.Failure {
  var previous: (C.Key, Size)? = none

  // Each catalog's count when it was last checked. No count is -1, so its first is always checked.
  var checked = List<Int>.filled(sizes.size, -1)
  for landmark, title in @titles {
    key = catalogs[title.catalog].key_at(title.index)
    if has_nan(key) { return false }
    counts = @counts.chunk(landmark, sizes.size)
    for catalog, count in counts { catalogs[catalog].prefetch_text(count) }
    for catalog, count in counts {
      if catalog == title.catalog or count == checked[catalog] { continue }
      if count > 0 and not is_before(catalogs, catalog, count - 1, key, title.catalog) {
        return false
      }

      // A merge chose the title as the least of those after the cut, which only a NaN can upset.
      if count < sizes[catalog] and has_nan(catalogs[catalog].key_at(count)) { return false }
      checked[catalog] = count
    }

    // A count that was checked for an earlier title only stands if the titles are in order.
    place = (key, title.catalog)
    if previous is some(earlier) and place < earlier { return false }
    previous = place
  }

  true
}

fn Landmarks.add_between<C: Catalog>(
  edit self,
  catalogs: [C],
  bracket: Bracket,
  sizes: [Size],
  ranges: Ranges,
  halvings: Int,
) fails C.Failure {
  decreases halvings
  spec ranks = ranks_of(catalogs)
  spec is_between_cuts = are_sorted(catalogs)
    and sizes == totals(ranks)
    and are_cuts(ranks, sizes, ranges.low, ranges.high)
  proved require 0 <= halvings <= 10 and ranges.low.size == sizes.size
  proved require @counts.size == @titles.size * sizes.size
  claim if succeeds { @titles.size == old @titles.size + (1 << halvings) - 1 }
  claim if succeeds { @counts.size == @titles.size * sizes.size }
  claim if succeeds and is_between_cuts and (old self).are_true(ranks) { @are_true(ranks) }

  if halvings <= 0 { return }

  // Roughly the middle will do, and is much quicker to find.
  first = ranges.low.sum()
  span = ranges.high.sum() - first
  cut = selection.cut_near(catalogs, bracket, ranges, first + span * 7 / 16, first + span * 9 / 16)

  // allow(deep-input): it goes no deeper than max_halvings.
  @add_between(
    catalogs,
    bracket,
    sizes,
    Ranges { low: copy ranges.low, high: copy cut },
    halvings - 1,
  )
  @add(catalogs, bracket, sizes, cut)
  @add_between(catalogs, bracket, sizes, Ranges { low: cut, high: copy ranges.high }, halvings - 1)
}

fn Landmarks.add<C: Catalog>(edit self, catalogs: [C], bracket: Bracket, sizes: [Size], cut: [Size])
    fails C.Failure {
  spec ranks = ranks_of(catalogs)
  spec is_a_cut = are_sorted(catalogs) and sizes == totals(ranks) and is_cut(ranks, sizes, cut)
  claim if succeeds {
    @titles.size == old @titles.size + 1 and @counts.size == old @counts.size + cut.size
  }

  claim if succeeds and is_a_cut and (old self).are_true(ranks) { @are_true(ranks) }

  [title] = merge.titles_from(catalogs, bracket, sizes, cut, :forward, 1) else {
    panic("landmarks are far enough apart that a title follows each")
  }

  proof if is_a_cut {
    passes_through(ranks, sizes, cut)
    takes_next(ranks, sizes, cut.sum())
  }

  spec before = self
  counts = cut.map(count => u32(count))
  @titles.push(title)
  @counts.extend(counts)
  proof if is_a_cut and before.are_true(ranks) {
    adding_keeps_them_true(ranks, before, self, counts, cut, title)
  }
}

// Returns ranges that hold the cut at a position.
pub fn Landmarks.around_position(self, sizes: [Size], position: Size) -> Ranges {
  claim every ranks: Ranks {
    if @are_true(ranks) and is_exact(ranks, sizes) {
      are_cuts(ranks, sizes, result.low, result.high)
    }
  }

  var search = Bisection { passed: 0, width: @titles.size }
  while search.middle() is some(landmark) {
    invariant search.end() <= @titles.size
    invariant search.passed == 0 or @shown_cut(search.passed - 1, sizes).sum() <= position
    invariant search.end() == @titles.size or @shown_cut(search.end(), sizes).sum() > position

    search.narrow(@position_of(landmark, sizes) <= position)
  }

  ranges = @after(search.passed, sizes)
  prove every ranks: Ranks {
    if @are_true(ranks) and is_exact(ranks, sizes) {
      are_cuts(ranks, sizes, ranges.low, ranges.high)
    }
  } by {
    if search.passed > 0 { @is_before_its_title(ranks, search.passed - 1, sizes) }
    if search.passed < @titles.size { @is_before_its_title(ranks, search.passed, sizes) }
    if 0 < search.passed < @titles.size { cuts_in_order(ranks, sizes, ranges.low, ranges.high) }
  }

  ranges
}

// Returns ranges that hold the cut just before a title.
pub fn Landmarks.around_title(self, sizes: [Size], entry: Entry) -> Ranges {
  spec is_shown = entry.catalog < sizes.size and entry.index < sizes[entry.catalog]
  claim result.high.size == sizes.size and every c, count in result.high { count <= sizes[c] }
  claim if is_shown {
    result.low[entry.catalog] <= entry.index <= result.high[entry.catalog]
  }

  claim every ranks: Ranks {
    if @are_true(ranks) and is_exact(ranks, sizes) and is_shown {
      surround(ranks, sizes, result.low, result.high, entry)
    }
  }

  var search = Bisection { passed: 0, width: @titles.size }
  while search.middle() is some(landmark) {
    invariant if is_shown and search.passed > 0 {
      @count(search.passed - 1, sizes.size, entry.catalog) <= entry.index
    }

    invariant if is_shown and search.end() < @titles.size {
      @count(search.end(), sizes.size, entry.catalog) > entry.index
    }

    search.narrow(@counts.chunk(landmark, sizes.size)[entry.catalog] <= entry.index)
  }

  @after(search.passed, sizes)
}

// Returns ranges that hold the cut after the titles whose keys are less than this one.
pub fn Landmarks.around_key<C: Catalog>(self, catalogs: [C], sizes: [Size], key: C.Key) -> Ranges
    fails C.Failure {
  spec ranks = ranks_of(catalogs)
  spec is_known = are_sorted(catalogs) and @are_true(ranks) and is_exact(ranks, sizes)
  claim if succeeds and is_known { surround_key(catalogs, sizes, result.low, result.high, key) }

  var search = Bisection { passed: 0, width: @titles.size }
  while search.middle() is some(landmark) {
    invariant if is_known and search.passed > 0 {
      is_title_below(catalogs, @titles[search.passed - 1], key)
    }

    invariant if is_known and search.end() < @titles.size {
      not is_title_below(catalogs, @titles[search.end()], key)
    }

    title = @titles[landmark]
    search.narrow(C.is_key_less(catalogs[title.catalog].key_at(title.index), key))
  }

  proof if is_known and search.passed > 0 {
    @has_key_on_one_side(catalogs, search.passed - 1, sizes, key)
  }

  proof if is_known and search.passed < @titles.size {
    @has_key_on_one_side(catalogs, search.passed, sizes, key)
  }

  @after(search.passed, sizes)
}

// A binary search, which has passed some landmarks and has `width` more to choose among.
type Bisection { passed: Size, width: Size }

spec fn Bisection.end(self) -> Int { @passed + @width }

fn Bisection.middle(self) -> Size? {
  if @width > 0 { @passed + @width / 2 } else { none }
}

// Nothing can predict whether the middle passes, so that isn't a branch.
inline fn Bisection.narrow(edit self, passes: Bool) {
  spec middle = old @passed + old @width / 2
  proved require @width > 0
  claim @passed == if passes { middle + 1 } else { old @passed }
  claim @end() == if passes { (old self).end() } else { middle }

  @passed += (@width / 2 + 1) * Int(passes)
  @width = (@width - Int(passes)) / 2
}

// Returns the ranges from the last landmark that was passed to the next one.
fn Landmarks.after(self, passed: Size, sizes: [Size]) -> Ranges {
  claim result.low
    == if passed > 0 { @shown_cut(passed - 1, sizes) } else { cuts.zeros(sizes.size) }
  claim result.high == if passed < @titles.size { @shown_cut(passed, sizes) } else { sizes }

  Ranges {
    low: if passed > 0 { @cut(passed - 1, sizes) } else { List.filled(sizes.size, 0) },
    high: if passed < @titles.size { @cut(passed, sizes) } else { copy sizes },
  }
}

// Returns a landmark's cut among the catalogs that take part.
fn Landmarks.cut(self, landmark: Size, sizes: [Size]) -> List<Size> {
  claim result == @shown_cut(landmark, sizes)

  counts = @counts.chunk(landmark, sizes.size)
  List.filled_by(sizes.size, catalog => min(Int(counts[catalog]), sizes[catalog]))
}

inline fn Landmarks.position_of(self, landmark: Size, sizes: [Size]) -> Int {
  claim result == @shown_cut(landmark, sizes).sum()

  counts = @counts.chunk(landmark, sizes.size)
  var shown = 0
  for catalog, count in counts { shown += min(Int(count), sizes[catalog]) }

  shown
}
