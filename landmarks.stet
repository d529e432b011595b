// A few cuts that are spread evenly through the combined order, so that a search can start with
// narrow ranges. They cover every catalog, on or off, and so a switch doesn't change them.

import ./catalog { Catalog, Entry }
import ./merge
import ./selection { Ranges }
import ./tournament { Bracket }

// The order is halved at most this often, which gives 1,023 landmarks.
const max_halvings = 10

// Landmarks are at least about this many titles apart, for each catalog.
const min_spacing = 16

pub type Landmarks {
  // The title just after each landmark.
  titles: List<Entry> = [],
  // Each landmark's cut, one after another.
  counts: List<u32> = [],
}

// There are none if the catalogs aren't in memory, or one is too long for a u32 to count.
pub fn Landmarks.new<C: Catalog>(catalogs: [C], bracket: Bracket) -> Landmarks fails C.Failure {
  var landmarks = Landmarks {}
  if not C.is_in_memory or catalogs.is_empty() { return landmarks }
  sizes = catalogs.map(titles => titles.title_count())
  if sizes.any(size => u32.of(size) is none) { return landmarks }

  halvings = min(u64(sizes.sum() / (2 * min_spacing * sizes.size)).bit_width(), max_halvings)
  if halvings == 0 { return landmarks }
  landmarks.titles.reserve_exact((1 << halvings) - 1)
  landmarks.counts.reserve_exact(((1 << halvings) - 1) * sizes.size)
  landmarks.add_between(catalogs, bracket, Ranges.whole(sizes), halvings)
  landmarks
}

fn Landmarks.add_between<C: Catalog>(
  edit self,
  catalogs: [C],
  bracket: Bracket,
  ranges: Ranges,
  halvings: Int,
) fails C.Failure {
  decreases halvings

  if halvings <= 0 { return }

  // Roughly the middle will do, and is much quicker to find.
  first = ranges.low.sum()
  span = ranges.high.sum() - first
  cut = selection.cut_near(catalogs, bracket, ranges, first + span * 7 / 16, first + span * 9 / 16)

  // allow(deep-input): it goes no deeper than max_halvings.
  @add_between(catalogs, bracket, Ranges { low: copy ranges.low, high: copy cut }, halvings - 1)
  for count in cut { @counts.push(u32(count)) }
  var after = copy cut
  @titles.extend(merge.walk(catalogs, bracket, ranges.low, ranges.high, edit after, :forward, 1, 1))
  @add_between(catalogs, bracket, Ranges { low: cut, high: copy ranges.high }, halvings - 1)
}

// Returns ranges that hold the cut at a position.
pub fn Landmarks.around_position(self, sizes: [Size], position: Size) -> Ranges {
  @between(sizes, landmark => {
    var shown = 0
    for catalog, count in @counts.chunk(landmark, sizes.size) {
      shown += min(Int(count), sizes[catalog])
    }

    shown <= position
  })
}

// Returns ranges that hold the cut just before a title.
pub fn Landmarks.around_title(self, sizes: [Size], entry: Entry) -> Ranges {
  @between(sizes, landmark => @counts[landmark * sizes.size + entry.catalog] <= entry.index)
}

// Returns ranges that hold the cut after the titles that pass a test.
pub fn Landmarks.around_change<E>(
  self,
  sizes: [Size],
  is_before: fn(Entry) -> Bool fails E,
) -> Ranges fails E {
  @between(sizes, landmark => is_before(@titles[landmark]))
}

// Returns the ranges from the last landmark that passes a test to the first that doesn't.
fn Landmarks.between<E>(self, sizes: [Size], is_before: fn(Size) -> Bool fails E) -> Ranges
    fails E {
  var passed = 0, step = (@titles.size + 1) / 2
  while step > 0 {
    passed += step * Int(is_before(passed + step - 1))
    step /= 2
  }

  Ranges {
    low: if passed > 0 { @cut(passed - 1, sizes) } else { List.filled(sizes.size, 0) },
    high: if passed < @titles.size { @cut(passed, sizes) } else { copy sizes },
  }
}

// Returns a landmark's cut among the catalogs that take part.
fn Landmarks.cut(self, landmark: Size, sizes: [Size]) -> List<Size> {
  counts = @counts.chunk(landmark, sizes.size)
  List.filled_by(sizes.size, catalog => min(Int(counts[catalog]), sizes[catalog]))
}
