import random
import ./plain { count_by_catalog, full_merge, sizes_of }

fn holds(ranges: Ranges, cut: [Size]) -> Bool {
  for catalog, count in cut {
    if not (ranges.low[catalog] <= count <= ranges.high[catalog]) { return false }
  }

  true
}

test "the ranges hold the cut that's wanted, and are narrow" (seed: u32) {
  var rng = random.new(seed)
  key_count = [1, 7, 100_000][rng.below(3)]
  catalogs = List.filled_by(5, _ => {
    List.filled_by(300 + rng.below(300), _ => rng.below(key_count)).sorted()
  })

  landmarks = Landmarks.new(catalogs, merge.bracket_for(catalogs))
  off = rng.below(6)
  sizes = List<Size>.filled_by(5, i => if i == off { 0 } else { catalogs[i].size })
  shown = full_merge(catalogs).filter(entry => entry.catalog != off)
  for _ in 0..20 {
    position = rng.below(shown.size)
    entry = shown[position]
    cut = count_by_catalog(shown[..position], 5)
    ranges = landmarks.around_position(sizes, position)
    expect holds(ranges, cut) and ranges.high.sum() - ranges.low.sum() < 400
    expect holds(landmarks.around_title(sizes, entry), cut)

    key = catalogs[entry.catalog][entry.index]
    lesser = count_by_catalog(shown.filter(e => catalogs[e.catalog][e.index] < key), 5)
    expect holds(landmarks.around_key(catalogs, sizes, key), lesser)
  }
}

test "sorted catalogs keep all their landmarks, however they overlap or tie" (seed: u32) {
  var rng = random.new(seed)
  catalogs = [0, 3, 197, 400, 1000].map(size => {
    (first, span) = (rng.below(3) * 20, [1, 30, 100_000][rng.below(3)])
    List.filled_by(size, _ => first + rng.below(span)).sorted()
  })

  expect Landmarks.new(catalogs, merge.bracket_for(catalogs)).titles.size == 15
}

test "short catalogs have no landmarks, and long ones never more than 1,023" {
  (size, count) =
    each((0, 0), (31, 0), (32, 1), (4095, 127), (4096, 255), (16_384, 1023), (99_999, 1023))
  catalogs = [List.filled_by(size, i => i)]
  landmarks = Landmarks.new(catalogs, merge.bracket_for(catalogs))
  expect landmarks.titles.size == count and landmarks.counts.size == count
  expect holds(landmarks.around_position(sizes_of(catalogs), size), [size])
}
