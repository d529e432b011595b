import random
import ./plain { Letter, count_by_catalog, full_merge, sizes_of, sorted_catalogs }

// Compares the cut at each position, and the cut before each title, with a full merge.
fn expect_every_cut(catalogs: [List<Int>]) {
  sizes = sizes_of(catalogs)
  bracket = merge.bracket_for(catalogs)
  var expected = count_by_catalog([], catalogs.size)
  for position, entry in full_merge(catalogs) {
    expect cut_at(catalogs, bracket, Ranges.whole(sizes), position) == expected
    expect cut_before_title(catalogs, Ranges.whole(sizes), entry) == expected
    expected[entry.catalog] += 1
  }

  expect cut_at(catalogs, bracket, Ranges.whole(sizes), sizes.sum()) == expected
}

test "a cut through a tie takes the earlier catalogs first" {
  catalogs: List<List<Int>> = [[1, 5, 5], [5, 5, 9], [0, 5]]
  bracket = merge.bracket_for(catalogs)
  expect cut_at(catalogs, bracket, Ranges.whole(sizes_of(catalogs)), 5) == [3, 1, 1]
}

test "no catalogs, or only empty ones, have one cut" {
  expect_every_cut([])
  expect_every_cut([[], []])
}

test "every cut is a full merge's" (letters: List<List<Letter>>) {
  expect_every_cut(sorted_catalogs(letters))
}

test "every cut is right in all worlds of three catalogs, with up to four titles of two keys" {
  var choices = List<List<Int>>()
  for size in 0..=4 {
    for zeros in 0..=size { choices.push(List.filled_by(size, i => Int(i >= zeros))) }
  }

  for a in choices {
    for b in choices {
      for c in choices { expect_every_cut([a, b, c]) }
    }
  }
}

// Generated lists are too short to need many rounds, so these are built from a seed.
test "every cut is right in long catalogs of uneven sizes, however they overlap" {
  var rng = random.new(each(0..4))
  key_count = each(1, 7, 100_000)
  shift = each(0, 3000, 100_000, -100_000)
  var catalogs = List<List<Int>>()
  for catalog in 0..2 + rng.below(20) {
    size = rng.below(1 << rng.below(9))
    catalogs.push(List.filled_by(size, _ => rng.below(key_count) + catalog * shift).sorted())
  }

  expect_every_cut(catalogs)
}

test "catalogs that aren't sorted still give a cut of the right size" (
  catalogs: List<List<Int>>,
  place: u8,
) {
  sizes = sizes_of(catalogs)
  bracket = merge.bracket_for(catalogs)
  position = Int(place) % (sizes.sum() + 1)
  cut = cut_at(catalogs, bracket, Ranges.whole(sizes), position)
  expect cut.sum() == position
  for catalog, count in cut { expect count <= sizes[catalog] }
}

test "a search between two cuts finds a full merge's cut" (seed: u32) {
  var rng = random.new(seed)
  key_count = [1, 7, 100_000][rng.below(3)]
  shift = [0, 3000, 100_000, -100_000][rng.below(4)]
  catalogs = List.filled_by(1 + rng.below(20), catalog => {
    List
      .filled_by(rng.below(1 << rng.below(9)), _ => rng.below(key_count) + catalog * shift)
      .sorted()
  })

  all = full_merge(catalogs)
  bracket = merge.bracket_for(catalogs)
  [low, from, to, high] = List.filled_by(4, _ => rng.below(all.size + 1)).sorted() else return
  ranges = Ranges {
    low: count_by_catalog(all[..low], catalogs.size),
    high: count_by_catalog(all[..high], catalogs.size),
  }

  expected = count_by_catalog(all[..from], catalogs.size)
  expect cut_at(catalogs, bracket, ranges, from) == expected
  expect cut_near(catalogs, bracket, ranges, from, from) == expected
  if from < high {
    expect cut_before_title(catalogs, ranges, all[from]) == expected
  }

  near = cut_near(catalogs, bracket, ranges, from, to)
  expect from <= near.sum() <= to and near == count_by_catalog(all[..near.sum()], catalogs.size)
}
