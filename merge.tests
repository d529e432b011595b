import ./plain { Letter, count_by_catalog, full_merge, sizes_of, sorted_catalogs }

fn passed(
  catalogs: [List<Int>],
  edit cut: [Size],
  direction: Direction,
  steps: Size,
  stride: Size = 1,
) -> List<Entry> {
  top = List<Size>.filled(cut.size, 0)
  walk(catalogs, bracket_for(catalogs), top, sizes_of(catalogs), edit cut, direction, steps, stride)
}

test "titles that tie come in catalog order, and backward in the opposite order" {
  catalogs: List<List<Int>> = [[5, 5], [], [1, 5]]
  var cut: List<Size> = [0, 0, 0]
  forward = passed(catalogs, edit cut, :forward, 9)
  expect forward.map(e => (e.catalog, e.index)) == [(2, 0), (0, 0), (0, 1), (2, 1)]
  expect passed(catalogs, edit cut, :backward, 9) == forward.reversed()
  expect cut == [0, 0, 0]
}

test "a stride passes whole blocks, in the order of their last titles" {
  catalogs: List<List<Int>> = [[1, 8, 9, 9, 9], [2, 3, 4]]
  var cut: List<Size> = [0, 0]
  entries = passed(catalogs, edit cut, :forward, 9, stride: 2)
  expect entries.map(e => (e.catalog, e.index)) == [(1, 1), (0, 1), (0, 3)]
  expect cut == [4, 2]
}

test "a walk from any cut passes what a full merge has there" (
  letters: List<List<Letter>>,
  place: u8,
  steps: u8,
  direction: Direction,
) {
  catalogs = sorted_catalogs(letters)
  all = full_merge(catalogs)
  start = Int(place) % (all.size + 1)
  var cut = count_by_catalog(all[..start], catalogs.size)
  entries = passed(catalogs, edit cut, direction, steps)

  if direction is :forward {
    expect entries == all[start..].first_items(steps)
    expect cut == count_by_catalog(all[..start + entries.size], catalogs.size)
  } else {
    expect entries.reversed() == all[..start].last_items(steps)
    expect cut == count_by_catalog(all[..start - entries.size], catalogs.size)
  }
}
