// The catalogs that are off may hold anything. Every page and position still has to be that of a
// plain merge of those that are on.

import mergedlists { Entry, Grid }
import random { Rng }
import ./helpers { nan }
import ../plain { count_by_catalog, merge_of_switched_on }

fn in_order(count: Size) -> List<Int> { List.filled_by(count, i => i) }

test "an unsorted catalog that's off doesn't mislead a jump to a key" {
  unsorted = List.filled_by(100, i => i * 37 % 100)
  grid = Grid.new([in_order(100), in_order(100), unsorted], [true, true, false])
  for key in 0..100 { expect grid.position_of_key(key) == 2 * key }
}

type WayOff = from_the_start | switched | added

test "nor does it spoil a page or a position, however it came to be off" {
  (sorted, unsorted) = (in_order(200), List.filled_by(600, i => i * 34 % 200))
  var grid = Grid.new([sorted, sorted])
  match each(WayOff.all) {
    :from_the_start => grid = Grid.new([sorted, sorted, unsorted], [true, true, false])
    :switched => {
      grid = Grid.new([sorted, sorted, unsorted])
      expect grid.focus_at(600)
      grid.set_switches([true, true, false], keeps_focus: false)
    }
    :added => _ = grid.refresh([], [(unsorted, false)])
  }

  all = List.filled_by(400, position => Entry { catalog: position % 2, index: position / 2 })
  expect grid.size == 400 and grid.focus()?.position == 0
  for position, entry in all {
    expect grid.page(position, 4)?.entries == all[position..].first_items(4)
    expect grid.position_of(entry) == position
    expect grid.position_of_key(entry.index) == 2 * entry.index
  }
}

// Each catalog covers its own part of the order, and the longer ones give a grid landmarks.
fn random_titles(edit rng: Rng) -> List<Int> {
  (first, span) = (rng.below(3) * 20, [1, 5, 60][rng.below(3)])
  List.filled_by(rng.below([4, 300, 300][rng.below(3)]), _ => first + rng.below(span)).sorted()
}

// Spoiled contents are out of order, in a few places or all over, or have NaNs.
fn contents(edit rng: Rng, titles: [Int], is_spoiled: Bool) -> List<F64> {
  var keys = titles.map(title => F64(title))
  if not is_spoiled { return keys }
  odds = [0.02, 0.3, 1.0][rng.below(3)]
  match rng.below(3) {
    0 => keys.reverse()
    1 => keys = keys.map(key => if rng.chance(odds) { F64(rng.below(100)) } else { key })
    else => keys = keys.map(key => if rng.chance(odds) { nan } else { key })
  }

  keys
}

fn expect_a_plain_merge(edit rng: Rng, grid: Grid<List<F64>>, catalogs: [List<Int>]) {
  all = merge_of_switched_on(catalogs, grid.switches)
  keys = all.map(entry => catalogs[entry.catalog][entry.index])
  expect grid.size == all.size
  if grid.focus() is some(focus) { expect all.get(focus.position) == focus.entry }
  for position in rng.below(16)..all.size by 16 {
    expect grid.page(position, 4)?.entries == all[position..].first_items(4)
    expect grid.position_of(all[position]) == position
    expect grid.position_of_key(F64(keys[position])) == keys.find(keys[position])
    expect grid.counts_before(position) == count_by_catalog(all[..position], catalogs.size)
  }
}

test "whatever the catalogs that are off hold, every page and position is right" (seed: u32) {
  var rng = random.new(seed)
  catalogs = List.filled_by(2 + rng.below(4), _ => random_titles(edit rng))
  var are_spoiled = catalogs.map(_ => rng.chance(0.4))
  var grid = Grid.new(
    List.filled_by(catalogs.size, c => contents(edit rng, catalogs[c], are_spoiled[c])),
    are_spoiled.map(is_spoiled => not is_spoiled),
  )

  for _ in 0..8 {
    expect_a_plain_merge(edit rng, grid, catalogs)
    _ = grid.focus_at(rng.below(grid.size + 1))

    // One catalog is spoiled or mended while it's off. It may hold the title that's remembered.
    catalog = rng.below(catalogs.size)
    if rng.chance(0.5) { grid.set_switches(catalogs.map(_ => false)) }
    grid.switch(catalog, false)
    are_spoiled[catalog] = rng.chance(0.5)
    _ = grid.refresh([(catalog, contents(edit rng, catalogs[catalog], are_spoiled[catalog]))])

    // A focus from while a spoiled catalog was on has to be given up.
    shows_spoiled = rng.chance(0.2)
    if shows_spoiled {
      grid.set_switches(catalogs.map(_ => true))
      _ = grid.focus_at(rng.below(grid.size + 1))
    }

    switches = are_spoiled.map(is_spoiled => not is_spoiled and rng.chance(0.9))
    grid.set_switches(switches, keeps_focus: not shows_spoiled)
  }
}
