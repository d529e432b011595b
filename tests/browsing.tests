// Long sessions on long catalogs, in which every answer is compared with a full merge. A grid takes
// other paths for catalogs that are in memory, so each kind is tried.

import mergedlists { Catalog, Entry, Focus, Grid, Titles }
import random { Rng }
import ./storage { FakeStorage, Storage, stored }
import ../plain { count_by_catalog, first_page, full_merge, last_page }

with Storage = FakeStorage {}

const key_counts = [1, 7, 1000, 100_000]

// The sizes are uneven. The catalogs may be full of ties, and may overlap only partly or not at
// all.
fn random_catalogs(edit rng: Rng) -> List<List<Int>> {
  key_count = key_counts[rng.below(key_counts.size)]
  shift = [0, 0, key_count / 8, key_count, -key_count][rng.below(5)]
  List.filled_by(1 + rng.below(12), catalog => {
    size = rng.below(1 << (3 + rng.below(9)))
    List.filled_by(size, _ => rng.below(key_count) + catalog * shift).sorted()
  })
}

// Browses a grid whose catalogs are in the same order as `numbers`. `find` looks up a number's key.
fn expect_a_full_merge<C: Catalog>(
  edit rng: Rng,
  numbers: [List<Int>],
  edit grid: Grid<C>,
  find: fn(Grid<C>, Int) -> Size fails C.Failure,
) fails C.Failure {
  all = full_merge(numbers)
  var focused = all.first() else return
  var shown = copy all
  var page = grid.page(0, 1) else panic("the grid has a title")
  for _ in 0..150 {
    count = 1 + rng.below(1 << rng.below(8))
    near = (shown.find(focused) else 0) + rng.between(-count, count)
    position = if rng.chance(0.7) { near } else { rng.below(shown.size + 1) }
    entry = if rng.chance(0.5) { shown.get(near) else all[0] } else { all[rng.below(all.size)] }
    keeps_ties_together = rng.chance(0.5)
    match rng.below(9) {
      0 => {
        found = grid.page(position, count, keeps_ties_together)
        rest = shown.slice(position, shown.size) else shown[..0]
        expected = first_page(numbers, rest, count, keeps_ties_together)
        expect (found is none) == expected.is_empty()
        page = found else continue
        expect page.start == position and page.entries == expected
      }
      1 | 2 => {
        is_forward = rng.chance(0.5)
        edge = page.entries[if is_forward { page.entries.size - 1 } else { 0 }]
        cut = shown_before(all, grid.switches, edge) + Int(is_forward and grid.shows(edge))
        (found, expected) = if is_forward {
          (
            grid.page_after(page, count, keeps_ties_together),
            first_page(numbers, shown[cut..], count, keeps_ties_together),
          )
        } else {
          (
            grid.page_before(page, count, keeps_ties_together),
            last_page(numbers, shown[..cut], count, keeps_ties_together),
          )
        }

        expect (found is none) == expected.is_empty()
        page = found else continue
        expect page.entries == expected and shown.find(expected[0]) == page.start
      }
      3 | 4 => {
        expect grid.focus_at(position) == (0 <= position < shown.size)
        focused = shown.get(position) else focused
      }
      5 => {
        expect grid.position_of(entry) == shown.find(entry)
        expect grid.focus_on(entry) == shown.has(entry)
        if shown.has(entry) { focused = entry }
      }
      6 => {
        key = numbers[entry.catalog][entry.index] + rng.between(-1, 1)
        expect find(grid, key) == shown.count(e => numbers[e.catalog][e.index] < key)
      }
      7 => {
        expected = shown.slice(0, position).map(before => count_by_catalog(before, numbers.size))
        expect grid.counts_before(position) == expected
      }
      else => {
        grid.switch(rng.below(numbers.size), rng.chance(0.6))
        shown = all.filter(e => grid.switches[e.catalog])
        following = shown.get(shown_before(all, grid.switches, focused))
        focused = following else shown.last() else focused
      }
    }

    expect grid.focus() == shown.find(focused).map(at => Focus { entry: focused, position: at })
  }
}

fn shown_before(all: [Entry], switches: [Bool], entry: Entry) -> Size {
  all[..all.find(entry) else panic("there's such a title")].count(e => switches[e.catalog])
}

test "browsing lists gives what a full merge has" (seed: u32) {
  var rng = random.new(seed)
  numbers = random_catalogs(edit rng)
  var grid = Grid.new(numbers)
  expect_a_full_merge(edit rng, numbers, edit grid, (shown, key) => shown.position_of_key(key))
}

test "browsing catalogs that aren't in memory gives what a full merge has" (seed: u32) {
  var rng = random.new(seed)
  numbers = random_catalogs(edit rng)
  var grid = Grid.new(stored(numbers))
  expect_a_full_merge(edit rng, numbers, edit grid, (shown, key) => shown.position_of_key(key))
}

// Spells a number so that the texts are in the numbers' order. Each digit is a word, and the words
// have long common prefixes, bytes that are zero or over 127, and sizes on both sides of 8.
const words: List<Text> = [
  "\u{0}",
  "\u{1}\u{0}",
  "\u{1}\u{1}",
  "The Last Day",
  "The Last Night in a Long, Long Week",
  "The Last Night in a Long, Long Year",
  "Up",
  "é",
]

fn spelled(number: Int) -> Text {
  digits = (number + (1 << 21)).to_radix(8, 8)
  digits.bytes.map(digit => words[digit - '0']).join("").trim_end_chars("\u{0}")
}

test "browsing packed titles gives what a full merge has" (seed: u32) {
  var rng = random.new(seed)
  numbers = random_catalogs(edit rng)
  var grid = Grid.new(numbers.map(titles => Titles.of(titles.map(spelled))))
  expect_a_full_merge(edit rng, numbers, edit grid, (shown, key) => {
    shown.position_of_key(spelled(key))
  })
}
