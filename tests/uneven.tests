// Sessions on computed catalogs of wildly uneven sizes, too long to merge, with any of them off.
// Every call has a limit on its reads, and none may panic, even if some catalogs aren't sorted.

import mergedlists { Catalog, Entry, Grid, Page }
import random { Rng }
import ./storage { FakeStorage, Storage, Stored, resident, stored }

with Storage = FakeStorage {}

// Its keys rise by `gap` after each `run` of ties, and by `leap` once, at `leap_at`.
data Stairs { size: Size, first: Int, gap: Int, run: Int, leap_at: Int, leap: Int, is_sorted: Bool }

fn Stairs.key(self, index: Size) -> Int {
  if index >= @size { panic("a read past the catalog's end") }
  if not @is_sorted {
    return Int((u64(@first + index) *% 0x9e37_79b9_7f4a_7c15) >> 50)
  }

  @first + index / @run * @gap + if index >= @leap_at { @leap } else { 0 }
}

Stairs is Catalog {
  fn title_count(self) -> Size { @size }
  fn key_at(self, index: Size) -> Int { @key(index) }
}

// Returns a number that's as likely to have few bits as many.
fn up_to_bits(edit rng: Rng, bits: Int) -> Int { rng.below(1 << rng.below(bits + 1)) }

fn random_catalogs(edit rng: Rng, are_sorted: Bool) -> List<Stairs> {
  bits = [4, 10, 16, 24, 31, 48][rng.below(6)]
  List.filled_by(1 + up_to_bits(edit rng, 6), _ => {
    size = up_to_bits(edit rng, bits)
    Stairs {
      size,
      first: up_to_bits(edit rng, bits),
      gap: up_to_bits(edit rng, 7),
      run: 1 + up_to_bits(edit rng, bits),
      leap_at: rng.below(size + 1),
      leap: up_to_bits(edit rng, bits + 3),
      is_sorted: are_sorted or rng.chance(0.3),
    }
  })
}

// Counts the shown titles before this one, by a plain binary search of each catalog.
fn plain_position(catalogs: [Stairs], switches: [Bool], entry: Entry) -> Int {
  wanted = (catalogs[entry.catalog].key(entry.index), Int(entry.catalog), Int(entry.index))
  var position = 0
  for catalog, stairs in catalogs {
    var low = 0, high: Int = if switches[catalog] { stairs.size } else { 0 }
    while low < high {
      middle = (low + high) / 2
      if (stairs.key(middle), catalog, middle) < wanted { low = middle + 1 } else { high = middle }
    }

    position += low
  }

  position
}

fn expect_at<C: Catalog>(grid: Grid<C>, catalogs: [Stairs], entry: Entry, position: Int) {
  expect grid.shows(entry) and position < grid.size
  if catalogs.all(stairs => stairs.is_sorted) {
    expect position == plain_position(catalogs, grid.switches, entry)
  }
}

fn browse<C: Catalog>(edit rng: Rng, catalogs: [Stairs], edit grid: Grid<C>) fails C.Failure {
  // These are the limits of reads.tests, with each catalog's own number of halvings.
  halvings = catalogs.sum(stairs => u64(stairs.size).bit_width())
  max_reads = (if C.is_in_memory { 6 } else { 3 }) * halvings + 6 * catalogs.size + 100

  var page = grid.page(0, 3) else return
  for _ in 0..60 {
    position = match rng.below(3) {
      0 => rng.below(grid.size + 1)
      1 => grid.size - rng.below(50)
      else => (grid.focus()?.position else 0) + rng.between(-300, 300)
    }

    catalog = rng.below(catalogs.size)
    entry = Entry { catalog, index: rng.below(catalogs[catalog].size + 1) }
    count = 1 + rng.below(40)
    keeps_ties_together = rng.chance(0.5)
    before = Storage.reads
    var found: Page? = none
    match rng.below(9) {
      0 => found = grid.page(position, count, keeps_ties_together)
      1 => found = grid.page_after(page, count, keeps_ties_together)
      2 => found = grid.page_before(page, count, keeps_ties_together)
      3 => _ = grid.counts_before(position)
      4 => if grid.position_of(entry) is some(at) { expect_at(grid, catalogs, entry, at) }
      5 => _ = grid.focus_at(position)
      6 => _ = grid.focus_on(entry)
      7 => grid.switch(catalog, rng.chance(0.5))
      else => {
        odds = rng.float()
        grid.set_switches(catalogs.map(_ => rng.chance(odds)), keeps_focus: rng.chance(0.9))
      }
    }

    // Keeping ties together merges one more title, and may compare it with each of the page's.
    for_ties = if keeps_ties_together and found is not none { 2 + count } else { 0 }
    expect Storage.reads - before <= max_reads + for_ties
    if grid.focus() is some(focus) { expect_at(grid, catalogs, focus.entry, focus.position) }

    page = found else continue
    last = page.entries.size - 1
    expect_at(grid, catalogs, page.entries[0], page.start)
    expect_at(grid, catalogs, page.entries[last], page.start + last)
  }
}

test "uneven catalogs are browsed with few reads" (seed: u32, are_sorted: Bool) {
  var rng = random.new(seed)
  catalogs = random_catalogs(edit rng, are_sorted)
  var grid = Grid.new(stored(catalogs))
  browse(edit rng, catalogs, edit grid)
}

test "so they are in memory" (seed: u32, are_sorted: Bool) {
  var rng = random.new(seed)
  catalogs = random_catalogs(edit rng, are_sorted)
  var grid = Grid.new(resident(catalogs))
  browse(edit rng, catalogs, edit grid)
}

test "a refresh of uneven catalogs reads no more than two jumps may" (seed: u32, are_sorted: Bool) {
  var rng = random.new(seed), catalogs = random_catalogs(edit rng, are_sorted)
  var grid = Grid.new(stored(catalogs))
  _ = grid.focus_at(rng.below(grid.size + 1))
  screen = grid.page(rng.below(grid.size + 1), 40)
  grid.set_switches(catalogs.map(_ => rng.chance(0.7)))

  // It searches the old contents of the titles that it follows, and the new contents of all.
  longest = catalogs.map(stairs => u64(stairs.size).bit_width()).max() else 0
  var replaced = List<(Size, Stored<Stairs>)>(), added = List<(Stored<Stairs>, Bool)>()
  for catalog, file in stored(random_catalogs(edit rng, are_sorted)) {
    if catalog < catalogs.size {
      replaced.push((catalog, file))
      catalogs[catalog] = file.contents
    } else {
      added.push((file, rng.chance(0.7)))
      catalogs.push(file.contents)
    }
  }

  before = Storage.reads
  start = grid.refresh(replaced, added, screen)
  halvings = catalogs.sum(stairs => u64(stairs.size).bit_width())
  expect Storage.reads - before <= 2 * (2 * halvings + longest + catalogs.size + 4)
  expect (start is none) == (screen is none or grid.size == 0) and (start else -1) < grid.size
  if grid.focus() is some(focus) { expect_at(grid, catalogs, focus.entry, focus.position) }
  browse(edit rng, catalogs, edit grid)
}
