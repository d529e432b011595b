// Catalogs in files that change size or become unreadable behind the grid's back.

import mergedlists { Catalog, Entry, Focus, Grid }
import random { Rng }
import ./helpers { focus, panics }
import ./storage { FakeStorage, Storage, Stored, Unreadable, stored }
import ../plain { Identity, identities, merge_of_switched_on, nearest, switches_from }

with Storage = FakeStorage {}

// Each letter is a title.
type File = Stored<List<u8>>

fn file_of(name: Str, letters: Str) -> File { Stored { name, contents: copy letters.bytes } }

fn files_of(catalogs: [Text]) -> List<File> { stored(catalogs.map(letters => copy letters.bytes)) }

fn grid_with_focus_at(position: Size, catalogs: List<Text> = ["ACEG", "BDFH", "Z"]) -> Grid<File> {
  var grid = Grid.new(files_of(catalogs))
  expect grid.focus_at(position)
  grid
}

fn titles_from(grid: Grid<File>, start: Size) -> Text {
  entries = grid.page(start, 99)?.entries else []
  entries.map(entry => u8(grid.catalogs[entry.catalog].key_at(entry.index))).utf8_lossy()
}

// The focus is on H, catalog 0 has been cut down to A, and then catalog 2 has gone off.
fn grid_cut_short() -> Grid<File> {
  var grid = grid_with_focus_at(7)
  Storage.cut_to["0"] = 1
  grid.switch(2, false)
  grid
}

test "a catalog that's cut short keeps its size when another is switched" {
  grid = grid_cut_short()
  expect grid.size == 8 and grid.focus() == focus(1, 3, position: 7)
  expect grid.position_of(Entry { catalog: 0, index: 2 }) fails Unreadable {}
}

test "switching it off mends the grid, and it comes back with its new size" {
  var grid = grid_cut_short()
  grid.switch(0, false)
  expect titles_from(grid, 0) == "BDFH" and grid.focus() == focus(1, 3, position: 3)
  grid.switch(0, true)
  expect titles_from(grid, 0) == "ABDFH" and grid.focus() == focus(1, 3, position: 4)
}

test "so does a refresh that replaces it" {
  var grid = grid_cut_short()
  _ = grid.refresh([(0, grid.catalogs[0])])
  expect titles_from(grid, 0) == "ABDFH" and grid.focus() == focus(1, 3, position: 4)
}

test "a refresh of another catalog leaves it its size, even if that was 0" {
  had: Text = each("", "ACEG")
  Storage.cut_to["0"] = had.size
  var grid = grid_with_focus_at(0, ["ACEGI", "BDFH", "Z"])
  Storage.cut_to.clear()
  _ = grid.refresh([(2, file_of("new 2", "YZ"))])
  expect titles_from(grid, 0) == if had.is_empty() { "BDFHYZ" } else { "ABCDEFGHYZ" }
}

test "a catalog is only asked for its size as it comes on or is replaced, and then just once" {
  var grid = grid_with_focus_at(7)
  grid.switch(2, false)
  _ = grid.refresh([(1, file_of("new 1", "BH"))], screen: grid.page(0, 2))
  grid.switch(2, true)
  expect Storage.size_of.calls.map(call => call.args.name) == ["0", "1", "2", "new 1", "2"]
}

test "a page is out of date once one of its catalogs is back on with another size" {
  var grid = grid_with_focus_at(0)
  page = try grid.page(0, 4)
  Storage.cut_to["0"] = 1
  grid.switch(2, false)
  expect not grid.is_out_of_date(page)
  grid.switch(0, false)
  expect grid.page_after(page, 4)?.start == 2
  grid.switch(0, true)
  expect grid.is_out_of_date(page)
}

test "paging on from such a page is refused, and a new page has what's left" {
  // These are Alien and Heat, and Brazil and Jaws.
  var grid = grid_with_focus_at(0, ["AH", "BJ"])
  page = try grid.page(0, 2)
  grid.switch(0, false)
  Storage.cut_to["0"] = 1
  grid.switch(0, true)
  expect panics(() => {
    _ = grid.page_after(page, 2) catch _ { none }
  })

  expect titles_from(grid, 0) == "ABJ" and grid.page(0, 9)?.entries.size == 3
}

test "a catalog can be cut short while nothing is shown, and lose the remembered title" {
  (before, after) = each((7, focus(1, 3, position: 4)), (4, focus(1, 2, position: 3)))
  var grid = grid_with_focus_at(before)
  grid.set_switches([false, false, false])
  Storage.cut_to["0"] = 1
  grid.set_switches([true, true, false])
  expect grid.focus() == after and titles_from(grid, 0) == "ABDFH"
}

test "a lost title can't be placed in a catalog that wasn't shown with it" {
  var grid = grid_with_focus_at(4)
  grid.switch(1, false)
  grid.set_switches([false, false, false])
  Storage.cut_to["0"] = 0
  grid.switch(0, true)
  expect grid.switch(1, true) fails Unreadable {}
  grid.set_switches([true, true, false], keeps_focus: false)
  expect grid.focus() == focus(1, 0, position: 0)
}

fn random_titles(edit rng: Rng) -> Text {
  List.filled_by(rng.below(12), _ => u8(65 + rng.below(8))).sorted().utf8_lossy()
}

// Returns the keys that are left in a file.
fn keys_in(file: File) -> List<Int> {
  file.contents[..file.title_count()].map(letter => Int(letter))
}

fn shows_a_lost_title(grid: Grid<File>) -> Bool {
  [0, 1, 2].any(catalog => grid.shows(Entry {
    catalog,
    index: grid.catalogs[catalog].title_count(),
  }))
}

test "however files shrink and grow, the grid is a plain merge of the sizes that it was given" (
  seed: u32,
) {
  var rng = random.new(seed)
  files = files_of(List.filled_by(3, _ => random_titles(edit rng)))
  var grid = Grid.new(files, [false, false, false])

  // What each catalog had when it last came on or was replaced, and the title that's followed.
  var given = List.filled(3, List<Int>()), focused: Identity? = none
  for _ in 0..40 {
    (file, other) = (rng.below(3), rng.below(3))
    if rng.chance(0.4) { Storage.cut_to[files[file].name] = rng.below(16) }

    before = copy grid
    match rng.below(5) {
      0 => {
        position = rng.below(grid.size + 1)
        if grid.focus_at(position) { focused = identities(given, grid.switches)[position] }
      }
      1 => {
        _ = grid.refresh([(other, files[other])], keeps_place: false)
        given[other] = keys_in(files[other])
        focused = none
      }
      2 => _ = grid.refresh([])
      else => {
        odds = [0.0, 0.5, 1.0][rng.below(3)]
        grid.set_switches(List.filled_by(3, _ => rng.chance(odds)))
      }
    } catch _ {
      left = identities(files.map(keys_in), [true, true, true])
      expect shows_a_lost_title(grid) or (focused is some(title) and not left.has(title))
    }

    for c, is_on in grid.switches {
      if is_on and not before.switches[c] { given[c] = keys_in(files[c]) }
    }

    (all, shown) = (merge_of_switched_on(given, grid.switches), identities(given, grid.switches))
    position = nearest(shown, focused else (0, 0, 0))
    if position is some(at) { focused = shown[at] }
    expect grid.size == all.size
    expect grid.focus() == position.map(at => Focus { entry: all[at], position: at })

    start = rng.below(all.size + 1)
    page = grid.page(start, 4) catch _ {
      expect shows_a_lost_title(grid)
      continue
    }

    expect (page?.entries else []) == all[start..].first_items(4)
  }
}

test "two unreadable catalogs may have to be switched off together" {
  // These are Alien and Heat, Brazil and Jaws, and Fargo and Up.
  catalogs: List<Text> = ["AH", "BJ", "FU"]
  var on_alien = grid_with_focus_at(0, catalogs), on_jaws = grid_with_focus_at(4, catalogs)
  Storage.unplugged = ["0", "1"]
  expect on_alien.switch(0, false) fails Unreadable {}
  expect on_alien.switches == [true, true, true] and on_alien.size == 6
  expect on_alien.focus() == focus(0, 0, position: 0)

  on_alien.set_switches([false, false, true])
  expect on_alien.focus() == focus(2, 0, position: 0)
  on_jaws.set_switches([false, false, true])
  expect on_jaws.focus() == focus(2, 1, position: 1)
}

test "switching off all the unreadable catalogs, with none coming on, always succeeds" (seed: u32) {
  var rng = random.new(seed)
  files = files_of(List.filled_by(5, _ => random_titles(edit rng)))
  given = files.map(keys_in)
  var grid = Grid.new(files)
  for _ in 0..rng.below(4) {
    grid.set_switches(switches_from(u8(rng.below(32)), 5))
    for _ in 0..rng.below(3) { _ = grid.focus_at(rng.below(grid.size + 1)) }
  }

  focused = grid.focus().map(had => identities(given, grid.switches)[had.position])
  var switches = grid.switches.map(is_on => is_on and rng.chance(0.9))
  for file in 0..5 {
    if rng.chance(0.5) { continue }
    Storage.unplugged.push(files[file].name)
    switches[file] = false
  }

  grid.set_switches(switches)
  expect grid.focus()?.position == nearest(identities(given, switches), focused else (0, 0, 0))
  expect (grid.page(0, 99)?.entries else []) == merge_of_switched_on(given, switches)
}
