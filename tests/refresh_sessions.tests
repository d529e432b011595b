// Sessions of refreshes, switches and jumps, in which every answer is compared with a plain model.

import mergedlists { Catalog, Focus, Grid, Page }
import random { Rng }
import ./storage { FakeStorage, Storage, Stored }
import ../plain { Identity, identities, identity_of, merge_of_switched_on, nearest }

with Storage = FakeStorage {}

// `focused` is the title that has the focus, or that's remembered.
type Model { catalogs: List<List<Int>> = [], switches: List<Bool> = [], focused: Identity? = none }

fn Model.shown(self) -> List<Identity> { identities(@catalogs, @switches) }

// Moves the focus to a title that's shown, if there is one.
fn Model.settle(edit self) {
  shown = @shown()
  if shown.is_empty() { return }
  @focused = shown[if @focused is some(title) { nearest(shown, title) else return } else { 0 }]
}

// Returns where to redraw from.
fn Model.refresh(
  edit self,
  replaced: [(Size, List<Int>)],
  added: [(List<Int>, Bool)],
  screen: Page?,
  keeps_place: Bool,
) -> Size? {
  on_screen = (screen?.entries else []).map(entry => identity_of(@catalogs, entry))
  slot = if @shown().is_empty() { none } else { on_screen.find(try @focused) }
  for (catalog, titles) in replaced { @catalogs[catalog] = titles }
  for (titles, is_on) in added {
    @catalogs.push(titles)
    @switches.push(is_on)
  }

  if not keeps_place { @focused = none }
  @settle()
  all = identities(@catalogs, @switches.map(_ => true))
  if @focused is some(title) and not all.has(title) { @focused = none }

  shown = @shown()
  if screen is none or shown.is_empty() { return none }
  if not keeps_place { return 0 }
  if slot is some(offset) { return max((try shown.find(try @focused)) - offset, 0) }
  nearest(shown, on_screen[0])
}

// Usually it keeps most of the old titles. The longest catalogs give a grid landmarks.
fn changed(edit rng: Rng, titles: [Int], key_count: Int, size_bits: Int) -> List<Int> {
  odds = [0.0, 0.5, 0.9, 0.9][rng.below(4)]
  kept = titles.filter(_ => rng.chance(odds))
  gained = List.filled_by(rng.below(1 << rng.below(size_bits + 1)), _ => rng.below(key_count))
  (kept + gained).sorted()
}

fn expect_the_model<C: Catalog + Owned>(edit rng: Rng, catalog_of: fn(List<Int>) -> C)
    fails C.Failure {
  (key_count, size_bits) = ([1, 4, 30, 1000][rng.below(4)], [2, 4, 9][rng.below(3)])
  var grid = Grid<C>.new([]), model = Model {}, screen: Page? = none
  for _ in 0..40 {
    position = rng.below(grid.size + 1)
    match rng.below(5) {
      0 => if grid.focus_at(position) { model.focused = model.shown()[position] }
      1 => {
        odds = rng.float()
        model.switches = model.switches.map(_ => rng.chance(odds))
        model.settle()
        grid.set_switches(model.switches)
      }
      2 => screen =
        grid.page(position, 1 + rng.below(6), keeps_ties_together: rng.chance(0.5)) else screen
      else => {
        var replaced = List<(Size, List<Int>)>()
        for catalog, titles in model.catalogs {
          if rng.chance(0.5) {
            replaced.push((catalog, changed(edit rng, titles, key_count, size_bits)))
          }
        }

        rng.shuffle(edit replaced)
        added = List.filled_by(
          if rng.below(6) > model.catalogs.size { rng.below(3) } else { 0 },
          _ => {
            (changed(edit rng, [], key_count, size_bits), rng.chance(0.7))
          },
        )

        keeps_place = rng.chance(0.9)
        start = grid.refresh(
          replaced.map(((catalog, titles)) => (catalog, catalog_of(titles))),
          added.map(((titles, is_on)) => (catalog_of(titles), is_on)),
          screen,
          keeps_place,
        )

        expect start == model.refresh(replaced, added, screen, keeps_place)
        if screen is some(page) { expect grid.is_out_of_date(page) }
        screen = grid.page(start else (grid.focus()?.position else 0) - rng.below(3), 5)
      }
    }

    expect_the_same(grid, model, screen, rng.below(grid.size + 1))
  }
}

fn expect_the_same<C: Catalog>(grid: Grid<C>, model: Model, screen: Page?, start: Size)
    fails C.Failure {
  entries = merge_of_switched_on(model.catalogs, model.switches)
  expect grid.switches == model.switches and grid.size == entries.size
  expect (grid.page(start, 9)?.entries else []) == entries[start..].first_items(9)
  if entries.get(start) is some(entry) { expect grid.position_of(entry) == start }

  shown = model.shown()
  position = shown.find_where(title => title == model.focused)
  expect grid.focus() == position.map(at => Focus { entry: entries[at], position: at })

  page = screen else return
  last = identity_of(model.catalogs, page.entries[page.entries.size - 1])
  following = entries[shown.count(title => title <= last)..]
  expect (grid.page_after(page, 4)?.entries else []) == following.first_items(4)
}

test "refreshing lists gives what a plain model does" (seed: u32) {
  var rng = random.new(seed)
  expect_the_model<List<Int>>(edit rng, titles => titles)
}

test "so does refreshing catalogs that aren't in memory" (seed: u32) {
  var rng = random.new(seed)
  expect_the_model(edit rng, contents => Stored { name: "titles", contents })
}
