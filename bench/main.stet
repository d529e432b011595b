// Times a grid of 48 catalogs with a million titles in all, after checking it against a full merge.

import mergedlists { Entry, Grid }
import random
import extra/timing

const catalog_count = 48
const title_count = 1_000_000
const page_size = 40

const syllables: List<Text> = [
  "an", "bel", "cor", "da", "el", "fi", "gon", "the ", "or", "s ", "ul",
]

fn random_title(edit rng: random.Rng) -> Text {
  List.filled_by(3 + rng.below(7), _ => syllables[rng.below(syllables.size)]).join("")
}

// The sizes are uneven, and short titles turn up in many catalogs.
fn random_catalogs(edit rng: random.Rng) -> List<List<Text>> {
  var catalogs = List.filled(catalog_count, List<Text>())
  for _ in 0..title_count {
    catalogs[rng.below(1 + rng.below(catalog_count))].push(random_title(edit rng))
  }

  for edit titles in catalogs { titles.sort() }
  catalogs
}

fn full_merge(catalogs: [List<Text>]) -> List<Entry> {
  var all = List<Entry>()
  for catalog, titles in catalogs {
    for index in 0..titles.size { all.push(Entry { catalog, index }) }
  }

  all.sort_by(entry => catalogs[entry.catalog][entry.index][..])
  all
}

fn main() -> u8 {
  var rng = random.new(1)
  var grid = Grid.new(random_catalogs(edit rng))
  all = full_merge(grid.catalogs)
  starts = List.filled_by(4096, _ => rng.below(title_count - page_size))
  pages = starts.map(start => grid.page(start, page_size) else panic("a start is in the grid"))
  for i, start in starts {
    if pages[i].entries != all[start..start + page_size] or grid.position_of(all[start]) != start {
      Log.line("the grid differs from a full merge at {start}")
      return 1
    }
  }

  _ = grid.focus_at(title_count / 2)
  anywhere = timing.inputs(starts)
  some_pages = timing.inputs(pages)
  report = timing.run(timing.Options { time_per_case: 2s, rounds: 10 }, (edit bench) => {
    bench.time("jump to a page", anywhere, start => grid.page(start, page_size)?.entries)
    bench.time("next page", some_pages, page => grid.page_after(page, page_size)?.entries)
    bench.time("position of a title", anywhere, start => grid.position_of(all[start]))
    bench.time("move the focus by one", anywhere, start => {
      grid.focus_at((grid.focus()?.position else 0) + if start % 2 == 0 { 1 } else { -1 })
    })
  })

  Console.print(report.text())
  0
}
