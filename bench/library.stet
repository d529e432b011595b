// Makes up sorted catalogs of titles. Their sizes are very uneven, many titles have the same
// opening words, and about a third of them are carried by more than one catalog.

import mergedlists { Titles }
import random { Rng }

const min_title_size = 5
const max_title_size = 60

const openings: List<Text> = [
  "The ", "The ", "The ", "The Last ", "The Adventures of ", "The Return of the ", "A ",
  "A Night in ", "Inside the ", "My ", "Secrets of the ", "Star ",
]

const syllables: List<Text> = [
  "an", "bel", "cor", "da", "el", "fi", "gon", "ha", "is", "jo", "kin", "lu", "mar", "ne", "or",
  "pa", "qui", "ro", "sen", "ta", "ul", "ver", "wo", "xa", "yo", "zen",
]

fn random_word(edit rng: Rng) -> Text {
  word = List.filled_by(1 + rng.below(4), _ => syllables[rng.below(syllables.size)]).join("")
  word[..1].upper_ascii() + word[1..]
}

fn random_title(edit rng: Rng, words: [Text]) -> Text {
  size = rng.between(min_title_size, max_title_size)
  var title = if rng.chance(0.5) { copy openings[rng.below(openings.size)] } else { "" }
  while title.size < size { title.add("{words[rng.below(1 + rng.below(words.size))]} ") }
  copy title[..size]
}

// Catalog n has a share of about 1/n of the titles, before the catalogs are shuffled.
fn deal(edit rng: Rng, catalog_count: Size, title_count: Size, add: fn(Size, Str)) {
  words = List.filled_by(5000, _ => random_word(edit rng))
  var weights = List.filled_by(catalog_count, n => 1.0 / F64(n + 1))
  rng.shuffle(edit weights)

  var left = title_count
  while left > 0 {
    title = random_title(edit rng, words)
    copies = min(left, if rng.chance(1.0 / 3.0) { 2 + rng.below(2) } else { 1 })
    var carriers = List<Size>()
    while carriers.size < min(copies, catalog_count) {
      carriers.push_unique(rng.weighted(weights) else panic("there's a catalog"))
    }

    for catalog in carriers { add(catalog, title) }
    left -= carriers.size
  }
}

pub fn random_lists(edit rng: Rng, catalog_count: Size, title_count: Size) -> List<List<Text>> {
  var catalogs = List.filled(catalog_count, List<Text>())
  deal(edit rng, catalog_count, title_count, (catalog, title) => catalogs[catalog].push(title))
  for edit titles in catalogs {
    titles.sort()
    titles.shrink_to_fit()
  }

  catalogs
}

// Makes the same titles as random_lists.
pub fn random_packed(edit rng: Rng, catalog_count: Size, title_count: Size) -> List<Titles> {
  var catalogs = List.filled(catalog_count, Titles.new())
  deal(edit rng, catalog_count, title_count, (catalog, title) => catalogs[catalog].push(title))
  for edit titles in catalogs { titles = titles.sorted() }
  catalogs
}
