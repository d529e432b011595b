// The plain version that the tests compare the package with. It shares none of the package's code.

import ./catalog { Entry }

// With so few keys, generated catalogs are full of ties.
pub type Letter = Int where 0 <= it < 6

pub fn sorted_catalogs(letters: [List<Letter>]) -> List<List<Int>> {
  letters.map(list => list.map(letter => Int(letter)).sorted())
}

pub fn sizes_of(catalogs: [List<Int>]) -> List<Size> { catalogs.map(titles => titles.size) }

// Lists every title of every catalog, and sorts them all.
pub fn full_merge(catalogs: [List<Int>]) -> List<Entry> {
  var all = List<(Int, Size, Size)>()
  for catalog, titles in catalogs {
    for index, title in titles { all.push((title, catalog, index)) }
  }

  all.sorted().map(((_, catalog, index)) => Entry { catalog, index })
}

pub fn merge_of_switched_on(catalogs: [List<Int>], switches: [Bool]) -> List<Entry> {
  full_merge(catalogs).filter(entry => switches[entry.catalog])
}

// Returns a page of the first `count` of these titles, which may keep ties together.
pub fn first_page(
  catalogs: [List<Int>],
  titles: [Entry],
  count: Size,
  keeps_ties_together: Bool,
) -> List<Entry> {
  page = copy titles.first_items(count)
  next = titles.get(count) else return page
  others = page.filter(e => catalogs[e.catalog][e.index] != catalogs[next.catalog][next.index])
  if keeps_ties_together and not others.is_empty() { others } else { page }
}

// The same, of the last ones.
pub fn last_page(
  catalogs: [List<Int>],
  titles: [Entry],
  count: Size,
  keeps_ties_together: Bool,
) -> List<Entry> {
  first_page(catalogs, titles.reversed(), count, keeps_ties_together).reversed()
}

// Makes a switch for each catalog out of a generated number.
pub fn switches_from(bits: u8, catalog_count: Size) -> List<Bool> {
  List.filled_by(catalog_count, catalog => (bits >> (catalog % 8)) % 2 == 0)
}

pub fn count_by_catalog(entries: [Entry], catalog_count: Size) -> List<Size> {
  var counts = List<Size>.filled(catalog_count, 0)
  for entry in entries { counts[entry.catalog] += 1 }
  counts
}

// What makes a title the same across a refresh: its key, its catalog, and how many titles with that
// key come before it there. These are in the same order as the titles.
pub type Identity = (Int, Int, Int)

pub fn identity_of(catalogs: [List<Int>], entry: Entry) -> Identity {
  titles = catalogs[entry.catalog]
  key = titles[entry.index]
  (key, entry.catalog, titles[..entry.index].count(other => other == key))
}

// Lists the titles of the catalogs that are on, in order.
pub fn identities(catalogs: [List<Int>], switches: [Bool]) -> List<Identity> {
  var all = List<Identity>()
  for catalog, titles in catalogs {
    if not switches[catalog] { continue }
    for tied in titles.chunks_by(key => key) {
      for ties, key in tied { all.push((key, catalog, ties)) }
    }
  }

  all.sorted()
}

// Returns the position of a title, or of the nearest following one, or else of the last.
pub fn nearest(shown: [Identity], title: Identity) -> Size? {
  shown.find_where(other => other >= title) else Size.of(shown.size - 1)
}
