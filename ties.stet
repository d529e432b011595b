// Finds where a page has to stop so that it doesn't break off partway through a film, which is a
// run of titles whose keys tie.
//
// If one film fills the page, the page keeps it all and does break off. An empty page would look
// like the grid's end, and paging would skip every title from there on.

part proofs/ties

import ./catalog { Catalog, Entry }
import ./order { are_sorted, are_tied, has_title, left_off, precedes }

// Returns how many of a page's first titles to keep. `entries` has the page and the title after it.
pub fn kept_from_start<C: Catalog>(catalogs: [C], entries: [Entry]) -> Size fails C.Failure {
  spec size = entries.size - 1
  claim if succeeds { min(size, 1) <= result <= size }
  claim if succeeds and are_in_order(catalogs, entries) {
    result == size - left_off(catalogs, entries[..size], entries[size])
  }

  count = entries.size - 1
  next = key_of(catalogs, entries[count])
  last = entries[..count].find_last_where(entry => C.is_key_less(key_of(catalogs, entry), next))
  proof if are_in_order(catalogs, entries) { last_ones_tie(catalogs, entries, (last else -1) + 1) }
  if last is some(at) { at + 1 } else { count }
}

// Returns how many of a page's last titles to keep. `entries` has the title before it and the page.
pub fn kept_from_end<C: Catalog>(catalogs: [C], entries: [Entry]) -> Size fails C.Failure {
  spec size = entries.size - 1
  claim if succeeds { min(size, 1) <= result <= size }
  claim if succeeds and are_in_order(catalogs, entries) {
    result == size - left_off(catalogs, entries[1..], entries[0])
  }

  count = entries.size - 1
  previous = key_of(catalogs, entries[0])
  first = entries[1..].find_where(entry => C.is_key_less(previous, key_of(catalogs, entry)))
  proof if are_in_order(catalogs, entries) { first_ones_tie(catalogs, entries, first else count) }
  if first is some(at) { count - at } else { count }
}

fn key_of<C: Catalog>(catalogs: [C], entry: Entry) -> C.Key fails C.Failure {
  catalogs[entry.catalog].key_at(entry.index)
}
