// Why the titles that tie with a page's neighbor are all at that edge of it.

part of ties

pub spec fn are_in_order<C: Catalog>(catalogs: [C], entries: [Entry]) -> Bool {
  are_sorted(catalogs)
    and (every entry in entries { has_title(catalogs, entry.catalog, entry.index) })
    and every later in 0..entries.size {
      every earlier in 0..later { precedes(catalogs, entries[earlier], entries[later]) }
    }
}

// If the titles from `from` on tie with the last, and the one before them doesn't, no others do.
pub proof fn last_ones_tie<C: Catalog>(catalogs: [C], entries: [Entry], from: Int) {
  require are_in_order(catalogs, entries), 0 <= from < entries.size

  spec count = entries.size - 1
  spec next = entries[count]

  require every i in from..count { are_tied(catalogs, entries[i], next) }
  require from == 0 or not are_tied(catalogs, entries[from - 1], next)

  claim left_off(catalogs, entries[..count], next) == if from == 0 { 0 } else { count - from }

  ties_are_left_off(catalogs, entries[..count], next, from, count)
}

// If `count` titles after the first tie with it, and the one after them doesn't, no others do.
pub proof fn first_ones_tie<C: Catalog>(catalogs: [C], entries: [Entry], count: Int) {
  require are_in_order(catalogs, entries), 0 <= count < entries.size

  spec page = entries[1..]

  require every i in 0..count { are_tied(catalogs, page[i], entries[0]) }
  require count == page.size or not are_tied(catalogs, page[count], entries[0])

  claim left_off(catalogs, page, entries[0]) == if count == page.size { 0 } else { count }

  ties_are_left_off(catalogs, page, entries[0], 0, count)
}

proof fn ties_are_left_off<C: Catalog>(
  catalogs: [C],
  page: [Entry],
  beyond: Entry,
  from: Int,
  to: Int,
) {
  require 0 <= from <= to <= page.size
  require every i, entry in page { are_tied(catalogs, entry, beyond) == (from <= i < to) }
  decreases page.size
  claim page.count(entry => are_tied(catalogs, entry, beyond)) == to - from
  claim left_off(catalogs, page, beyond) == if to - from == page.size { 0 } else { to - from }

  if page.size > 0 {
    last = page.size - 1
    ties_are_left_off(catalogs, page[..last], beyond, min(from, last), min(to, last))
  }
}

// A title between two that tie is the same film.
pub proof fn tie_has_no_gap<C: Catalog>(
  catalogs: [C],
  entries: [Entry],
  first: Int,
  middle: Int,
  last: Int,
) {
  require are_in_order(catalogs, entries), 0 <= first <= middle <= last < entries.size
  claim if are_tied(catalogs, entries[first], entries[last]) {
    are_tied(catalogs, entries[first], entries[middle])
      and are_tied(catalogs, entries[middle], entries[last])
  }
}
