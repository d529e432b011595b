# Notes

## Open questions
- SPEC.md doesn't say where the focus goes when every catalog is switched off. For now there's no focus, and the grid remembers the title that had it last. When titles come back, the focus goes to that one, or to the nearest following one, or else to the last.
- SPEC.md only has titles disappear when their catalog is switched off. So a catalog's contents are taken not to change while a grid has it, and new contents need a new grid. Paging on from the old grid's page is refused if the catalogs' number or sizes show it, but a title that's replaced goes unnoticed. Should the focus and paging carry over to new contents? They'd have to keep a copy of a key.
- SPEC.md says that a jump "merges only the visible page", on a device with little memory. For catalogs in memory, that's taken to allow a fixed number of landmarks, and merging a few dozen titles beside the page. For k catalogs that aren't in memory, it's taken to allow merging up to 4k titles from the focus to the page, in place of a search. It's taken to rule out an index of every title, though that would be much faster.

## Rules that must always hold
1. Every page is the same slice of a full merge of the catalogs that are on, and titles that tie come in catalog order.
2. Paging forward or backward never skips or repeats a title.
3. A title's position is where a full merge has it.
4. Switching catalogs leaves the focus on its title. If that title disappears, the focus goes to the nearest following one, or else to the last.
5. A jump doesn't merge the pages before it. It reads a few titles of each catalog, and its memory grows only with the number of catalogs and the size of the page.

## Other rules
- A key with a NaN has no place in the order, so its catalog counts as unsorted. 0.0 and -0.0 tie.
- Titles that tie within one catalog keep the order that they have there.
- Paging goes on from a title, and not from a position. So after a switch, the next page begins with the first shown title that follows the old page's last one, even if that one is now hidden.
- Paging back to the start gives a short page, and not a full one that overlaps.
- A grid that has never had a focus gives it to the first title that's shown.
- Once the focus has moved off a hidden title, it doesn't go back when that title returns.
- Only catalogs that say `is_in_memory`, as Lists, slices and `Titles` do, are read ahead of the focus, or read for landmarks. Those are read even while they're off.
