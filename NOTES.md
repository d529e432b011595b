# Notes

## Open questions
- If an unsorted catalog is switched off and the focus is kept, must a page that's asked for by its position be right? For now it needn't be, since a page near the focus is merged from the focus's place, which may be wrong. Ruling that out would cost reads whenever any catalog goes off.

## Rules that must always hold
1. Every page is the same slice of a full merge of the catalogs that are on, and titles that tie come in catalog order.
2. Paging forward or backward never skips or repeats a title, and a page from before a refresh never leads to another page.
3. A title's position is where a full merge has it.
4. Switching or refreshing catalogs leaves the focus on its title. If that title disappears, the focus goes to the nearest following one, or else to the last.
5. A jump doesn't merge the pages before it. It reads a few titles of each catalog, and its memory grows only with the number of catalogs and the size of the page.
6. After any refreshes and switches, every page and position is what a new grid with the same contents and switches gives.
7. A page that's asked to keep ties together doesn't break off partway through a film, unless that film fills it. It's never longer than was asked for.
8. A catalog that's off never spoils the pages or positions of those that are on, unless a focus or a page is kept from while an unsorted one was on.
9. The focus is never past the end of the grid.

## Other rules
- A key with a NaN has no place in the order, so its catalog counts as unsorted. 0.0 and -0.0 tie.
- Titles that tie within one catalog keep the order that they have there.
- Paging goes on from a title, and not from a position. So after a switch, the next page begins with the first shown title that follows the old page's last one, even if that one is now hidden.
- Paging back to the start gives a short page, and not a full one that overlaps.
- Keeping ties together is chosen for each call, and is off unless asked for. Titles are the same film if they're shown and their keys tie, in one catalog or several.
- It moves one edge: the end of a page at a position or after a page, or the start of a page before a page. If the title there ties with the shown one beyond it, that film's titles are left off. The other edge may still be partway through a film.
- A page that's been shortened is like any other, and the titles that were left off aren't on it for paging or for a refresh. The option moves no focus, and takes no extra search.
- A grid that has never had a focus gives it to the first title that's shown.
- While no title is shown there's no focus, and the grid remembers the title that had it last. When titles come back, the focus goes to that one, or to the nearest following one, or else to the last.
- If the remembered title's catalog comes back too short to have it, its place is after what's left there. The switch reads it, and so fails, only if another catalog is on that wasn't shown with it, or has another size now.
- Once the focus has moved off a hidden title, it doesn't go back when that title returns.
- With catalogs in memory, a jump may use a fixed number of landmarks, and merge a few dozen titles beside its page. With k catalogs that aren't in memory, it may merge up to 4k titles from the focus to the page, in place of a search. There's no index of every title.
- Only catalogs that say `is_in_memory`, as Lists, slices and `Titles` do, are read ahead of the focus, or read for landmarks. Those are read even while they're off.
- A refresh replaces the contents of any catalogs and adds any after the last, all at once. Existing catalogs keep their numbers and switches. Naming one twice, or one that doesn't exist, is a panic.
- Across a refresh, the same title has the same catalog, an equal key, and as many titles with that key before it there. If fewer are left it's gone, and its place is just after them.
- A refresh may mend a catalog that wasn't sorted. If a title being followed had a NaN in its key, the focus or the screen goes to the first title shown.
- A refresh follows the remembered title as it does the focus. If it removes either and leaves nothing shown, the grid is as if it had never had a focus. A title that a search of unsorted new contents misses counts as removed.
- A refresh that's handed the page on screen says where to redraw from. If the focus was on that page it keeps its slot, or the redraw is from 0 if too few titles precede it. Otherwise it's from the page's first title, or the nearest following one shown, or else the last. There's no position if nothing is shown, or if no page was handed over.
- A remembered title isn't a focus, so it keeps no slot. If nothing was shown before a refresh, the redraw goes by the page's first title.
- Every successful refresh puts all earlier pages out of date, even one that names no catalog. Paging on from such a page, or handing it to a refresh, is a panic. So it is for another grid's page, if the catalogs' number or sizes give it away. The check gives a caller no build warning.
- A refresh whose read fails changes nothing, and pages stay current. It reads a catalog that's off and not in memory only if that holds a title being followed. If the caller doesn't keep the place, it reads no replaced contents, and the focus and the screen go to the first title.
- A refresh reads no more keys than a few jumps if the catalogs aren't in memory. If they are, it costs about what a new grid does, and later jumps are as quick. It keeps no replaced contents, and copies no catalog.
