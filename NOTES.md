# Notes

## Rules that must always hold
1. Every page and every position is that of a full merge of the catalogs that are on, in which titles that tie come in catalog order. So after any switches and refreshes, they're what a new grid with the same contents and switches gives.
2. Paging forward or backward never skips or repeats a title, and a page from before a refresh never leads to another page.
3. Switching or refreshing catalogs leaves the focus on its title. If that title disappears, the focus goes to the nearest following one, or else to the last. It's never past the end of the grid.
4. A jump doesn't merge the pages before it. It reads a few titles of each catalog, and its memory grows only with the number of catalogs and the size of the page. There's no index of every title.
5. A page that's asked to keep ties together doesn't break off partway through a film, unless that film fills it. It's never longer than was asked for.
6. A catalog that's off never spoils the pages or positions of those that are on, unless a focus or a page is kept from while an unsorted one was on.

## Other rules
- The keys 0.0 and -0.0 tie.
- Paging back to the start gives a short page, and not a full one that overlaps.
- Titles that were left off a page to keep ties together aren't on it for paging or for a refresh. Keeping ties together moves no focus.
- A grid that has never had a focus, or has forgotten it in a refresh, gives it to the first title that's shown.
- While no title is shown, the grid remembers the title that had the focus last. When titles come back, the focus goes to that one, or to the nearest following one, or else to the last.
- Once the focus has moved off a hidden title, it doesn't go back when that title returns.
- If the remembered title's catalog comes back too short to have it, its place is after what's left there. The switch reads it, and so fails, only if another catalog is on that wasn't shown with it, or has another size now.
- A remembered title isn't a focus, so it keeps no slot. If nothing was shown before a refresh, the redraw goes by the page's first title.
- If a title that a refresh is following had a NaN in its key, the focus or the screen goes to the first title shown. A title that a search of unsorted new contents misses counts as removed.
- Only catalogs that say `is_in_memory` are read ahead of the focus. With k catalogs that don't, a jump may merge up to 4k titles from the focus to the page, in place of a search.
- The check that a page isn't out of date gives a caller no build warning.
