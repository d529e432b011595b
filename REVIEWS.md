# Reviews

## 2027-01-07, at be464a2
One minor bug. Nothing was wrong when every catalog was sorted.

### What was tried
- 8,000 random sessions of 150 steps in an optimized build, against a plain model written for this review. They mixed jumps, turns from older pages, positions, the focus, switches and refreshes, with ties kept together or not, counts from 0 to 2^56, and from no catalogs to over 70. The keys were Ints, large u64s, floats with both zeros, text with NULs and emoji, `Titles`, computed text, tuples and records.
- Both ends of grids of 2^56 titles, catalogs of 2^32 − 1 titles, and up to 100,000 catalogs. Times grew about in step with the number of catalogs.
- Catalogs in real files, with one replaced and refreshed, and then cut short, switched off and mended.
- Releasing programs that add the package and have catalog types of their own.

### Bugs
1. **Minor: a remembered title with a NaN hands the focus to an unrelated title after a refresh.**
   ```stet
   var grid = Grid<List<F64>>.new([[1.0, 2.0, 0.0 / 0.0]])
   _ = grid.focus_on(Entry { catalog: 0, index: 2 })
   grid.switch(0, false)
   _ = grid.refresh([(0, [1.0, 2.0, 3.0, 4.0])])
   grid.switch(0, true)
   ```
   The focus should be at 0. NOTES.md says that it goes to the first title shown if a followed title had a NaN, and that the remembered title is followed as the focus is. It's at 2, on 3.0. If the catalog is never switched off, it's at 0.

### For the owner to decide
These aren't counted as bugs, but could hurt a user.
1. **Should switching an unsorted catalog off make the grid right?** In memory it doesn't, and nothing warns. Take two Lists of 0 to 99 that are on, and a third of `i * 37 % 100` for i from 0 to 99 that's off. `position_of_key(50)` gives 148, and the shown titles put it at 100. With a random unsorted catalog off, 885 of 3,000 grids gave a wrong `position_of_key`, and 23 a wrong page. Every catalog has to be sorted, but switching one off is a natural answer to `find_unsorted`.
2. **Should a redraw that keeps ties together still show the focus?** Take `[Alien, Heat, Up]` and `[Brazil, Jaws]`, with the focus on Heat, in the last slot of the page of 3 at 0. A refresh adds Heat to catalog 1, and says to redraw from 0. With the option, that page has just Alien and Brazil, so the focus is off the screen.
3. **May a film that fills a page be split?** This is the open question in NOTES.md. With `[Heat, Up]`, `[Heat]` and `[Heat]`, the page of 2 at 0 has two of the three Heats, though the ticket's "must hold 1" has no exception. No title is skipped.
4. **Should a catalog with tuple keys be able to give `spec fn keys`?** README.md suggests adding the year to a key. With `key_at` returning `(Str, Int)`, and keys written as in the demo, `@films.map(film => (film.name[..], film.year))`, a program that refreshes can't be released: 5 of the package's claims aren't proved. Without that optional line, they're proved.
5. **Is it enough to tell tied titles in one catalog apart by their order?** With the focus on the second Heat of `[Heat, Heat, Up]`, a refresh that removes the first one moves the focus to Up, though its own title is still there.
6. **Should another grid's page always be refused?** A grid of `[C, D]` and `[A, B]` accepts the page A, B from a grid of `[A, B]` and `[C, D]`. The page after it is at 2, and has A and B again.
