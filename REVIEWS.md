# Reviews

## 2027-01-07, at be464a2
One minor bug. Nothing was wrong when every catalog was sorted.

### What was tried
- 8,000 random sessions of 150 steps in an optimized build, against a plain model written for this review. They mixed jumps, turns from older pages, positions, the focus, switches and refreshes, with ties kept together or not, counts from 0 to 2^56, and from no catalogs to over 70. The keys were Ints, large u64s, floats with both zeros, text with NULs and emoji, `Titles`, computed text, tuples and records.
- Both ends of grids of 2^56 titles, catalogs of 2^32 − 1 titles, and up to 100,000 catalogs. Times grew about in step with the number of catalogs.
- Catalogs in real files, with one replaced and refreshed, and then cut short, switched off and mended.
- Releasing programs that add the package and have catalog types of their own.

### Bugs
1. **Minor: a remembered title with a NaN hands the focus to an unrelated title after a refresh.**
   ```stet
   var grid = Grid<List<F64>>.new([[1.0, 2.0, 0.0 / 0.0]])
   _ = grid.focus_on(Entry { catalog: 0, index: 2 })
   grid.switch(0, false)
   _ = grid.refresh([(0, [1.0, 2.0, 3.0, 4.0])])
   grid.switch(0, true)
   ```
   The focus should be at 0. NOTES.md says that it goes to the first title shown if a followed title had a NaN, and that the remembered title is followed as the focus is. It's at 2, on 3.0. If the catalog is never switched off, it's at 0.

### For the owner to decide
These aren't counted as bugs, but could hurt a user.
1. **Should switching an unsorted catalog off make the grid right?** In memory it doesn't, and nothing warns. Take two Lists of 0 to 99 that are on, and a third of `i * 37 % 100` for i from 0 to 99 that's off. `position_of_key(50)` gives 148, and the shown titles put it at 100. With a random unsorted catalog off, 885 of 3,000 grids gave a wrong `position_of_key`, and 23 a wrong page. Every catalog has to be sorted, but switching one off is a natural answer to `find_unsorted`.
2. **Should a redraw that keeps ties together still show the focus?** Take `[Alien, Heat, Up]` and `[Brazil, Jaws]`, with the focus on Heat, in the last slot of the page of 3 at 0. A refresh adds Heat to catalog 1, and says to redraw from 0. With the option, that page has just Alien and Brazil, so the focus is off the screen.
3. **May a film that fills a page be split?** This is the open question in NOTES.md. With `[Heat, Up]`, `[Heat]` and `[Heat]`, the page of 2 at 0 has two of the three Heats, though the ticket's "must hold 1" has no exception. No title is skipped.
4. **Should a catalog with tuple keys be able to give `spec fn keys`?** README.md suggests adding the year to a key. With `key_at` returning `(Str, Int)`, and keys written as in the demo, `@films.map(film => (film.name[..], film.year))`, a program that refreshes can't be released: 5 of the package's claims aren't proved. Without that optional line, they're proved.
5. **Is it enough to tell tied titles in one catalog apart by their order?** With the focus on the second Heat of `[Heat, Heat, Up]`, a refresh that removes the first one moves the focus to Up, though its own title is still there.
6. **Should another grid's page always be refused?** A grid of `[C, D]` and `[A, B]` accepts the page A, B from a grid of `[A, B]` and `[C, D]`. The page after it is at 2, and has A and B again.

## 2027-01-07, again, at 7b27d4b
No new bug. The code is the same as in the review above, so its bug and its questions still stand.

### What was tried
- 6,600 random sessions of 100 steps in which a read could fail anywhere, against a model that counts ranks. The catalogs were uneven, with runs of up to 2^45 titles or ties. Each of the 55,000 failed reads failed its call, and left the focus, the switches and the pages as they were. A catalog that was off and not in memory was only read to place a title of its own.
- 20,000 sessions on reversed, shuffled and NaN-filled catalogs. None panicked, and the page at the focus was right once a refresh had mended them.
- 15 catalog types, each built, tested and released in a program of its own, all with the same answers. They had keys such as F32s, i128s, arrays, boxed, frozen and folded text, and one couldn't be copied. README.md's three examples also release, and print what they say.
- The tests that can run as JavaScript and Wasm, and 330 of the sessions with failed reads. Both targets agree with the native build.
- `Titles` filled to its last byte, at 2^32 − 1, and `Titles.sorted` on 3,000 lists of odd text.
- Memory. It didn't grow over 3 million page turns and 150,000 refreshes, and refreshing catalogs of 100 MB copied none.
- Paging through 960,000 titles and back with ties kept together, in pages of 1 to 960,000, which took at most 1.2 s. Also 50 tasks reading one slow grid at once, and several threads reading another.

### For the owner to decide
These aren't counted as bugs, but could hurt a user.
1. **Should a switch refuse a catalog whose size has changed?** Take three files that hold `A C E G`, `B D F H` and `Z`, with a `title_count` that asks for the file's size each time. Call `focus_at(7)`, cut the first file down to `A`, and call `switch(2, false)`. Now `size` is 5, but the focus is at 7. `page(0, 5)` succeeds, and names indexes 1 and 2 of the first file, which no longer exist, in place of F and H. README.md says that titles mustn't change behind the grid's back, but a file can be cut short by accident, and nothing warns. Switching that catalog off mends the grid.
2. **Should switching off an unreadable catalog always work?** README.md says that it "can still be switched off", but that can fail if another is unreadable too, as when both are on one drive. Take `[Alien, Heat]`, `[Brazil, Jaws]` and `[Fargo, Up]` in a new grid, and unplug the first two. `switch(0, false)` fails. `set_switches([false, false, true])` works, though README.md doesn't say to switch them off together.
3. **Should a redraw show a new choice of the screen's first film?** Take `[Alien, Up]` and `[Brazil, Heat, Jaws]`, with the focus on Alien, and page down to Heat and Jaws with ties kept together. A refresh adds Heat to catalog 0, and says to redraw from 3. That page is still Heat and Jaws, so it begins partway through a film, and the viewer doesn't see the new choice. Both tickets' rules are followed.
