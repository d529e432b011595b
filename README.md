# mergedlists
This package finds any page of the combined order of many sorted lists, without merging the pages before it. It's made for a screen that shows one alphabetical grid from dozens of lists, on a device with little memory. The lists are called *catalogs*, and their items *titles*. A grid also gives a title's overall position, and keeps the focus on a title as catalogs are switched on and off, or refreshed.

## Getting started
Add the package to a program with `stet add PATH/TO/THIS/FOLDER tv/mergedlists`. Then make a grid of your catalogs, and ask it for a page.

```stet
import tv/mergedlists { Grid }

fn main() {
  var grid = Grid<List<Text>>.new([["Alien", "Heat", "Up"], ["Brazil", "Heat", "Jaws"]])

  // Prints Heat, Heat and Jaws. Titles that tie come in catalog order.
  page = grid.page(2, 3) else return
  for entry in page.entries { Console.print(grid.catalogs[entry.catalog][entry.index]) }

  // The focus is on Jaws, and follows it from position 4 to position 2.
  _ = grid.focus_at(4)
  grid.switch(0, false)
  if grid.focus() is some(focus) { Console.print("The focus is at {focus.position}") }
}
```

demo/main.stet is a longer example. Build it with `stet build demo/main.stet -o tmp/demo`.

## Calls
Positions count from 0, among the catalogs that are on. An `Entry` names a title by its `catalog` and its `index` there, so no title is copied.

| Call | What it does |
|-|-|
| `Grid.new(catalogs)` | Makes a grid with every catalog on, or those that `switches:` picks. Its `size` is the number of titles shown. |
| `page(start, count)` | Returns a page with its `start` and `entries`, or none if it would be empty. |
| `page_after(page, count)`, `page_before(page, count)` | Return the neighboring page. They go on from the same title even if catalogs have been switched since. Like `page`, they can [keep ties together](#keeping-a-films-titles-together). |
| `counts_before(position)` | Returns how many titles each catalog has before a position. |
| `shows(entry)` | Says whether there's such a title, and its catalog is on. |
| `position_of(entry)` | Returns a title's position, or none if it isn't shown. |
| `position_of_key(key)` | Returns how many titles come before a key, as for a jump to a letter. |
| `focus()` | Returns the focused `entry` and its `position`, or none if no title is shown. |
| `focus_at(position)`, `focus_on(entry)` | Move the focus, or return false if no such title is shown. |
| `switch(catalog, is_on)`, `set_switches(switches)` | Switch catalogs. If the focused title disappears, the focus goes to the nearest following one, or else to the last. |
| `refresh(replaced, added, screen)` | Gives catalogs new contents and adds others, and returns the position to redraw the screen from. |
| `is_out_of_date(page)` | Says whether the grid has been refreshed since it made a page. |

A grid shows at most 2^56 titles. A switch for a catalog that doesn't exist, or the wrong number of switches, stops the program. To switch several catalogs, use `set_switches`, so that the focus moves at most once.

Use a page only with the grid that made it. Another grid's page counts as out of date if the number of refreshes, the number of catalogs or a size gives it away, and otherwise may lead to wrong titles.

## Catalogs
A sorted List or slice is a catalog. Text compares by its bytes, so "Zulu" comes before "alien". Use a folded key to ignore case.

For text, `Titles` is a catalog that's smaller and faster than a `List<Text>`. It takes 4 bytes for each title beyond its text, and holds up to 4 GiB of text. Make one with `Titles.of(list)`, or with `Titles.new()` and `push`, and call `sorted()` if the titles aren't in order yet. `size()` and `at(index)` read it.

To sort by something other than the whole item, or to leave the titles in a file, give your own type the trait `Catalog`, with `title_count` and `key_at`, as the demo does. If `key_at` can fail, the grid's calls pass that failure on. If it's cheap and can't fail, also write `is_in_memory = true` there, and the grid will be as quick to jump as with Lists.

A catalog's titles mustn't change behind the grid's back. Give it new contents with `refresh`, and keep the old ones readable until that returns.

## Refreshing
`refresh` takes new sorted contents for any catalogs, each with its number, and any catalogs to add after the last, each with its switch. It all happens at once, and existing catalogs keep their numbers and switches. It panics if a catalog is named twice, or doesn't exist yet.

```stet
import tv/mergedlists { Grid }

fn main() {
  var grid = Grid<List<Text>>.new([["Alien", "Heat", "Up"], ["Brazil", "Heat", "Jaws"]])
  _ = grid.focus_at(4)
  screen = grid.page(3, 3)

  // Catalog 1 gains Babe, and catalog 2 is new and on. Jaws stays in the screen's second slot.
  start = grid.refresh([(1, ["Babe", "Brazil", "Heat", "Jaws"])], [(["Fargo"], true)], screen)
  page = grid.page(start else return, 3) else return

  // Prints Heat, Jaws and Up.
  for entry in page.entries { Console.print(grid.catalogs[entry.catalog][entry.index]) }
}
```

- **The focus** stays on its title. If that's gone, it goes to the nearest following title that's shown, or else to the last. The title that's remembered while nothing is shown is followed too. If a refresh removes the focused or remembered title and leaves nothing shown, the grid forgets it.
- **The screen** is optional, and may be a page from before a switch. If the focus was on it, the result keeps the focus in the same slot, or is 0 if too few titles precede it. Otherwise it's the position of the page's first title, or of the nearest following one, or else of the last. It's none if nothing is shown, or there's no screen.
- **Earlier pages** are out of date after every refresh that succeeds, and their entries may name other titles or none. `page_after`, `page_before` and `refresh` panic if they're given one.
- **The same title** has the same catalog, an equal key, and as many titles with that key before it in its catalog. So a grid can't tell apart titles that tie in one catalog, except by their order. The second Heat stays the second Heat, even if it's now another film. If either is removed, the second counts as gone, and its place is just after the first. To tell them apart, put something more in the key, [such as the year](#keys-with-a-year).

## Keeping a film's titles together
A film that several catalogs carry shows once for each. So that a page doesn't break off partway through those titles, pass `keeps_ties_together: true` to `page`, `page_after` or `page_before`.

```stet
import tv/mergedlists { Grid }

fn main() {
  grid = Grid<List<Text>>.new([["Alien", "Heat", "Up"], ["Brazil", "Heat", "Jaws"]])

  // Prints Alien and Brazil. There's only room for one Heat, so both are left off.
  page = grid.page(0, 3, keeps_ties_together: true) else return
  for entry in page.entries { Console.print(grid.catalogs[entry.catalog][entry.index]) }

  // Prints Heat, Heat and Jaws.
  next = grid.page_after(page, 3, keeps_ties_together: true) else return
  for entry in next.entries { Console.print(grid.catalogs[entry.catalog][entry.index]) }
}
```

- **The same film** is any titles that are shown and whose keys tie, in one catalog or several.
- **Only one edge moves.** `page` and `page_after` leave a film off their end if it goes on past there. `page_before` leaves one off its start, and its `start` is then that of the first title that it kept. A jump to partway through a film still begins there.
- **A page may be shorter** than `count`, and is never longer. So a short page doesn't mean that the grid has ended. Page on until you get none.
- **A film that fills the page and goes on is still split.** That page has all `count` titles, since leaving them off would leave nothing to show or to page on from.
- Otherwise it's a page like any other. You can page on from it either way, with the option or without, or hand it to `refresh`.
- **A redraw may leave the focus off the page.** Say that the focus is on Heat in the last slot, and a refresh gives a later catalog a Heat too. With ties kept together, both are then left off, and begin the next page.
- **A redraw may begin partway through a film.** Say that the screen begins with Heat and doesn't have the focus, and a refresh gives an earlier catalog a Heat too. The redraw is from the old Heat, so the new one ends the page before.

## Keys with a year
A key can be a tuple. If the catalog also states its keys for the proofs, by `spec fn keys`, make the tuple in an ordinary function, and call that from both `keys` and `key_at`. Don't write the tuple in `keys` itself. The prover then can't tell that its parts fit their types, and the program runs but may not be released. The same goes for a number that the function works out, such as `-@year`, so keep each number of the key in a field.

```stet
import tv/mergedlists { Catalog, Grid }

data Film { name: Text, year: Int }

fn Film.key(self) -> (Str, Int) { (@name, @year) }

data Shelf { films: List<Film> }

Shelf is Catalog {
  spec fn keys(self) -> [(Str, Int)]? { @films.map(film => film.key()) }
  fn title_count(self) -> Size { @films.size }
  fn key_at(self, index: Size) -> (Str, Int) { @films[index].key() }
}

fn main() {
  films: List<Film> = [
    Film { name: "Heat", year: 1986 },
    Film { name: "Heat", year: 1995 },
    Film { name: "Up", year: 2009 },
  ]

  var grid = Grid.new([Shelf { films }])
  _ = grid.focus_at(1)

  // Heat 1986 goes, and the focus stays on Heat 1995.
  rest = Shelf { films: films[1..] }
  start = grid.refresh([(0, rest)], screen: grid.page(0, 3)) else return
  focus = grid.focus() else return
  film = grid.catalogs[0].films[focus.entry.index]
  Console.print("{film.name} {film.year} is at {focus.position}. Redraw from {start}.")
}
```

## Unsorted, cut and unreadable catalogs
### If a catalog isn't sorted
A grid doesn't check that its catalogs are sorted, since that would read them all, and it gives wrong pages if one that's on isn't. `find_unsorted(catalog)` checks one. A catalog with a NaN in any key isn't sorted, even after `sort`.

You can mend the catalog with `refresh`, or switch it off. While it's off it doesn't spoil the others' pages or positions, though on or off it may leave the grid with no [landmarks](#speed), and so with slower jumps. But a focus or a page from while it was on may be followed wrongly. If that focus is kept, pages near it may be wrong too, even those that are asked for by position. So switch it off with `set_switches(switches, keeps_focus: false)`, and ask for the next page by its position. That puts the grid right.

### If a file is cut short
The grid can't tell what changed. A catalog that's on keeps the size that the grid has for it, until it's switched off or a refresh replaces it. So its lost titles are still counted, and a page may still name them. They're like any others that can't be read, and `key_at` should fail for them.

To recover, switch that catalog off along with any other that's unreadable. Or `refresh` them with what's left, passing `keeps_place: false` if the focus or the screen may be on a lost title.

A catalog that comes back on is asked for its size again. If that has changed, pages from when it had the old size are out of date, so paging on from one panics. A catalog that says `is_in_memory` needs a refresh for any change, since the grid reads it even while it's off.

### If a catalog can't be read
Switch off all the unreadable catalogs in one call of `set_switches`, with none coming on. That always succeeds. Switching off only some of them may fail, and then changes nothing.

Once such a catalog is off, a switch or a page turn reads it only to place one of its titles (the focus, or a page's edge) in a catalog that comes on. To avoid that, pass `keeps_focus: false` to `set_switches`, and ask for the page by its position.

If a read fails in a refresh, the refresh fails, the new contents are dropped, and the grid and its pages are as they were. A refresh reads a catalog that's off and not in memory only if it holds a title that's being followed. If the old contents can't be read any more, pass `keeps_place: false`. Then they aren't read, and the focus and the screen go to the first title.

## Speed
With a million titles in 48 catalogs, a jump to a page of 40 takes about 27 µs on a server. [bench/README.md](bench/README.md) has more measurements.

- For k catalogs of n titles, a jump reads O(k log n) keys, and needs a few numbers and one key for each catalog.
- If the catalogs are in memory, `Grid.new` finds up to 1,023 *landmarks* for searches to start from, and a jump may merge a few dozen titles beside its page.
- The focus and each page remember up to 80 merged titles on each side, so going back over those reads nothing.
- A page near the focus needs no search. So to jump and move the focus, move the focus first.
- Keeping ties together takes no extra search, but reads the keys at the page's edge until one doesn't tie, even if those titles are remembered.
- A refresh makes at most two searches, and copies no catalog. In memory it also finds the landmarks again, so it takes about as long as `Grid.new`.

## What's proved
These hold for any number and size of catalogs, after any series of calls, as long as every catalog that the grid has had is sorted and only changes by a refresh. That includes those that are off. The *full merge* is every title of the catalogs that are on, sorted by key, then by catalog, and then by index.

- **Pages.** A page has just the titles that the full merge has at those positions. There's no page only if `start` is negative or the page would be empty.
- **Paging.** `page_after` starts with the first shown title that follows the old page, and `page_before` ends with the last one that precedes it, whatever has been switched since. Paging down from the top, or up from the end, shows each title exactly once, with ties kept together or not.
- **Ties.** A page that keeps ties together is never longer than `count`. If a film goes on past the edge that moves, the page leaves off just that film's titles, unless they fill all `count` slots.
- **Positions.** `shows` is true of just the titles in the full merge. `position_of` and `focus` give a title's place there. `position_of_key` counts the shown titles with lesser keys, and `counts_before` counts each catalog's shown titles before a position.
- **The focus.** It goes where `focus_at` or `focus_on` says. After a switch it's on the same title, or the nearest following one, or else the last. With `keeps_focus: false` it goes to the first. Its position is always less than the grid's `size`, and that much holds even if catalogs are unsorted or change behind the grid's back.
- **Refreshes.** A refresh makes just the changes that it's asked for, and pages and positions are then those of a new grid. The focus, the remembered title and the position to redraw from are as [Refreshing](#refreshing) says.
- **Old pages.** A page from before a refresh is out of date, and `page_after`, `page_before` and `refresh` never accept it. A page that the grid has made since its last refresh is never out of date.
- **Failed reads.** If `switch`, `set_switches`, `refresh`, `focus_at` or `focus_on` fails, the grid is left exactly as it was.
- **What's kept.** A grid has at most 1,023 landmarks, the focus remembers at most 177 merged titles, and a page at most 160 besides its own.
- **Jumps.** A jump finds a starting place, and merges from there. With k catalogs, that place is at most 4k + 32 titles from the page, not counting any that the focus remembers. The same goes for `counts_before` and `focus_at`. That the place is found without merging the pages before it is only tested.
- **Checking a catalog.** `find_unsorted` returns none exactly when a catalog is sorted, and otherwise the index of the first title that's out of order.
- **`Titles`.** `at` reads back just what was given to `Titles.of` or `push`, in the same order.

The claims are in mergedlists.stet, grid/, titles.stet and proved.stet.

### Where the proofs stop
- They're about calls that return. That no call panics or runs forever is only tested. An index or a sum that the compiler hasn't shown to be safe is checked at run time.
- They're made for `List<Text>`, `List<F64>`, slices of Ints, `Titles`, a sample catalog whose keys are a name and a year, and one that isn't in memory and may fail at any read. That the focus is never past the end is also proved for one that may give any size or key at any time. Other types run the same code, but releasing your program doesn't prove these rules for a type of your own. It only proves again the claims that your program relies on.
- If claims of your own rely on the order, your catalog type has to say what its keys are, by `spec fn keys`. That's otherwise optional, and is never run. The demo shows how to write it, and a tuple needs [a function of its own](#keys-with-a-year).
- A page has to come from the same grid, and a copy that's been refreshed separately is another grid.

## What's only tested
- A jump's search is short. Tests limit the keys that are read, in memory and not, by jumps on grids of up to 2^56 titles and by each call on very uneven catalogs.
- Keeping ties together reads only a few more keys, and takes no extra search. It reads no catalog that's been switched off, and passes on a failed read.
- A refresh keeps to a limit on its reads, leaves catalogs unread as described above, and drops the replaced contents. Later jumps read no more than on a new grid.
- A grid refuses more than 2^56 titles, a catalog that doesn't exist or that a refresh names twice, and the wrong number of switches.
- Pages and positions are right while an unsorted catalog is off, and once a refresh has mended it. While it's on, the grid still names titles that are shown.
- A catalog keeps its size while it's on, and pages and the focus go by that size as its file is cut short or grows.
- Switching off all the unreadable catalogs at once succeeds.
- Sorted catalogs never lose their landmarks, and `Titles.sorted` sorts as a List does.

Long generated sessions are also compared with a plain model. A test limits the spare room for remembered titles, but otherwise memory in bytes, including a call's working space, was only measured by hand.
