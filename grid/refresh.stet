// Gives catalogs new contents, and adds others.

part of mergedlists

// Gives new sorted contents to the catalogs that `replaced` names by number, and puts those in
// `added` after the last, each with its switch. It panics if a catalog is named twice, or doesn't
// exist. Every earlier page is then out of date.
//
// The focus stays on its title, or if that's gone goes to the nearest following one, or else to the
// last. Given the page on `screen`, it returns the position to redraw from, unless nothing is
// shown. That keeps the focus in its slot if it was on the page, and otherwise follows the first
// title.
//
// Following a title may read the replaced contents. If they're gone for good, pass
// `keeps_place: false` to start the focus and the screen at the first title.
pub fn Grid.refresh(
  edit self,
  take replaced: List<(Size, C)>,
  take added: List<(C, Bool)> = [],
  screen: Page? = none,
  keeps_place: Bool = true,
) -> Size? fails C.Failure {
  spec before = old self
  claim if fails { identical(self, before) }
  claim if succeeds { @has_contents(before, old replaced, old added) }
  claim if succeeds and before.is_sound() and are_sorted(@catalogs) {
    @is_sound() and if keeps_place { @has_focus_after(before) }
  }

  claim if succeeds and not keeps_place { @has_focus_from(none) and (result else 0) == 0 }
  claim if succeeds { (result is none) == (screen is none or @size == 0) }
  claim if succeeds and before.is_sound() and are_sorted(@catalogs) and keeps_place {
    if screen is some(page) and before.has_made(page) and result is some(start) {
      @redraws(before, page, start)
    }
  }

  claim if screen is some(page) { not before.is_out_of_date(page) }
  claim if succeeds { @edition == before.edition + 1 }

  if screen is some(page) { @check_page(page) }
  had_focus = @focus()?.entry
  var others = replacement.by_number(replaced, @catalogs.size)
  switches = @switches + added.map(((_, is_on)) => is_on)
  sizes = @sizes_after_refresh(others, added)

  // A search needs the catalogs in one list, so they go in first, and come out if a read fails.
  replacement.exchange(edit @catalogs, edit others)
  spec exchanged = @catalogs
  for done, (titles, _) in take added {
    invariant @catalogs.size == exchanged.size + done
    invariant every c in 0..exchanged.size { identical(@catalogs[c], exchanged[c]) }
    invariant every i in 0..done { identical(@catalogs[exchanged.size + i], (old added)[i].0) }

    @catalogs.push(titles)
  }

  spec is_known = before.is_sound() and are_sorted(@catalogs)
  prove if is_known { are_switched(ranks_of(@catalogs), sizes) }
  proof if is_known and @focused is some(last) {
    rank_gives_position(ranks_of(before.catalogs), last.cursor.sizes, last.cursor.position)
    follow.old_title_is_known(before.catalogs, @catalogs, others, last.entry)
  }

  proof if is_known and screen is some(page) and before.has_made(page) {
    before.places_title_of(page, 0)
    follow.old_title_is_known(before.catalogs, @catalogs, others, page.entries[0])
  }

  size = sizes.sum()
  bracket = merge.bracket_for(@catalogs)
  (landmarks, focused, start) = {
    mark = if keeps_place and @focused is some(last) {
      follow.mark(@catalogs, others, bracket, sizes, last.entry)
    } else {
      bookmark.first(@catalogs, bracket, sizes)
    }

    redraw: Size? = if screen is some(page) and size > 0 and mark is some(after) {
      if keeps_place {
        follow.screen(@catalogs, others, sizes, page.entries, had_focus, after.cursor.position)
      } else {
        0
      }
    } else {
      none
    }

    (Landmarks.new(@catalogs, bracket), mark, redraw)
  } catch failure {
    @catalogs.truncate(others.size)
    replacement.exchange(edit @catalogs, edit others)
    fail failure
  }

  @switches = switches
  @sizes = sizes
  @size = size
  @bracket = bracket
  @landmarks = landmarks
  @focused = focused
  @edition += 1
  start
}

// Only a catalog that's replaced or added gets a new size.
fn Grid.sizes_after_refresh(self, new_contents: [C?], added: [(C, Bool)]) -> List<Size> {
  var sizes = copy @sizes
  for catalog, contents in new_contents {
    if contents is some(titles) { sizes[catalog] = shown_size(titles, @switches[catalog]) }
  }

  for (titles, is_on) in added { sizes.push(shown_size(titles, is_on)) }
  sizes
}
