// Gives catalogs new contents, and adds others.

part of mergedlists

// Gives new sorted contents to the catalogs that `replaced` names by number, and puts those in
// `added` after the last, each with its switch. It panics if a catalog is named twice, or doesn't
// exist. Every earlier page is then out of date.
//
// The focus stays on its title, or if that's gone goes to the nearest following one, or else to the
// last. Given the page on `screen`, it returns the position to redraw from, unless nothing is
// shown. That keeps the focus in its slot if it was on the page, and otherwise follows the first
// title.
//
// Following a title may read the replaced contents. If they're gone for good, pass
// `keeps_place: false` to start the focus and the screen at the first title.
pub fn Grid.refresh(
  edit self,
  take replaced: List<(Size, C)>,
  take added: List<(C, Bool)> = [],
  screen: Page? = none,
  keeps_place: Bool = true,
) -> Size? fails C.Failure {
  spec before = old self
  claim if fails { identical(self, before) }
  claim if succeeds { @has_contents(before, old replaced, old added) }
  claim if succeeds and before.is_sound() and are_sorted(@catalogs) {
    @is_sound() and if keeps_place { @has_focus_after(before) }
  }

  claim if succeeds and not keeps_place { @has_focus_from(none) and (result else 0) == 0 }
  claim if succeeds { (result is none) == (screen is none or @size == 0) }
  claim if succeeds and before.is_sound() and are_sorted(@catalogs) and keeps_place {
    if screen is some(page) and before.has_made(page) and result is some(start) {
      @redraws(before, page, start)
    }
  }

  claim if screen is some(page) { not before.is_out_of_date(page) }
  claim if succeeds { @edition == before.edition + 1 }

  if screen is some(page) { @check_page(page) }
  new_contents = replacement.by_number(replaced, @catalogs.size)
  switches = @switches + added.map(((_, is_on)) => is_on)
  sizes = @sizes_after_refresh(new_contents, added)
  followed = if keeps_place { @focused?.entry } else { none }
  anchor = screen.map(page => @anchor_of(page, keeps_place))

  // A search needs the catalogs in one list, so they go in first, and come out if a read fails.
  old_contents = replacement.swap_in(edit @catalogs, new_contents, added)
  spec is_known = before.is_sound() and are_sorted(@catalogs)
  prove if is_known { are_shown_sizes(@catalogs, switches, sizes) }
  prove if is_known { are_switched(ranks_of(@catalogs), sizes) }
  proof if is_known and @focused is some(last) {
    rank_gives_position(ranks_of(before.catalogs), last.cursor.sizes, last.cursor.position)
    follow.old_title_is_known(before.catalogs, @catalogs, old_contents, last.entry)
  }

  proof if is_known and screen is some(page) and before.has_made(page) {
    before.places_title_of(page, 0)
    follow.old_title_is_known(before.catalogs, @catalogs, old_contents, page.entries[0])
  }

  bracket = merge.bracket_for(@catalogs)
  ((focused, start), landmarks) = (
    follow.focus_and_screen(@catalogs, old_contents, bracket, sizes, followed, anchor),
    Landmarks.new(@catalogs, bracket),
  ) catch failure {
    replacement.swap_back(edit @catalogs, old_contents)
    fail failure
  }

  self = Grid {
    catalogs: replace(edit @catalogs, []),
    switches,
    size: sizes.sum(),
    sizes,
    bracket,
    landmarks,
    focused,
    edition: @edition + 1,
  }

  start
}

// Returns what the redraw of a page will go by.
fn Grid.anchor_of(self, page: Page, keeps_place: Bool) -> follow.Anchor {
  if not keeps_place { return :top }
  if @focus() is some(focus) and page.entries.find(focus.entry) is some(slot) {
    :focus_slot(slot)
  } else {
    :first_title(page.entries[0])
  }
}

// Only a catalog that's replaced or added gets a new size.
fn Grid.sizes_after_refresh(self, new_contents: [C?], added: [(C, Bool)]) -> List<Size> {
  claim result.size == @sizes.size + added.size
  claim every c, contents in new_contents {
    if c < @sizes.size {
      if contents is some(titles) {
        is_shown_size(titles, @switches[c], result[c])
      } else {
        result[c] == @sizes[c]
      }
    }
  }

  claim every i, addition in added {
    is_shown_size(addition.0, addition.1, result[@sizes.size + i])
  }

  var sizes = copy @sizes
  for catalog, contents in new_contents {
    if contents is some(titles) { sizes[catalog] = shown_size(titles, @switches[catalog]) }
  }

  for (titles, is_on) in added { sizes.push(shown_size(titles, is_on)) }
  sizes
}
