// Switches catalogs on and off.

part of mergedlists

// Switches one catalog on or off. The focus stays on its title if that's still shown, and otherwise
// goes to the nearest following one, or else to the last.
pub fn Grid.switch(edit self, catalog: Size, is_on: Bool) fails C.Failure {
  require catalog < @catalogs.size
  claim if fails { identical(self, old self) }
  claim if succeeds { @switches == (old @switches).with_item_at(catalog, is_on) }
  claim if succeeds and (old self).is_sound() { @has_focus_from((old self).last_focused()) }
  claim if succeeds and (old self).last_focused() is some(entry) and @shows(entry) {
    @last_focused() == entry
  }

  var switches = copy @switches
  switches[catalog] = is_on
  @set_switches(switches)
}

// Like switch, for all the catalogs at once, so that the focus moves at most once. It can't fail if
// every unreadable catalog goes off, and none comes on.
//
// Finding the focus's place in a catalog that comes on may read the focused title, even if its own
// catalog is off. If that's gone for good, pass `keeps_focus: false` to start at the first title.
pub fn Grid.set_switches(edit self, take switches: List<Bool>, keeps_focus: Bool = true)
    fails C.Failure {
  require switches.size == @catalogs.size
  claim if fails { identical(self, old self) }
  claim if succeeds and keeps_focus and (old @focused) is some(before) and @shows(before.entry) {
    @focus() is some(after) and after.entry == before.entry
  }

  claim if succeeds { @switches == switches }
  claim if succeeds and (old self).is_sound() and keeps_focus {
    @has_focus_from((old self).last_focused())
  }

  claim if succeeds and (not keeps_focus or (old self).last_focused() is none) {
    @has_focus_from(none)
  }

  sizes = shown_sizes(@catalogs, switches, @sizes, are_kept: @switches)
  prove if @is_sound() { are_switched(ranks_of(@catalogs), sizes) }
  proof if @is_sound() and @focused is some(mark) {
    rank_gives_position(ranks_of(@catalogs), mark.cursor.sizes, mark.cursor.position)
    counts_by_rank(@catalogs, sizes, mark.entry)
  }

  // Only these reads can fail, so they come before any change.
  if keeps_focus and @focused is some(before) {
    if before.after_switch(@catalogs, @bracket, sizes) is some(after) { @focused = after }
  } else {
    @focused = bookmark.first(@catalogs, @bracket, sizes)
  }

  @size = sizes.sum()
  @sizes = sizes
  @switches = switches
}

// A catalog that's off isn't asked for its size, since it may be unable to give it. Nor is one that
// stays on with the same contents, as `are_kept` says, since the focus and the pages rely on its
// old size.
fn shown_sizes<C: Catalog>(
  catalogs: [C],
  switches: [Bool],
  old_sizes: [Size],
  are_kept: [Bool],
) -> List<Size> {
  spec are_unchanged = every c, is_kept in are_kept {
    if is_kept { old_sizes.get(c) == keys_in(catalogs, c).size }
  }

  claim result.size == catalogs.size
  claim if are_sorted(catalogs) and switches.size == catalogs.size and are_unchanged {
    are_shown_sizes(catalogs, switches, result)
  }

  var sizes = List<Size>()
  for i, titles in catalogs {
    sizes.push(
      if not switches[i] { 0 } else if are_kept[i] { old_sizes[i] } else { titles.title_count() }
    )
  }

  sizes
}
