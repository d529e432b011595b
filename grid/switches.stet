// Switches catalogs on and off.

part of mergedlists

// Switches one catalog on or off. The focus stays on its title if that's still shown, and otherwise
// goes to the nearest following one, or else to the last.
pub fn Grid.switch(edit self, catalog: Size, is_on: Bool) fails C.Failure {
  require catalog < @catalogs.size
  claim if fails { identical(self, old self) }
  claim if succeeds { @switches == (old @switches).with_item_at(catalog, is_on) }
  claim if succeeds and (old self).is_sound() { @has_focus_from((old self).last_focused()) }
  claim if succeeds and (old self).last_focused() is some(entry) and @shows(entry) {
    @last_focused() == entry
  }

  var switches = copy @switches
  switches[catalog] = is_on
  @set_switches(switches)
}

// Like switch, for all the catalogs at once, so that the focus moves at most once. It can't fail if
// every unreadable catalog goes off, and none comes on.
//
// Finding the focus's place in a catalog that comes on may read the focused title, even if its own
// catalog is off. If that's gone for good, pass `keeps_focus: false` to start at the first title.
pub fn Grid.set_switches(edit self, take switches: List<Bool>, keeps_focus: Bool = true)
    fails C.Failure {
  require switches.size == @catalogs.size
  claim if fails { identical(self, old self) }
  claim if succeeds and keeps_focus and (old @focused) is some(before) and @shows(before.entry) {
    @focus() is some(after) and after.entry == before.entry
  }

  claim if succeeds { @switches == switches }
  claim if succeeds and (old self).is_sound() and keeps_focus {
    @has_focus_from((old self).last_focused())
  }

  claim if succeeds and (not keeps_focus or (old self).last_focused() is none) {
    @has_focus_from(none)
  }

  sizes = @sizes_after_switch(switches)
  prove if @is_sound() { are_switched(ranks_of(@catalogs), sizes) }
  proof if @is_sound() and @focused is some(mark) {
    rank_gives_position(ranks_of(@catalogs), mark.cursor.sizes, mark.cursor.position)
    counts_by_rank(@catalogs, sizes, mark.entry)
  }

  // Only these reads can fail, so they come before any change.
  if keeps_focus and @focused is some(before) {
    if before.after_switch(@catalogs, @bracket, sizes) is some(after) { @focused = after }
  } else {
    @focused = bookmark.first(@catalogs, @bracket, sizes)
  }

  @size = sizes.sum()
  @sizes = sizes
  @switches = switches
}

// Only a catalog whose switch changes gets a new size.
fn Grid.sizes_after_switch(self, switches: [Bool]) -> List<Size> {
  claim result.size == @catalogs.size
  claim if @is_sound() and switches.size == @catalogs.size {
    are_shown_sizes(@catalogs, switches, result)
  }

  var sizes = copy @sizes
  for catalog, is_on in switches {
    if is_on != @switches[catalog] { sizes[catalog] = shown_size(@catalogs[catalog], is_on) }
  }

  sizes
}

// A catalog that's off isn't asked for its size, since it may be unable to give it.
fn shown_size<C: Catalog>(titles: C, is_on: Bool) -> Size {
  if is_on { titles.title_count() } else { 0 }
}
