// Reads and moves the focus.

part of mergedlists

// Starting a merge compares a key of each catalog, so the focus merges a few rows ahead of itself.
// limits.stet caps it.
const focus_lookahead = 16

pub data Focus { entry: Entry, position: Size }

// Returns the focused title and its position. It's none only if no title is shown.
pub fn Grid.focus(self) -> Focus? {
  claim never panics
  claim (result is none) == (@size == 0)
  claim if result is some(focus) { focus.position < @size }
  claim if @is_sound() and result is some(focus) {
    @full_merge().get(focus.position) == focus.entry
  }

  if @size == 0 { return none }
  focused = @focused else panic("a grid that shows titles has a focus")
  Focus { entry: focused.entry, position: focused.cursor.position }
}

// Moves the focus to a position. If there's no title there, it stays, and this returns false.
pub fn Grid.focus_at(edit self, position: Int) -> Bool fails C.Failure {
  claim if fails { identical(self, old self) }
  claim if succeeds {
    result == (0 <= position < @size) and @switches == old @switches
  }

  claim if succeeds {
    if result {
      @focus() is some(focus) and focus.position == position
    } else {
      identical(self, old self)
    }
  }

  claim before Cursor.merged(cursor, _, _, _, from, to) {
    from <= position < to <= from + max_focus_titles and (old self).is_near(cursor, from, to)
  }

  if not (0 <= position < @size) { return false }
  if edit @focused is some(focused) and focused.cursor.has_merged(position) {
    focused.move_to(position)
    return true
  }

  ahead = if C.is_in_memory { focus_lookahead } else { 0 }
  (start, end) = if @focus() is some(focus) and position < focus.position {
    (max(position - ahead, 0), position + 1)
  } else {
    (position, min(position + 1 + ahead, @size))
  }

  @focused = Bookmark.new(@cursor_at(position, start, end))
  true
}

// Moves the focus to a title. If that isn't shown, it stays, and this returns false.
pub fn Grid.focus_on(edit self, entry: Entry) -> Bool fails C.Failure {
  claim if fails { identical(self, old self) }
  claim if succeeds { result == @shows(entry) and @switches == old @switches }
  claim if succeeds {
    if result {
      @focus() is some(focus) and focus.entry == entry
    } else {
      identical(self, old self)
    }
  }

  if not @shows(entry) { return false }
  proof @is_switched()
  @focused = Bookmark.of(entry, Cursor.new(@sizes, @cut_before_shown(entry)))
  true
}
