// A place in the combined order, which remembers what has been merged around it. So going back and
// forth over the same titles compares nothing.

import ./catalog { Catalog, Entry }
import ./merge
import ./selection { Ranges }
import ./tournament { Bracket }

// How many merged titles are kept on each side of those that were asked for.
const margin = 80

// merge.stet says what a cut and `sizes` are.
pub type Cursor {
  // The sizes that it was made with. If catalogs are switched, it needs `after_switch`.
  pub readonly sizes: List<Size>,
  pub readonly cut: List<Size>,
  pub readonly position: Size,
  // The catalog of each title that's merged, in the combined order. The cut gives their indexes.
  order: List<Size>,
  // How many of those are before the cut.
  behind: Size,
}

pub fn Cursor.new(take sizes: List<Size>, take cut: List<Size>) -> Cursor {
  Cursor { sizes, position: cut.sum(), cut, order: [], behind: 0 }
}

// The merged titles have the positions start()..end().
fn Cursor.start(self) -> Int { @position - @behind }
fn Cursor.end(self) -> Int { @start() + @order.size }

pub fn Cursor.has_merged(self, position: Size) -> Bool { @start() <= position < @end() }

// How many titles that aren't wanted would have to be merged to get to start..end.
pub fn Cursor.distance_to(self, start: Size, end: Size) -> Int {
  max(max(start - @end(), @start() - end), 0)
}

// Returns a cursor at `position` that has merged start..end, which has to include that.
pub fn Cursor.merged<C: Catalog>(
  self,
  catalogs: [C],
  bracket: Bracket,
  position: Size,
  start: Size,
  end: Size,
) -> Cursor fails C.Failure {
  require start <= position <= end

  // How many titles are missing on each side.
  (before, after) = (max(@start() - start, 0), max(end - @end(), 0))
  var order = List<Size>()
  order.reserve_exact(before + @order.size + after)
  if before > 0 {
    earlier = merge.titles_from(catalogs, bracket, @sizes, @cut_at(@start()), :backward, before)
    for entry in reverse earlier { order.push(entry.catalog) }
  }

  order.extend(@order)
  if after > 0 {
    later = merge.titles_from(catalogs, bracket, @sizes, @cut_at(@end()), :forward, after)
    for entry in later { order.push(entry.catalog) }
  }

  behind = before + @behind
  var moved = Cursor { sizes: @sizes, cut: @cut, position: @position, order, behind }
  moved.move_to(position)
  moved.keep_only(start - margin, end + margin)
  moved
}

// Forgets the merged titles outside start..end.
fn Cursor.keep_only(edit self, start: Int, end: Int) {
  @order.truncate(end - @start())
  extra = max(start - @start(), 0)
  @order.remove_range(0, extra)
  @behind -= extra
}

// Moves among the merged titles.
pub fn Cursor.move_to(edit self, position: Size) {
  behind = position - @start()
  shift(edit @cut, @order, @behind, behind)
  @behind = behind
  @position = position
}

// Returns the cut at another position among the merged titles.
pub fn Cursor.cut_at(self, position: Size) -> List<Size> {
  var cut = copy @cut
  shift(edit cut, @order, @behind, position - @start())
  cut
}

fn shift(edit cut: [Size], order: [Size], from: Size, to: Size) {
  if from < to {
    for catalog in order[from..to] { cut[catalog] += 1 }
  } else {
    for catalog in order[to..from] { cut[catalog] -= 1 }
  }
}

// Returns the next title, which has to be merged.
pub fn Cursor.entry(self) -> Entry {
  catalog = @order[@behind]
  Entry { catalog, index: @cut[catalog] }
}

// Returns the next `count` titles, which have to be merged.
pub fn Cursor.entries(self, count: Size) -> List<Entry> {
  var cut = copy @cut
  @order[@behind..@behind + count].map(catalog => {
    cut[catalog] += 1
    Entry { catalog, index: cut[catalog] - 1 }
  })
}

// Returns a cursor at the same place as `position`, among catalogs that have other sizes now.
// `neighbor` is the title on either side of that place, even if its catalog is now off. Only the
// catalogs that have come on are searched, so usually nothing is read.
pub fn Cursor.after_switch<C: Catalog>(
  self,
  catalogs: [C],
  sizes: [Size],
  position: Size,
  neighbor: Entry,
) -> Cursor fails C.Failure {
  var cut = @cut_at(position)
  for catalog, size in sizes {
    if size == 0 { cut[catalog] = 0 }
  }

  to_search = List<Size>.filled_by(sizes.size, i => if @sizes[i] == 0 { sizes[i] } else { 0 })
  if to_search.any(size => size > 0) {
    for catalog, count in selection.cut_before(catalogs, Ranges.whole(to_search), neighbor) {
      cut[catalog] += count
    }

    return Cursor.new(sizes, cut)
  }

  // No catalog has come on, so the merged titles that are still shown are still neighbors.
  Cursor {
    ..Cursor.new(sizes, cut),
    order: @order.filter(catalog => sizes[catalog] > 0),
    behind: @order[..position - @start()].count(catalog => sizes[catalog] > 0),
  }
}
