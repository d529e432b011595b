import sim
import ./plain { sizes_of }

test "however far a cursor goes, it remembers at most 80 titles on each side" {
  step = each(-200, -40, -1, 1, 40, 200)
  catalogs = List.filled_by(3, _ => List.filled_by(20_000, i => i))
  bracket = merge.bracket_for(catalogs)
  var cursor = Cursor.new(sizes_of(catalogs), [10_000, 10_000, 10_000])
  for _ in 0..120 {
    start = cursor.position + step
    cursor = cursor.merged(catalogs, bracket, start, start, start + 40)
    expect cursor.behind <= 80 and cursor.order.size - cursor.behind <= 40 + 80
  }
}

// Whether that many more titles would fit in the memory that it holds.
fn Cursor.has_room_for(edit self, count: Size) -> Bool {
  sim.bytes_allocated(() => @order.reserve_exact(count)) == 0
}

test "a short page that follows a long one doesn't hold the long one's memory" {
  catalogs = List.filled_by(3, _ => List.filled_by(20_000, i => i))
  bracket = merge.bracket_for(catalogs)
  long = Cursor.new(sizes_of(catalogs), [0, 0, 0]).merged(catalogs, bracket, 0, 0, 50_000)
  var short = long.merged(catalogs, bracket, 50_000, 50_000, 50_001)
  expect not short.has_room_for(1000)
}

test "wherever a cursor goes, its spare room is no more than it uses" (moves: List<(i8, u8)>) {
  catalogs = List.filled_by(3, _ => List.filled_by(2000, i => i))
  bracket = merge.bracket_for(catalogs)
  var cursor = Cursor.new(sizes_of(catalogs), [1000, 1000, 1000])
  for (step, count) in moves {
    start = (cursor.position + 8 * Int(step)).clamp(0, 4000)
    cursor = cursor.merged(catalogs, bracket, start, start, start + 4 * Int(count))

    // Even the shortest list has room for four.
    expect not cursor.has_room_for(cursor.order.size + 5)
  }
}
