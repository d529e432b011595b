type Key = Int where 0 <= it < 4

test "the winner is always the first of the keys, with ties going by player" (
  first_keys: List<Key?>,
  next_keys: List<Key?>,
  direction: Direction,
) {
  var keys = first_keys + [none]
  var tournament = Tournament.new(keys, direction)
  for key in next_keys {
    var players = List<(Int, Int)>()
    for player, held in keys {
      if held is some(value) { players.push((value, player)) }
    }

    first = if direction is :forward { players.min() } else { players.max() }
    expect tournament.winner() == first.map(pair => pair.1)
    keys[tournament.winner() else return] = key
    tournament.replace_winner(key)
  }
}
