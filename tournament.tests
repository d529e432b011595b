type Key = Int where 0 <= it < 4

// A tournament only needs its catalogs' type of key.
data Keyed { titles: List<Key> }

Keyed is Catalog {
  fn title_count(self) -> Size { @titles.size }
  fn key_at(self, index: Size) -> Key { @titles[index] }
}

test "the winner is always the first of the keys, with ties going by player" (
  first_keys: List<Key?>,
  next_keys: List<Key?>,
  weights: List<u8>,
  direction: Direction,
) {
  var keys = first_keys + [none]
  bracket = Bracket.new(List.filled_by(keys.size, player => F64(weights.get(player) else 1)))
  var tournament = Tournament<Keyed>.new(bracket, keys, direction)
  for key in next_keys {
    var players = List<(Int, Int)>()
    for player, held in keys {
      if held is some(value) { players.push((value, player)) }
    }

    first = if direction is :forward { players.min() } else { players.max() }
    expect tournament.winner() == first.map(pair => pair.1)
    keys[tournament.winner() else return] = key
    tournament.replace_winner(key)
  }
}

test "the heaviest player only plays the final" {
  bracket = Bracket.new([1.0, 9.0, 2.0, 2.0])
  expect bracket.matches == [(0, 2), (3, 4), (5, 1)]
}
