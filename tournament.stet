// A tree of losers, which keeps track of which of several keys comes first. Replacing that key
// takes one comparison for each level of the tree, and comparisons are most of a merge's time.

pub type Direction = forward | backward

// Player p is leaf keys.size + p of a tree in which node n has the children 2n and 2n + 1.
pub type Tournament<K: Ordered> {
  direction: Direction,
  // A player with no key loses to any that has one.
  keys: List<K?>,
  // The player that lost at each inner node. Node 0 has the winner.
  nodes: List<Size>,
}

// Going forward, the least key wins, and then the lowest player. Going backward, it's the reverse.
pub fn Tournament.new(take keys: List<K?>, direction: Direction) -> Tournament<K> {
  require keys.size > 0

  count = keys.size
  var tournament = Tournament { direction, keys, nodes: List.filled(count, 0) }
  var winners = List<Size>.filled_by(2 * count, node => max(node - count, 0))
  for node in reverse 1..count {
    (left, right) = (winners[2 * node], winners[2 * node + 1])
    (winner, loser) = if tournament.beats(left, right) { (left, right) } else { (right, left) }
    winners[node] = winner
    tournament.nodes[node] = loser
  }

  tournament.nodes[0] = winners[1]
  tournament
}

// Returns the player whose key comes first, or none if no player has one.
pub fn Tournament.winner(self) -> Size? {
  if @keys[@nodes[0]] is none { none } else { @nodes[0] }
}

// Gives the winner its next key, and plays its matches again.
pub fn Tournament.replace_winner(edit self, take key: K?) {
  var winner = @nodes[0]
  @keys[winner] = key
  var node = (@keys.size + winner) / 2
  while node > 0 {
    rival = @nodes[node]
    is_beaten = Int(@beats(rival, winner))

    // Nothing can predict who wins, so the two are swapped without a branch.
    @nodes[node] = rival + (winner - rival) * is_beaten
    winner += (rival - winner) * is_beaten
    node /= 2
  }

  @nodes[0] = winner
}

inline fn Tournament.beats(self, player: Size, rival: Size) -> Bool {
  (low, high) = (min(player, rival), max(player, rival))
  low_key = @keys[low] else return player == high
  high_key = @keys[high] else return player == low
  ((high_key < low_key) == (player == high)) == (@direction is :forward)
}
