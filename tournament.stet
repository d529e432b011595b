// A tree of losers, which keeps track of which of several keys comes first. Replacing that key
// takes one comparison for each match that its player is in, and those are most of a merge's time.

pub type Direction = forward | backward

// Who meets whom. Node p is player p, and the matches' nodes follow, with the final last.
pub type Bracket {
  // The two nodes whose winners meet in each match.
  matches: List<(Int, Int)>,
  // The match that each node's winner goes on to, which for the last node is matches.size.
  next_match: List<Int>,
}

// It's a Huffman tree, so a player who wins often, as its weight says, has few matches to replay.
pub fn Bracket.new(weights: [F64]) -> Bracket {
  var waiting = Heap<(F64, Int)>()
  for player, weight in weights { waiting.push((weight, player), is_lighter) }

  var matches = List<(Int, Int)>()
  var next_match = List.filled(max(2 * weights.size - 1, 0), weights.size - 1)
  while waiting.pop(is_lighter) is some(left) and waiting.pop(is_lighter) is some(right) {
    next_match[left.1] = matches.size
    next_match[right.1] = matches.size
    waiting.push((left.0 + right.0, weights.size + matches.size), is_lighter)
    matches.push((left.1, right.1))
  }

  Bracket { matches, next_match }
}

fn is_lighter(node: (F64, Int), other: (F64, Int)) -> Bool { node < other }

pub type Tournament<K> {
  bracket: read Bracket,
  direction: Direction,
  // A player with no key loses to any that has one.
  keys: List<K?>,
  // The player that lost each match.
  losers: List<Int>,
  leader: Int,
}

// Going forward, the least key wins, and then the lowest player. Going backward, it's the reverse.
pub fn Tournament.new(
  bracket: Bracket,
  take keys: List<K?>,
  direction: Direction,
  is_less: fn(K, K) -> Bool,
) -> Tournament<K> {
  from bracket, keys
  require keys.size == bracket.matches.size + 1

  var winners = List.filled_by(2 * keys.size - 1, node => node)
  var losers = List.filled(keys.size - 1, 0)
  for number, (left, right) in bracket.matches {
    (winner, loser) = play(keys, winners[left], winners[right], direction, is_less)
    winners[keys.size + number] = winner
    losers[number] = loser
  }

  Tournament { bracket, direction, keys, losers, leader: winners[winners.size - 1] }
}

// Returns the player whose key comes first, or none if no player has one.
pub fn Tournament.winner(self) -> Size? {
  if @keys[@leader] is none { none } else { @leader }
}

// Gives the winner its next key, and plays its matches again.
pub fn Tournament.replace_winner(edit self, take key: K?, is_less: fn(K, K) -> Bool) {
  @keys[@leader] = key
  @leader = replay(@keys, @bracket.next_match, edit @losers, @leader, @direction, is_less)
}

fn replay<K>(
  keys: [K?],
  next_match: [Int],
  edit losers: [Int],
  player: Int,
  direction: Direction,
  is_less: fn(K, K) -> Bool,
) -> Int {
  var leader = player, number = next_match[player]
  later = next_match[keys.size..][..losers.size]
  while 0 <= number < losers.size {
    (winner, loser) = play(keys, leader, losers[number], direction, is_less)
    leader = winner
    losers[number] = loser
    number = later[number]
  }

  leader
}

// Returns the winner and the loser.
inline fn play<K>(
  keys: [K?],
  player: Int,
  rival: Int,
  direction: Direction,
  is_less: fn(K, K) -> Bool,
) -> (Int, Int) {
  (low, high) = (min(player, rival), max(player, rival))
  low_key = keys[low] else return (high, low)
  high_key = keys[high] else return (low, high)

  // Nothing can predict who wins, so the two are swapped without a branch.
  change = (low ^ high) & -Int(is_less(high_key, low_key) == (direction is :forward))
  (low ^ change, high ^ change)
}
