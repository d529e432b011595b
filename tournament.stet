// A tree of losers, which keeps track of which of several keys comes first. Replacing that key
// takes one comparison for each match that its player is in, and those are most of a merge's time.

part proofs/tournament

import ./catalog { Catalog }

pub type Direction = forward | backward

// Who meets whom. Node p is player p, and the matches' nodes follow, with the final last.
pub type Bracket {
  // The two nodes whose winners meet in each match.
  matches: List<(Int, Int)>,
  // The match that each node's winner goes on to, which for the last node is matches.size.
  next_match: List<Int>,
}
  // It's a tree. Each match is between two earlier nodes, and each node but the last is in one.
  claim @next_match.size == 2 * @matches.size + 1 or (@next_match.size == 0 and @matches.size == 0)
  claim every number in 0..@matches.size {
    is_match(@matches, @next_match, @matches.size + 1, number)
  }
  claim every node in 0..2 * @matches.size { is_in_a_match(@matches, @next_match, node) }
  claim @next_match.size == 0 or @next_match[2 * @matches.size] == @matches.size

spec fn is_match(matches: [(Int, Int)], next_match: [Int], players: Int, number: Int) -> Bool {
  (left, right) = matches.get(number) else return false
  left != right
    and 0 <= left < players + number
    and 0 <= right < players + number
    and next_match.get(left) == number
    and next_match.get(right) == number
}

spec fn is_in_a_match(matches: [(Int, Int)], next_match: [Int], node: Int) -> Bool {
  next_match.get(node) is some(number)
    and matches.get(number) is some(pair)
    and (pair.0 == node or pair.1 == node)
}

// It's a Huffman tree, so a player who wins often, as its weight says, has few matches to replay.
pub fn Bracket.new(weights: [F64]) -> Bracket {
  var waiting = Waiting {}
  for player, weight in weights {
    invariant waiting.heap.size == player
    invariant every node: Int { waiting.times(node) == Int(0 <= node < player) }

    waiting.push(weight, player)
  }

  var matches = List<(Int, Int)>()
  var next_match = List.filled(max(2 * weights.size - 1, 0), weights.size - 1)
  while waiting.heap.size > 1 {
    // A node is waiting if it isn't in a match yet.
    spec nodes = weights.size + matches.size
    spec no_match = weights.size - 1

    invariant waiting.heap.size + matches.size == weights.size
    invariant every number in 0..matches.size {
      is_match(matches, next_match, weights.size, number)
    }

    invariant every node in max(nodes - 1, 0)..next_match.size { next_match[node] == no_match }
    invariant every node in 0..nodes {
      next_match[node] == no_match or is_in_a_match(matches, next_match, node)
    }

    invariant every node: Int {
      waiting.times(node) == Int(0 <= node < nodes and next_match[node] == no_match)
    }

    (left_weight, left) = waiting.pop()
    (right_weight, right) = waiting.pop()
    prove left != right and 0 <= left < nodes and 0 <= right < nodes
    prove next_match[left] == no_match and next_match[right] == no_match
    next_match[left] = matches.size
    next_match[right] = matches.size
    waiting.push(left_weight + right_weight, weights.size + matches.size)
    matches.push((left, right))
  }

  prove every node in 0..2 * matches.size { waiting.times(node) == 0 } by {
    waiting.two_of(node, 2 * matches.size)
  }

  Bracket { matches, next_match }
}

// Some nodes and their weights, with the lightest first.
type Waiting { heap: Heap<(F64, Int)> = Heap() }

spec fn Waiting.times(self, node: Int) -> Int {
  opaque

  claim result >= 0

  @heap.items().count(pair => pair.1 == node)
}

proof fn Waiting.two_of(self, node: Int, other: Int) {
  claim node == other or @times(node) + @times(other) <= @heap.size
}

fn Waiting.push(edit self, weight: F64, node: Int) {
  claim @heap.size == old @heap.size + 1
  claim every other: Int {
    @times(other) == (old self).times(other) + Int(other == node)
  }

  @heap.push((weight, node), is_lighter)
}

fn Waiting.pop(edit self) -> (F64, Int) {
  claim @heap.size == old @heap.size - 1 and (old self).times(result.1) > 0
  claim every other: Int {
    @times(other) == (old self).times(other) - Int(other == result.1)
  }

  @heap.pop(is_lighter) else panic("a node is waiting")
}

fn is_lighter(node: (F64, Int), other: (F64, Int)) -> Bool { node < other }

pub type Tournament<C: Catalog> {
  bracket: read Bracket,
  pub readonly direction: Direction,
  pub readonly keys: List<C.Key?>,
  // The player that lost each match.
  losers: List<Int>,
  pub readonly leader: Int,
}
  claim @keys.size == @bracket.players() and @losers.size == @keys.size - 1
  claim @leader == @bracket.winner(@keys, @direction, @bracket.root())
  claim every number, loser in @losers { loser == @bracket.loser(@keys, @direction, number) }

// Going forward, the least key wins, and then the lowest player. Going backward, it's the reverse.
// A player with no key loses to any that has one.
pub spec fn beats<K: Ordered>(keys: [K?], direction: Direction, player: Int, rival: Int) -> Bool {
  opaque

  if not (0 <= player < keys.size and 0 <= rival < keys.size) { return false }
  rival_key = keys[rival] else return keys[player] is not none or player >= rival
  key = keys[player] else return false
  match direction {
    :forward => key < rival_key or (not (rival_key < key) and player <= rival)
    :backward => rival_key < key or (not (key < rival_key) and player >= rival)
  }
}

// Whether none has a NaN. Otherwise a player may beat one who beats another, and lose to that one.
pub spec fn have_an_order<K: Ordered>(keys: [K?]) -> Bool {
  every player in 0..keys.size { keys[player] == keys[player] }
}

pub fn Tournament.new(
  bracket: Bracket,
  take keys: List<C.Key?>,
  direction: Direction,
) -> Tournament<C> {
  from bracket, keys
  require keys.size == bracket.matches.size + 1
  claim identical(result.keys, keys) and result.direction == direction

  var winners = List.filled_by(2 * keys.size - 1, node => node)
  var losers = List.filled(keys.size - 1, 0)
  for number, (left, right) in bracket.matches {
    invariant every node in 0..keys.size + number {
      winners[node] == bracket.winner(keys, direction, node)
    }

    invariant every done in 0..number { losers[done] == bracket.loser(keys, direction, done) }

    (winner, loser) = play<C>(keys, winners[left], winners[right], direction)
    winners[keys.size + number] = winner
    losers[number] = loser
  }

  Tournament { bracket, direction, keys, losers, leader: winners[winners.size - 1] }
}

// Returns the player whose key comes first, or none if no player has one.
pub fn Tournament.winner(self) -> Size? {
  claim if result is none or have_an_order(@keys) {
    every player in 0..@keys.size { beats(@keys, @direction, @leader, player) }
  }

  claim 0 <= @leader < @keys.size and (result is none) == (@keys[@leader] is none)
  claim if result is some(winner) { winner == @leader }

  prove every player in 0..@keys.size {
    if @keys[@leader] is none or have_an_order(@keys) { beats(@keys, @direction, @leader, player) }
  } by {
    @bracket.winner_beats_all(@keys, @direction, player)
  }

  if @keys[@leader] is none { none } else { @leader }
}

// Gives the winner its next key, and plays its matches again.
pub fn Tournament.replace_winner(edit self, take key: C.Key?) {
  claim @direction == old @direction
  claim identical(@keys, (old @keys).with_item_at(old @leader, key))

  spec before = @keys
  @keys[@leader] = key
  prove every number, loser in @losers {
    loser == @bracket.loser_without(@keys, @direction, @leader, number)
  } by {
    @bracket.losers_outlast_winner(before, @keys, @direction, number)
  }

  @leader = replay<C>(@keys, @bracket, edit @losers, @leader, @direction)
}

fn replay<C: Catalog>(
  keys: [C.Key?],
  bracket: Bracket,
  edit losers: [Int],
  player: Int,
  direction: Direction,
) -> Int {
  proved require keys.size == bracket.players() and losers.size == keys.size - 1
  proved require 0 <= player < keys.size
  proved require every number, loser in losers {
    loser == bracket.loser_without(keys, direction, player, number)
  }

  claim result == bracket.winner(keys, direction, bracket.root())
  claim every number, loser in losers { loser == bracket.loser(keys, direction, number) }

  var leader = player, number = bracket.next_match[player]
  later = bracket.next_match[keys.size..][..losers.size]
  spec var node = player
  proof bracket.skipped_matches_stand(keys, direction, player, node)
  while 0 <= number < losers.size {
    // The matches up to `node` are right for the new key, and the rest are as the player left them.
    invariant 0 <= node <= bracket.root() and bracket.is_under(player, node)
    invariant every done in 0..min(number, losers.size) {
      losers[done] == bracket.loser(keys, direction, done)
    }

    invariant keys.size + number == bracket.parent(node)
    invariant leader == bracket.winner(keys, direction, node)

    invariant every left in max(number, 0)..losers.size {
      losers[left] == bracket.loser_without(keys, direction, player, left)
    }

    proof bracket.next_match_is_replayed(keys, direction, player, node)
    (winner, loser) = play<C>(keys, leader, losers[number], direction)
    leader = winner
    losers[number] = loser
    spec node = keys.size + number
    proof bracket.skipped_matches_stand(keys, direction, player, node)
    number = later[number]
  }

  leader
}

// Returns the winner and the loser.
inline fn play<C: Catalog>(
  keys: [C.Key?],
  player: Int,
  rival: Int,
  direction: Direction,
) -> (Int, Int) {
  proved require 0 <= player < keys.size, 0 <= rival < keys.size
  claim result
    == if beats(keys, direction, player, rival) { (player, rival) } else { (rival, player) }

  (low, high) = (min(player, rival), max(player, rival))
  low_key = keys[low] else return (high, low)
  high_key = keys[high] else return (low, high)
  swapped_if(C.is_key_less(high_key, low_key) == (direction is :forward), low, high)
}

// Nothing can predict who wins, so the two are swapped without a branch.
inline fn swapped_if(swaps: Bool, first: Int, second: Int) -> (Int, Int) {
  claim result == if swaps { (second, first) } else { (first, second) }

  change = (first ^ second) & -Int(swaps)
  (first ^ change, second ^ change)
}
