// Why replaying one player's matches gives what playing them all would.

part of tournament

spec fn Bracket.players(self) -> Int { @matches.size + 1 }
spec fn Bracket.root(self) -> Int { 2 * @matches.size }

// The node of the match that a node's winner goes on to. The root's is past the last node.
spec fn Bracket.parent(self, node: Int) -> Int {
  claim if 0 <= node < @root() { node < result <= @root() and result >= @players() }
  claim if 0 <= node < @root() { @left(result) == node or @right(result) == node }
  claim if node == @root() { result == node + 1 }

  @players() + (@next_match.get(node) else @matches.size)
}

spec fn Bracket.is_match(self, node: Int) -> Bool { @players() <= node <= @root() }

spec fn Bracket.left(self, node: Int) -> Int {
  claim if @is_match(node) { 0 <= result < node }

  if @is_match(node) { @matches[node - @players()].0 } else { 0 }
}

spec fn Bracket.right(self, node: Int) -> Int {
  claim if @is_match(node) { 0 <= result < node }

  if @is_match(node) { @matches[node - @players()].1 } else { 0 }
}

// Whether a player's way to the final goes through a node.
spec fn Bracket.is_under(self, player: Int, node: Int) -> Bool {
  decreases max(node, 0)
  claim if result and node <= @root() { player <= node and player < @players() }

  if not @is_match(node) { return node == player }
  @is_under(player, @left(node)) or @is_under(player, @right(node))
}

// Who wins at a node, if every match is played.
spec fn Bracket.winner<K: Ordered>(self, keys: [K?], direction: Direction, node: Int) -> Int {
  decreases max(node, 0)
  claim @is_under(result, node)
  claim if 0 <= node <= @root() { 0 <= result < @players() }

  if not @is_match(node) { return node }
  (left, right) = (@winner(keys, direction, @left(node)), @winner(keys, direction, @right(node)))
  if beats(keys, direction, left, right) { left } else { right }
}

spec fn Bracket.loser<K: Ordered>(self, keys: [K?], direction: Direction, number: Int) -> Int {
  opaque

  node = @players() + number
  (left, right) = (@winner(keys, direction, @left(node)), @winner(keys, direction, @right(node)))
  if beats(keys, direction, left, right) { right } else { left }
}

// Who loses a match if `player` wins all of its own.
spec fn Bracket.loser_without<K: Ordered>(
  self,
  keys: [K?],
  direction: Direction,
  player: Int,
  number: Int,
) -> Int {
  opaque

  node = @players() + number
  if @is_under(player, @left(node)) { return @winner(keys, direction, @right(node)) }
  if @is_under(player, @right(node)) { return @winner(keys, direction, @left(node)) }
  @loser(keys, direction, number)
}

// The nodes on a player's way follow one another.
proof fn Bracket.one_way_up(self, player: Int, lower: Int, upper: Int) {
  require 0 <= lower < upper <= @root(), @is_under(player, lower), @is_under(player, upper)
  decreases upper
  claim @parent(lower) <= upper

  side = if @is_under(player, @left(upper)) { @left(upper) } else { @right(upper) }
  if lower < side { @one_way_up(player, lower, side) }
  if side < lower { @one_way_up(player, side, lower) }
}

proof fn Bracket.one_side_only(self, player: Int, node: Int) {
  require @is_match(node)
  claim not (@is_under(player, @left(node)) and @is_under(player, @right(node)))

  if @is_under(player, @left(node)) and @is_under(player, @right(node)) {
    @one_way_up(player, min(@left(node), @right(node)), max(@left(node), @right(node)))
  }
}

proof fn Bracket.reaches_root(self, player: Int, node: Int) {
  require 0 <= node <= @root(), @is_under(player, node)
  decreases @root() - node
  claim @is_under(player, @root())

  if node < @root() { @reaches_root(player, @parent(node)) }
}

proof fn Bracket.winner_beats<K: Ordered>(
  self,
  keys: [K?],
  direction: Direction,
  player: Int,
  node: Int,
) {
  require keys.size == @players(), 0 <= player < keys.size, 0 <= node <= @root()
  require @is_under(player, node)
  decreases node

  spec winner = @winner(keys, direction, node)
  claim if keys[winner] is none or have_an_order(keys) { beats(keys, direction, winner, player) }

  if @is_match(node) {
    if @is_under(player, @left(node)) {
      @winner_beats(keys, direction, player, @left(node))
    } else {
      @winner_beats(keys, direction, player, @right(node))
    }
  }
}

proof fn Bracket.winner_beats_all<K: Ordered>(self, keys: [K?], direction: Direction, player: Int) {
  require keys.size == @players(), 0 <= player < keys.size

  spec winner = @winner(keys, direction, @root())
  claim if keys[winner] is none or have_an_order(keys) { beats(keys, direction, winner, player) }

  @reaches_root(player, player)
  @winner_beats(keys, direction, player, @root())
}

// Whoever wins the final has won each match on the way there.
proof fn Bracket.wins_on_the_way<K: Ordered>(self, keys: [K?], direction: Direction, node: Int) {
  spec player = @winner(keys, direction, @root())

  require 0 <= node <= @root(), @is_under(player, node)
  decreases @root() - node

  claim @winner(keys, direction, node) == player

  if node < @root() {
    @wins_on_the_way(keys, direction, @parent(node))
    @one_side_only(player, @parent(node))
  }
}

spec fn differ_only_at<K: Ordered>(before: [K?], after: [K?], player: Int) -> Bool {
  before.size == after.size
    and every other in 0..before.size { other == player or identical(before[other], after[other]) }
}

// A new key doesn't change the matches that its player isn't in.
proof fn Bracket.winner_stands<K: Ordered>(
  self,
  before: [K?],
  after: [K?],
  direction: Direction,
  player: Int,
  node: Int,
) {
  require differ_only_at(before, after, player), not @is_under(player, node)
  decreases max(node, 0)
  claim @winner(before, direction, node) == @winner(after, direction, node)
  claim if @is_match(node) {
    @loser(before, direction, node - @players()) == @loser(after, direction, node - @players())
  }

  if @is_match(node) {
    @winner_stands(before, after, direction, player, @left(node))
    @winner_stands(before, after, direction, player, @right(node))
  }
}

// The winner won all its matches, so their losers don't depend on its key.
proof fn Bracket.losers_outlast_winner<K: Ordered>(
  self,
  before: [K?],
  after: [K?],
  direction: Direction,
  number: Int,
) {
  spec player = @winner(before, direction, @root())

  require before.size == @players(), differ_only_at(before, after, player)
  require 0 <= number < @matches.size

  claim @loser(before, direction, number) == @loser_without(after, direction, player, number)

  node = @players() + number
  if @is_under(player, node) {
    @wins_on_the_way(before, direction, node)
    @one_side_only(player, node)
    other = if @is_under(player, @left(node)) { @right(node) } else { @left(node) }
    @winner_stands(before, after, direction, player, other)
  } else {
    @winner_stands(before, after, direction, player, node)
  }
}

proof fn Bracket.next_match_is_replayed<K: Ordered>(
  self,
  keys: [K?],
  direction: Direction,
  player: Int,
  node: Int,
) {
  require keys.size == @players(), 0 <= node < @root(), @is_under(player, node)

  spec number = @parent(node) - @players()
  spec leader = @winner(keys, direction, node)
  spec rival = @loser_without(keys, direction, player, number)
  spec wins = beats(keys, direction, leader, rival)
  claim @is_under(player, @parent(node))
  claim @winner(keys, direction, @parent(node)) == if wins { leader } else { rival }
  claim @loser(keys, direction, number) == if wins { rival } else { leader }

  @one_side_only(player, @parent(node))
}

// A player isn't in the matches between one of its nodes and the next, nor in those before its
// first.
proof fn Bracket.skipped_matches_stand<K: Ordered>(
  self,
  keys: [K?],
  direction: Direction,
  player: Int,
  node: Int,
) {
  require 0 <= node <= @root(), @is_under(player, node)

  spec first = max(node + 1 - @players(), 0)
  claim every number in first..@parent(node) - @players() {
    @loser_without(keys, direction, player, number) == @loser(keys, direction, number)
  } by {
    if @is_under(player, @players() + number) { @one_way_up(player, node, @players() + number) }
  }
}
