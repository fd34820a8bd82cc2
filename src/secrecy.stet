// Proves that the secrets stay out of all that the players share, from noon until she comes. The
// server never calls this code.
part of game

// Two games that are the same in all that's shared, and in the luck that's still to come. They may
// have any heats, any lookout and any arrival, and so may have begun with different buckets.
pub spec fn in_step(a: Game, b: Game) -> Bool {
  a.minute == b.minute
    and a.order == b.order
    and a.turns == b.turns
    and a.words_begun == b.words_begun
    and identical(a.hints, b.hints)
    and a.shadows == b.shadows
    and identical(a.rng, b.rng)
    and a.bucket_at_noon - a.bucket == b.bucket_at_noon - b.bucket
    and a.stones.size == b.stones.size
    and every i, stone in a.stones { stone.word == b.stones[i].word }
}

pub spec fn have_same_secrets(a: Game, b: Game) -> Bool {
  a.stones == b.stones and a.lookout == b.lookout and a.arrival == b.arrival
}

// Whether nothing has been played, and the bucket says no more than `is_noon_bucket` lets it.
pub spec fn is_freshly_dealt(game: Game, allowance: Int) -> Bool {
  game.minute == 0 and is_noon_bucket(game.bucket, game.stones, game.turns.size, allowance)
}

// What a move does to the hints and the luck, worked out with no sight of the rest of the game.
fn spare_stones_after(hints: [Hint], rng: Rng, player: Player, move: Move) -> (List<Hint>, Rng) {
  var next_hints = copy hints, next_rng = copy rng
  if move is :write(letters) { next_hints.push(Hint { author: player, letters }) }
  hint.dry_all(edit next_hints, edit next_rng)
  (next_hints, next_rng)
}

// All that can happen to a game.
pub type Event = plays(Player, Move) | leaves(Player) | comes_back(Player)

inline fn refusal_of(edit game: Game, player: Player, move: Move) -> Refusal? {
  game.play(player, move) catch refusal { return refusal }
  none
}

// Returns whether the two games gave the same refusal, or none.
fn play_both(edit a: Game, edit b: Game, player: Player, move: Move) -> Bool {
  proved require in_step(a, b), not a.is_over(), not b.is_over()
  proved require (price(move) > a.bucket) == (price(move) > b.bucket)
  claim result and in_step(a, b)

  prove a.refusal(player, move) == b.refusal(player, move)
  prove identical(
    spare_stones_after(a.hints, a.rng, player, move),
    spare_stones_after(b.hints, b.rng, player, move),
  )
  is_alike = refusal_of(edit a, player, move) == refusal_of(edit b, player, move)
  prove identical(a.hints, b.hints)
  prove identical(a.rng, b.rng)
  is_alike
}

// Whatever happens to two such games, they stay in step and give the same refusals, until she has
// come in one of them, or a move costs more than the smaller bucket holds.
pub fn secrets_stay_out(edit a: Game, edit b: Game, events: [Event]) -> ProofOnly<Bool>
    fails nothing {
  proved require in_step(a, b)
  claim result

  for event in events {
    // No event puts them out of step.
    invariant in_step(a, b)

    if a.is_over() or b.is_over() { break }
    match event {
      :plays(player, move) => {
        if (move.cost() > a.bucket) != (move.cost() > b.bucket) { break }
        if not play_both(edit a, edit b, player, move) { return proof_only(false) }
      }
      :leaves(player) => {
        a.leave(player)
        b.leave(player)
      }
      :comes_back(player) => {
        a.come_back(player)
        b.come_back(player)
      }
    }
  }

  proof_only(in_step(a, b))
}
