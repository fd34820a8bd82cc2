// Proves that secrets stay out of a player's view, out of the answers from `need`, and out of all
// that the players share from noon until she comes. The server never calls this code.
part of game

// A stone shows its water, and gives no other sign of how hot it is.
pub proof fn heat_is_unseen(a: Stone, b: Stone) {
  require a.word == b.word, a.water == b.water

  claim a.face() == b.face()
}

// A player can't tell apart two games that differ only in other players' secrets, in water that
// doesn't show, or in the luck that's still to come.
pub proof fn secrets_are_kept(a: Game, b: Game, viewer: Player) {
  require a.minute == b.minute, a.bucket == b.bucket, a.turns == b.turns, a.shadows == b.shadows
  require a.words_begun == b.words_begun, a.hints == b.hints, a.stones.size == b.stones.size
  require a.order == b.order
  require every i, stone in a.stones {
    stone.word == b.stones[i].word and stone.face() == b.stones[i].face()
  }

  require every i, stone in a.stones {
    if stone.known_to == viewer or b.stones[i].known_to == viewer {
      stone.known_to == b.stones[i].known_to and stone.heat == b.stones[i].heat
    }
  }

  require if a.lookout == viewer or b.lookout == viewer {
    a.lookout == b.lookout and a.arrival == b.arrival
  }

  // In her last three minutes, her footsteps give the time away.
  require if min(a.arrival, b.arrival) - a.minute <= 3 { a.arrival == b.arrival }

  claim a.view(viewer) == b.view(viewer)
}

// An answer tells nothing but what's in the asker's view, and the drops brushed on that stone since
// it was last seen dry. The games may differ in any other secret, in what their hints said, and in
// all that was brushed before then.
pub proof fn asking_lets_no_secret_out(
  a: Game,
  b: Game,
  asker: Player,
  stone: Size,
  what_if: WhatIf,
) {
  require a.view(asker) == b.view(asker)
  require are_poured_alike(moves_since_seen_dry(a, stone), moves_since_seen_dry(b, stone), stone)

  claim if a.need(asker, stone, what_if) returns one {
    if b.need(asker, stone, what_if) returns other { one == other }
  }

  only_the_drops_count(
    a.view(asker),
    moves_since_seen_dry(a, stone),
    moves_since_seen_dry(b, stone),
    stone,
    what_if,
  )
}

proof fn only_the_drops_count(view: View, a: [Move], b: [Move], stone: Size, what_if: WhatIf) {
  require are_poured_alike(a, b, stone)

  claim if work_out(view, a, stone, what_if) returns one {
    if work_out(view, b, stone, what_if) returns other { one == other }
  }

  same_drops_leave_the_same_water(a, b, stone)
}

spec fn are_poured_alike(a: [Move], b: [Move], stone: Int) -> Bool {
  a.size == b.size
    and every minute, move in a { poured_on(stone, move) == poured_on(stone, b[minute]) }
}

proof fn same_drops_leave_the_same_water(a: [Move], b: [Move], stone: Int) {
  require are_poured_alike(a, b, stone)

  claim every heat: Heat { water_after(a, stone, heat) == water_after(b, stone, heat) }

  if a.size > 0 {
    same_drops_leave_the_same_water(a[..a.size - 1], b[..b.size - 1], stone)
  }
}

// Two games that are the same in all that's shared, and in the luck that's still to come. They may
// have any heats, any lookout and any arrival, and so may have begun with different buckets.
pub spec fn in_step(a: Game, b: Game) -> Bool {
  a.minute == b.minute
    and a.order == b.order
    and a.turns == b.turns
    and a.words_begun == b.words_begun
    and identical(a.hints, b.hints)
    and a.shadows == b.shadows
    and identical(a.rng, b.rng)
    and a.bucket_at_noon - a.bucket == b.bucket_at_noon - b.bucket
    and a.stones.size == b.stones.size
    and every i, stone in a.stones { stone.word == b.stones[i].word }
}

pub spec fn have_same_secrets(a: Game, b: Game) -> Bool {
  a.stones == b.stones and a.lookout == b.lookout and a.arrival == b.arrival
}

// Whether nothing has been played, and the bucket says no more than `is_noon_bucket` lets it.
pub spec fn is_freshly_dealt(game: Game, allowance: Int) -> Bool {
  game.minute == 0 and is_noon_bucket(game.bucket, game.stones, game.turns.size, allowance)
}

// What a move does to the hints and the luck, worked out with no sight of the rest of the game.
fn spare_stones_after(hints: [Hint], rng: Rng, player: Player, move: Move) -> (List<Hint>, Rng) {
  var next_hints = copy hints, next_rng = copy rng
  if move is :write(letters) { next_hints.push(Hint { author: player, letters }) }
  hint.dry_all(edit next_hints, edit next_rng)
  (next_hints, next_rng)
}

// All that can happen to a game.
pub type Event = plays(Player, Move) | leaves(Player) | comes_back(Player)

inline fn refusal_of(edit game: Game, player: Player, move: Move) -> Refusal? {
  game.play(player, move) catch refusal { return refusal }
  none
}

// Returns whether the two games gave the same refusal, or none.
fn play_both(edit a: Game, edit b: Game, player: Player, move: Move) -> Bool {
  proved require in_step(a, b), not a.is_over(), not b.is_over()
  proved require (price(move) > a.bucket) == (price(move) > b.bucket)
  claim result and in_step(a, b)

  prove a.refusal(player, move) == b.refusal(player, move)
  prove identical(
    spare_stones_after(a.hints, a.rng, player, move),
    spare_stones_after(b.hints, b.rng, player, move),
  )
  is_alike = refusal_of(edit a, player, move) == refusal_of(edit b, player, move)
  prove identical(a.hints, b.hints)
  prove identical(a.rng, b.rng)
  is_alike
}

// Whatever happens to two such games, they stay in step and give the same refusals, until she has
// come in one of them, or a move costs more than the smaller bucket holds.
pub fn secrets_stay_out(edit a: Game, edit b: Game, events: [Event]) -> ProofOnly<Bool>
    fails nothing {
  proved require in_step(a, b)
  claim result

  for event in events {
    // No event puts them out of step.
    invariant in_step(a, b)

    if a.is_over() or b.is_over() { break }
    match event {
      :plays(player, move) => {
        if (move.cost() > a.bucket) != (move.cost() > b.bucket) { break }
        if not play_both(edit a, edit b, player, move) { return proof_only(false) }
      }
      :leaves(player) => {
        a.leave(player)
        b.leave(player)
      }
      :comes_back(player) => {
        a.come_back(player)
        b.come_back(player)
      }
    }
  }

  proof_only(in_step(a, b))
}
