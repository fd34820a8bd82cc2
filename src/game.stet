// The rules of one verse, from noon until she comes.
part view, need, need_proofs, reckoning, secrecy

import random { Rng }
import ./deal { Deal, Minute, arrival_window, is_noon_bucket }
import ./hint { Hint, Letters, a_minute_drier, is_left_of, water_in, wet_letters, wetness }
import ./player { Player }
import ./shadow { Caster, Shadow }
import ./stone { Heat, Stone, Word, is_legible }

pub type Drops = Size where it >= 1

// Stones are counted from 0 here.
pub type Move = brush(stone: Size, drops: Drops) | write(Letters) | wait

pub type Refusal = game_over | not_your_turn | no_such_stone | out_of_order | not_enough_water

// The private fields hold the secrets, which other modules can only see through `view` and `need`,
// or through `reckoning` once she has passed.
pub type Game {
  pub readonly order: List<Player>,  // the turns as they were announced at noon
  pub readonly turns: List<Player>,  // The first has the brush. Those who are away are left out.
  pub readonly minute: Minute = 0,
  pub readonly bucket: Size,
  pub readonly words_begun: Size = 0,
  pub readonly hints: List<Hint> = [],
  stones: List<Stone>,
  lookout: Player,
  arrival: Minute,
  shadows: List<Shadow>,
  rng: Rng,
  bucket_at_noon: Size,
  spent_on_hints: Size = 0,
  last_brushings: List<Brushing?>,  // one for each stone
  moves: List<Move> = [],           // the move that was made in each minute so far
}
  claim @minute <= @arrival and @words_begun <= @stones.size
  claim @moves.size == @minute and @last_brushings.size == @stones.size
  claim every player in @turns { @order.has(player) }

  // A stone holds what was brushed on it, less its own rate for each minute, whatever else is done.
  claim every i, stone in @stones { stone.water == water_after(@moves, i, stone.heat) }

  // A hint is only ever what's still wet of one that was written, whatever else is done.
  claim every hint in @hints {
    any written_at, move in @moves {
      move is :write(written) and is_left_of(hint.letters, written, @minute - written_at)
    }
  }

  // The bucket has paid for every move, and no stone holds more than has left it.
  claim @bucket == @bucket_at_noon - @moves.sum(move => price(move))
  claim every stone in @stones { stone.water <= @bucket_at_noon - @bucket }

  // What's kept for the reckoning agrees with the moves.
  claim @spent_on_hints == @moves.sum(move => price_of_hint(move))
  claim every i, stone in @stones {
    is_last_brushing(@last_brushings[i], @moves, i, stone, @arrival)
  }

  // Water never returns to the bucket.
  claim every method { @bucket <= old @bucket }

  // Nothing changes what was dealt: the order, her time, the shadows, or a stone's word, heat or
  // knower.
  claim every method { @order == old @order }
  claim every method { @arrival == old @arrival and @lookout == old @lookout }
  claim every method {
    @shadows == old @shadows and @bucket_at_noon == old @bucket_at_noon
  }
  claim every method {
    @stones.size == (old @stones).size
      and every i, stone in @stones { stone == Stone { ..(old @stones)[i], water: stone.water } }
  }

pub fn Game.new(deal: Deal, take rng: Rng) -> Game {
  bucket = deal.bucket()
  Game {
    order: deal.players,
    turns: deal.players,
    bucket,
    bucket_at_noon: bucket,
    last_brushings: List.filled(deal.stones.size, none),
    stones: deal.stones,
    lookout: deal.lookout,
    arrival: deal.arrival,
    shadows: deal.shadows,
    rng,
  }
}

pub fn Game.is_over(self) -> Bool { @minute == @arrival }

pub fn Game.is_won(self) -> Bool { @is_over() and @stones.all(stone => stone.is_whole()) }

fn Move.cost(self) -> Size {
  match self {
    :brush(_, drops) => drops
    :write(letters) => water_in(letters)
    :wait => 0
  }
}

// Why the player can't make any move now.
pub fn Game.turn_refusal(self, player: Player) -> Refusal? {
  if @is_over() { return :game_over }
  if @turns.first() != some(player) { :not_your_turn } else { none }
}

fn Game.refusal(self, player: Player, move: Move) -> Refusal? {
  if @turn_refusal(player) is some(reason) { return reason }
  if move is :brush(stone, _) {
    if stone >= @stones.size { return :no_such_stone }
    if stone > @words_begun { return :out_of_order }
  }

  if move.cost() > @bucket { :not_enough_water } else { none }
}

// Makes a move, and then lets a minute of sun fall on every stone.
pub fn Game.play(edit self, player: Player, move: Move) fails Refusal {
  claim never panics

  // Every fair move is accepted, and no other.
  claim succeeds == is_fair(old self, player, move)
  claim if fails reason { (old self).refusal(player, move) == some(reason) }

  // A move is only made in its player's turn, and one that's refused changes nothing.
  claim if succeeds {
    (old @turns).first() == some(player) and @minute == old @minute + 1
  }

  claim if succeeds { @turns == (old @turns)[1..] + [player] }
  claim if succeeds {
    @moves == old @moves + [move] and old @bucket - @bucket == price(move)
  }

  claim if fails { identical(self, old self) }

  // Brushing the next word is the only way to begin it.
  claim if succeeds {
    @words_begun == old @words_begun + if poured_on(old @words_begun, move) > 0 { 1 } else { 0 }
  }

  // Each stone dries at its own rate, whatever the move.
  claim if succeeds {
    every i, stone in old @stones {
      @stones[i].water == max(stone.water + poured_on(i, move) - stone.heat.rate, 0)
    }
  }

  // So does each hint, even the one that's being written.
  claim if succeeds {
    wetness(@hints) == a_minute_drier(wetness(old @hints) + written_by(move))
  }

  // No secret has a say in which letters dry.
  claim if succeeds {
    identical((@hints, @rng), spare_stones_after(old @hints, old @rng, player, move))
  }

  if @refusal(player, move) is some(reason) { fail reason }

  @bucket -= move.cost()
  match move {
    :brush(stone, drops) => {
      needed = @stones[stone].drops_to_last(@arrival - @minute)
      @last_brushings[stone] = Brushing { minute: @minute, drops, needed }
      @stones[stone].water += drops
      @words_begun = max(@words_begun, stone + 1)
    }
    :write(letters) => {
      @spent_on_hints += move.cost()
      @hints.push(Hint { author: player, letters })
    }
    :wait => {}
  }

  for edit stone in @stones { stone.dry() }
  hint.dry_all(edit @hints, edit @rng)

  @moves.push(move)
  @minute += 1
  _ = @turns.remove(0)
  @turns.push(player)
}

// Whether `later` is the same deal as `earlier`, with the same moves and perhaps some more.
pub spec fn goes_on_from(later: Game, earlier: Game) -> Bool {
  earlier.moves.is_prefix_of(later.moves)
    and later.bucket <= earlier.bucket
    and later.bucket_at_noon == earlier.bucket_at_noon
    and later.order == earlier.order
    and later.arrival == earlier.arrival
    and later.lookout == earlier.lookout
    and later.shadows == earlier.shadows
    and later.stones.size == earlier.stones.size
    and every i, stone in later.stones {
      stone == Stone { ..earlier.stones[i], water: stone.water }
    }
}

pub spec fn differs_only_in_turns(later: Game, earlier: Game) -> Bool {
  identical(later, Game { ..earlier, turns: later.turns })
}

// Whether `later` has had just one more move than `earlier`, and it was `move`.
pub spec fn follows_by(later: Game, earlier: Game, move: Move) -> Bool {
  later.moves == earlier.moves + [move]
}

// Whether there's nothing left to play after this move, since she comes or the bucket is empty.
pub spec fn is_last_move(game: Game, move: Move) -> Bool {
  game.minute + 1 == game.arrival or price(move) == game.bucket
}

pub spec fn is_fair(game: Game, player: Player, move: Move) -> Bool {
  game.minute < game.arrival
    and game.turns.first() == some(player)
    and price(move) <= game.bucket
    and if move is :brush(stone, _) { stone < game.stones.size and stone <= game.words_begun }
}

// The bucket pays for every drop that's brushed and every letter that's written.
spec fn price(move: Move) -> Int {
  match move {
    :brush(_, drops) => drops
    :write(letters) => wet_letters(letters)
    :wait => 0
  }
}

spec fn poured_on(stone: Int, move: Move) -> Int {
  if move is :brush(brushed, drops) and brushed == stone { drops } else { 0 }
}

spec fn written_by(move: Move) -> [Int] {
  if move is :write(letters) { [wet_letters(letters)] } else { [] }
}

// The drops on a stone that was dry at noon.
spec fn water_after(moves: [Move], stone: Int, heat: Heat) -> Int {
  move = moves.last() else return 0
  max(water_after(moves[..moves.size - 1], stone, heat) + poured_on(stone, move) - heat.rate, 0)
}

// The others take the leaver's turns, so the verse can still be finished.
pub fn Game.leave(edit self, player: Player) {
  // The others keep their order, and nothing else changes.
  claim @turns == (old @turns).filter(each => each != player)
  claim identical(self, Game { ..old self, turns: @turns })

  @turns.retain(each => each != player)
}

// Whoever has the brush keeps it, and from there the turns go round as they did at noon.
pub fn Game.come_back(edit self, player: Player) {
  // The brush stays where it is, nobody loses their turns, and nothing else changes.
  claim @turns.first() == (old @turns).first()
  claim every each in @order {
    @turns.has(each) == (each == player or (old @turns).has(each))
  }

  claim differs_only_in_turns(self, old self)

  holder = @order.find(@turns[0]) else panic("a stranger has the brush")
  from_holder = @order[holder..] + @order[..holder]
  @turns = from_holder.filter(each => each == player or @turns.has(each))
}

// Plays a deal as friends would if they knew every secret: they wait until the last minutes, and
// then give each word just what it needs. The server never calls this. It's here for its claim.
pub fn rehearse(deal: Deal, take rng: Rng) -> Game {
  // Every verse could be finished with its whole allowance to spare.
  claim succeeds and result.is_won() and result.bucket >= deal.allowance * (deal.players.size + 1)
  claim never panics

  var game = Game.new(deal, rng)
  word_count = deal.stones.size
  for minute in 0..deal.arrival - word_count {
    invariant game.minute == minute and game.bucket == deal.bucket() and is_playing(game, deal)

    game.play(game.turns[0], :wait)
  }

  for at in 0..word_count {
    invariant game.minute == deal.arrival - word_count + at and game.words_begun >= at
    invariant game.bucket == deal.bucket() - deal.needs()[..at].sum()
    invariant every i in 0..at {
      game.stones[i].water
        >= deal.stones[i].word.size + deal.stones[i].heat.rate * (word_count - at)
    }

    game.play(game.turns[0], :brush(at, deal.needs()[at]))
  }

  game
}

spec fn is_playing(game: Game, deal: Deal) -> Bool {
  game.arrival == deal.arrival
    and game.turns.size == deal.players.size
    and game.stones.size == deal.stones.size
    and every i, stone in game.stones {
      stone.word == deal.stones[i].word and stone.heat == deal.stones[i].heat
    }
}
