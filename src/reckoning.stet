// What everyone may be told once she has passed: the secrets, and where the water went.
part of game

// `minute` is the clock as the player made it. `needed` is the fewest drops that would have left
// the word whole for her, had they been brushed then instead.
pub data Brushing { minute: Minute, drops: Drops, needed: Size }

pub data StoneReckoning { word: Word, heat: Heat, known_to: Player, last_brushing: Brushing? }

pub data Reckoning {
  stones: List<StoneReckoning>,
  lookout: Player,
  at_noon: Size,
  on_words: Size,
  on_hints: Size,
  left: Size,
}

pub fn Game.reckoning(self) -> Reckoning {
  // No caller can have it before she passes.
  proved require @is_over()

  // It tells the secrets truly, and each word's last brushing as it was made.
  claim result.lookout == @lookout and result.stones.size == @stones.size
  claim every i, told in result.stones {
    told.word == @stones[i].word
      and told.heat == @stones[i].heat
      and told.known_to == @stones[i].known_to
      and is_last_brushing(told.last_brushing, @moves, i, @stones[i], @arrival)
  }

  // A word was whole exactly when its last brushing had at least what it needed.
  claim every i, told in result.stones {
    @stones[i].is_whole() == (told.last_brushing is some(last) and last.drops >= last.needed)
  }

  // Had any other number of drops been brushed then, the same would be true of that number.
  claim every i, told in result.stones {
    if told.last_brushing is some(last) {
      every drops: Size {
        (water_instead(@moves, i, told.heat, last.minute, drops) >= told.word.size)
          == (drops >= last.needed)
      }
    }
  }

  // The drops add up, and each kind is what the moves really spent.
  claim result.at_noon == result.on_words + result.on_hints + result.left
  claim result.at_noon == @bucket_at_noon and result.left == @bucket
  claim result.on_words == @moves.sum(move => price_of_brushing(move))
  claim result.on_hints == @moves.sum(move => price_of_hint(move))

  // What really happened is one of those cases, and since then the stone has only dried.
  prove every i, stone in @stones {
    if @last_brushings[i] is some(last) {
      stone.water == water_instead(@moves, i, stone.heat, last.minute, last.drops)
    } else {
      stone.water == 0
    }
  }

  prove every i, stone in @stones {
    if @last_brushings[i] is some(last) {
      every drops: Size {
        (water_instead(@moves, i, stone.heat, last.minute, drops) >= stone.word.size)
          == (drops >= last.needed)
      }
    }
  } by {
    if @last_brushings[i] is some(last) { only_dries_since(@moves, i, stone.heat, last.minute) }
  }

  stones = List.filled_by(@stones.size, i => {
    stone = @stones[i]
    StoneReckoning {
      word: stone.word,
      heat: stone.heat,
      known_to: stone.known_to,
      last_brushing: @last_brushings[i],
    }
  })

  Reckoning {
    stones,
    lookout: @lookout,
    at_noon: @bucket_at_noon,
    on_words: @bucket_at_noon - @bucket - @spent_on_hints,
    on_hints: @spent_on_hints,
    left: @bucket,
  }
}

spec fn price_of_brushing(move: Move) -> Int {
  if move is :brush(_, drops) { drops } else { 0 }
}

spec fn price_of_hint(move: Move) -> Int {
  if move is :write(letters) { wet_letters(letters) } else { 0 }
}

// Whether `brushing` is the last of the moves on the stone at `at`, or is none if there was none.
spec fn is_last_brushing(
  brushing: Brushing?,
  moves: [Move],
  at: Int,
  stone: Stone,
  arrival: Int,
) -> Bool {
  last = brushing else return is_left_alone(moves, at, 0)
  last.minute < moves.size
    and poured_on(at, moves[last.minute]) == last.drops
    and is_left_alone(moves, at, last.minute + 1)
    and last.needed == max(
      stone.word.size
        + stone.heat.rate * (arrival - last.minute)
        - water_after(moves[..last.minute], at, stone.heat),
      0,
    )
}

spec fn is_left_alone(moves: [Move], stone: Int, since: Int) -> Bool {
  every minute, move in moves { minute < since or poured_on(stone, move) == 0 }
}

// The drops that would be on a stone, had `drops` been brushed on it at `minute` instead.
spec fn water_instead(moves: [Move], stone: Int, heat: Heat, minute: Int, drops: Int) -> Int {
  move = moves.last() else return 0
  earlier = moves[..moves.size - 1]
  poured = if earlier.size == minute { drops } else { poured_on(stone, move) }
  max(water_instead(earlier, stone, heat, minute, drops) + poured - heat.rate, 0)
}

proof fn same_drops_change_nothing(moves: [Move], stone: Int, heat: Heat, minute: Int) {
  claim every drops: Size {
    if not 0 <= minute < moves.size or drops == poured_on(stone, moves[minute]) {
      water_instead(moves, stone, heat, minute, drops) == water_after(moves, stone, heat)
    }
  }

  if moves.size > 0 {
    same_drops_change_nothing(moves[..moves.size - 1], stone, heat, minute)
  }
}

proof fn only_dries_since(moves: [Move], stone: Int, heat: Heat, minute: Int) {
  require 0 <= minute < moves.size, is_left_alone(moves, stone, minute + 1)

  claim every drops: Size {
    water_instead(moves, stone, heat, minute, drops) == max(
      water_after(moves[..minute], stone, heat) + drops - heat.rate * (moves.size - minute),
      0,
    )
  }

  earlier = moves[..moves.size - 1]
  if earlier.size == minute {
    same_drops_change_nothing(earlier, stone, heat, minute)
  } else {
    only_dries_since(earlier, stone, heat, minute)
  }
}
