// The terms that the claims of `Game.need` use, and what follows from those. That it keeps secrets
// is proved in src/secrecy.stet.
part of game

// Whatever the what-if leaves out is taken as it really is.
spec fn is_true_sum(game: Game, asker: Player, stone: Size, what_if: WhatIf, drops: Int) -> Bool {
  real = game.stones[stone]
  letters = real.word.size
  heat = what_if.heat else real.heat
  minutes_left = (what_if.arrival else game.arrival) - game.minute

  // It's the sum since the stone was last seen dry. With the real heat, that counts just the water
  // that's really there. With any heat, it counts none on a stone that the asker can see is dry.
  drops == shortfall(moves_since_seen_dry(game, stone), stone, letters, heat, minutes_left)
    and (heat != real.heat or drops == shortfall(game.moves, stone, letters, heat, minutes_left))
    and (not is_blank(game.view(asker).stones[stone])
      or drops == letters + heat.rate * minutes_left)
}

// Whether there's a heat or a time that the asker has neither given nor been told.
spec fn lacks_a_secret(game: Game, asker: Player, stone: Size, what_if: WhatIf) -> Bool {
  (what_if.heat is none and game.stones[stone].known_to != asker)
    or (what_if.arrival is none and game.lookout != asker and game.arrival - game.minute > 3)
}

// A guess keeps all that was given, and adds just what's said to be untold.
spec fn is_guess_for(game: Game, given: WhatIf, untold: Untold, guess: WhatIf) -> Bool {
  keeps_heat = guess.heat == given.heat
  keeps_time = guess.arrival == given.arrival
  adds_heat = given.heat is none and guess.heat == some(:hot)
  adds_time =
    given.arrival is none and guess.arrival is some(time) and time == latest_announced(game)
  match untold {
    :heat => adds_heat and keeps_time
    :time => keeps_heat and adds_time
    :both => adds_heat and adds_time
  }
}

// The letters, plus the rate times the minutes that are left, less what's still on the stone.
spec fn shortfall(moves: [Move], stone: Int, letters: Int, heat: Heat, minutes_left: Int) -> Int {
  max(letters + heat.rate * minutes_left - water_after(moves, stone, heat), 0)
}

// The latest minute, up to `minute`, in which the stone was dry and no shadow hid it.
spec fn last_seen_dry(game: Game, stone: Size, minute: Minute) -> Int {
  claim 0 <= result <= minute

  if minute == 0 or minute > game.moves.size or stone >= game.stones.size { return 0 }
  if water_after(game.moves[..minute], stone, game.stones[stone].heat) == 0
      and (minute == game.arrival or not game.shadows.any(shadow => shadow.covers(stone, minute))) {
    return minute
  }

  last_seen_dry(game, stone, minute - 1)
}

spec fn moves_since_seen_dry(game: Game, stone: Size) -> [Move] {
  game.moves[last_seen_dry(game, stone, game.minute)..]
}

// These are the two times that were announced at noon. They don't call `arrival_window`, so that a
// slip there can't change them too.
spec fn earliest_announced(game: Game) -> Int { game.stones.size + game.order.size }
spec fn latest_announced(game: Game) -> Int { earliest_announced(game) + 5 }

pub spec fn comes_as_announced(game: Game) -> Bool {
  earliest_announced(game) <= game.arrival <= latest_announced(game)
}

// Whoever asks the guess that they were given, in the same minute, is told a number.
pub proof fn a_guess_gets_a_number(game: Game, asker: Player, stone: Size, what_if: WhatIf) {
  require comes_as_announced(game), not game.is_over()

  claim if game.need(asker, stone, what_if) returns :withheld(_, about, guess) {
    if game.need(asker, about, guess) returns answer { answer is :needs(_, _) }
  }
}

// If a word is last brushed in the minute of a plain question, the reckoning agrees with the
// answer.
pub proof fn the_reckoning_agrees(game: Game, ended: Game, asker: Player, stone: Size) {
  require comes_as_announced(game), goes_on_from(ended, game), ended.is_over()

  claim if game.need(asker, stone, WhatIf {}) returns answer {
    if answer is :needs(_, drops)
        and ended.reckoning().stones[stone].last_brushing is some(last)
        and last.minute == game.minute {
      last.needed == drops
    }
  }
}
