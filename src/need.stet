// Does a player's sum for them, without using any secret that they haven't been told.
part of game

// What to take as the stone's heat since it was last seen dry, and as her time, in place of the
// real ones.
pub data WhatIf { heat: Heat? = none, arrival: Minute? = none }

// The secrets that a number would give away.
pub type Untold = heat | time | both

// `guess` is a what-if about the same stone that would get a number.
pub type Answer =
  | needs(word: Word, drops: Size)
  | withheld(untold: Untold, stone: Size, guess: WhatIf)
  | too_early(clock: Minute)
  | bad_question

// The fewest drops that, brushed in this minute, would leave a word whole for her.
pub fn Game.need(self, asker: Player, stone: Size, what_if: WhatIf) -> Answer {
  // A question is good exactly if it's about a stone in the row, and any time is still to come.
  claim (result is :bad_question) == (stone >= @stones.size)
  claim (result is :too_early(_))
    == (stone < @stones.size and what_if.arrival is some(time) and time <= @minute)
  claim if result is :too_early(clock) { clock == @minute }

  // A number is the true sum.
  claim if comes_as_announced(self) and result is :needs(word, drops) {
    word == @stones[stone].word and is_true_sum(self, asker, stone, what_if, drops)
  }

  // It's only withheld from someone who lacks a secret, and they're told what to guess.
  claim if result is :withheld(untold, about, guess) {
    lacks_a_secret(self, asker, stone, what_if)
      and about == stone
      and is_guess_for(self, what_if, untold, guess)
  }

  if stone >= @stones.size { return :bad_question }
  work_out(@view(asker), @moves[@last_blank_minute(stone)..], stone, what_if)
}

// The latest minute in which the paving showed the stone as dry. At noon, they all were.
fn Game.last_blank_minute(self, stone: Size) -> Minute {
  claim result == last_seen_dry(self, stone, @minute)
  claim water_after(@moves[result..], stone, @stones[stone].heat) == @stones[stone].water

  heat = @stones[stone].heat
  var water: Size = 0, latest: Minute = 0
  for minute, move in @moves {
    // This is what the stone held then, and all of that was brushed since it was last blank.
    invariant water == water_after(@moves[..minute], stone, heat)
    invariant latest == last_seen_dry(self, stone, minute)
    invariant water == water_after(@moves[latest..minute], stone, heat)

    water = replay(move, stone, heat, water)
    if water == 0 and not @is_in_shadow(stone, minute + 1) { latest = minute + 1 }
  }

  latest
}

// What a stone that held `water` would hold after a move and its minute of sun.
fn replay(move: Move, stone: Size, heat: Heat, water: Size) -> Size {
  heat.dry(if move is :brush(brushed, drops) and brushed == stone { water + drops } else { water })
}

// This is given no secret but the asker's own. It does the sum for each heat and time that they
// can't rule out, and only tells a number that all of those agree on.
fn work_out(view: View, moves: [Move], stone: Size, what_if: WhatIf) -> Answer {
  seen = view.stones[stone]
  if what_if.arrival is some(time) and time <= view.minute { return :too_early(view.minute) }

  heats: List<Heat> = if (what_if.heat else seen.heat) is some(heat) { [heat] } else { Heat.all }
  (earliest, latest) = possible_arrivals(view, what_if)
  drops = drops_if(moves, stone, seen.word, heats[0], earliest - view.minute)

  // A later time never needs less, so the times in between needn't be tried.
  is_certain = heats.all(heat => {
    [earliest, latest].all(
      arrival => drops_if(moves, stone, seen.word, heat, arrival - view.minute) == drops
    )
  })

  if is_certain { return :needs(seen.word, drops) }
  if heats.size == 1 {
    return :withheld(:time, stone, WhatIf { ..what_if, arrival: latest })
  }

  if earliest == latest {
    return :withheld(:heat, stone, WhatIf { ..what_if, heat: :hot })
  }

  :withheld(:both, stone, WhatIf { heat: :hot, arrival: latest })
}

// The earliest and the latest that she could come, for all that the asker can tell.
fn possible_arrivals(view: View, what_if: WhatIf) -> (Int, Int) {
  if (what_if.arrival else view.arrival) is some(time) { return (time, time) }
  if view.footsteps is some(away) { return (view.minute + away, view.minute + away) }
  (earliest, latest) = arrival_window(view.stones.size, view.order.size)
  (max(earliest, view.minute + earshot + 1), latest)
}

// Plays the moves again on a dry stone of that heat, and returns what its word would need after
// them.
fn drops_if(moves: [Move], stone: Size, word: Word, heat: Heat, minutes_left: Int) -> Size {
  claim result == shortfall(moves, stone, word.size, heat, minutes_left)

  var water: Size = 0
  for minute, move in moves {
    // This is what the moves so far would leave on a stone of that heat.
    invariant water == water_after(moves[..minute], stone, heat)

    water = replay(move, stone, heat, water)
  }

  heat.drops_to_last(word, water, minutes_left)
}
