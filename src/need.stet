// Does a player's sum for them, without using any secret that they haven't been told.
part of game

// What to take as the stone's heat since noon, and as her time, in place of the real ones.
pub data WhatIf { heat: Heat? = none, arrival: Minute? = none }

// The secrets that a number would give away.
pub type Untold = heat | time | both

pub type Answer = needs(word: Word, drops: Size) | withheld(Untold) | bad_question

// The fewest drops that, brushed in this minute, would leave a word whole for her.
pub fn Game.need(self, asker: Player, stone: Size, what_if: WhatIf) -> Answer {
  work_out(@view(asker), @moves, stone, what_if)
}

// This is given no secret but the asker's own. It does the sum for each heat and time that they
// can't rule out, and only tells a number that all of those agree on.
fn work_out(view: View, moves: [Move], stone: Size, what_if: WhatIf) -> Answer {
  seen = view.stones.get(stone) else return :bad_question
  if what_if.arrival is some(time) and time <= view.minute { return :bad_question }

  heats: List<Heat> = if (what_if.heat else seen.heat) is some(heat) { [heat] } else { Heat.all }
  (earliest, latest) = possible_arrivals(view, what_if)
  drops = drops_if(moves, stone, seen.word, heats[0], earliest)

  // A later time never needs less, so the times in between needn't be tried.
  is_certain = heats.all(heat => {
    [earliest, latest].all(arrival => drops_if(moves, stone, seen.word, heat, arrival) == drops)
  })

  if is_certain { return :needs(seen.word, drops) }
  :withheld(if heats.size == 1 { :time } else if earliest == latest { :heat } else { :both })
}

// The earliest and the latest that she could come, for all that the asker can tell.
fn possible_arrivals(view: View, what_if: WhatIf) -> (Int, Int) {
  if (what_if.arrival else view.arrival) is some(time) { return (time, time) }
  if view.footsteps is some(away) { return (view.minute + away, view.minute + away) }
  (earliest, latest) = arrival_window(view.stones.size, view.order.size)
  (max(earliest, view.minute + earshot + 1), latest)
}

// Plays the moves again on a stone of that heat, and returns what its word would need after them.
fn drops_if(moves: [Move], stone: Size, word: Word, heat: Heat, arrival: Int) -> Size {
  var imagined = Stone { word, heat, known_to: :heron }  // Who knows it makes no difference.
  for move in moves {
    if move is :brush(brushed, drops) and brushed == stone { imagined.water += drops }
    imagined.dry()
  }

  imagined.drops_to_last(arrival - moves.size)
}
