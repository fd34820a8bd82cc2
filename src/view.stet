// All that one player may be told about a game.
part of game

// Everyone hears her for this many minutes, which is too few to brush a verse in.
const earshot = 3

const shade: u8 = '/'

// In a shadow, `face` is all `shade`.
pub data StoneView { word: Word, face: List<u8>, heat: Heat? }

pub data View {
  minute: Minute,
  bucket: Size,
  order: List<Player>,
  turns: List<Player>,
  words_begun: Size,
  stones: List<StoneView>,
  hints: List<Hint>,
  arrival: Minute?,
  footsteps: Minute?,  // how many minutes away she is, once she can be heard
  new_shadow: Caster?,
}

pub fn Game.view(self, viewer: Player) -> View {
  // Players are told their own secrets truly, and nobody else's.
  claim result.arrival == if viewer == @lookout { some(@arrival) } else { none }
  claim result.stones.size == @stones.size and every i, stone in @stones {
    result.stones[i].heat == if stone.known_to == viewer { some(stone.heat) } else { none }
  }

  // They see all that's shared as it is, except for a stone that's in a shadow.
  claim result.minute == @minute and result.bucket == @bucket and result.hints == @hints
  claim result.order == @order and result.turns == @turns and result.words_begun == @words_begun
  claim every i, stone in @stones {
    result.stones[i].word == stone.word
      and (result.stones[i].face == stone.face() or @shadows.any(each => each.covers(i, @minute)))
  }

  // A stone is shown as dry exactly if it is, and no shadow hides it.
  claim every i, stone in @stones {
    is_blank(result.stones[i]) == (stone.water == 0 and not @is_in_shadow(i, @minute))
  }

  // What she reads is what's on the stones.
  claim if @is_over() {
    every i, stone in @stones { result.stones[i].face == stone.face() }
  }

  stones = List.filled_by(@stones.size, i => {
    stone = @stones[i]
    StoneView {
      word: stone.word,
      face: if @is_in_shadow(i, @minute) {
        List.filled(stone.word.size, shade)
      } else {
        stone.face()
      },
      heat: if stone.known_to == viewer { stone.heat } else { none },
    }
  })

  minutes_left = @arrival - @minute
  View {
    minute: @minute,
    bucket: @bucket,
    order: @order,
    turns: @turns,
    words_begun: @words_begun,
    stones,
    hints: @hints,
    arrival: if viewer == @lookout { @arrival } else { none },
    footsteps: if minutes_left <= earshot { minutes_left } else { none },
    new_shadow: @shadows.first_where(shadow => shadow.first_minute == @minute)?.caster,
  }
}

// Finds the stone that has this word or number. With no name, it's the next to be begun.
pub fn View.find_stone(self, name: Text?) -> Size? {
  claim if result is some(at) { at < @stones.size }

  wanted = name else return if @words_begun < @stones.size { @words_begun } else { none }
  for i, stone in @stones {
    if wanted == stone.word or wanted == "{i + 1}" { return i }
  }

  none
}

spec fn is_blank(seen: StoneView) -> Bool {
  every mark in seen.face { mark == ' ' }
}

// She reads in full sun.
fn Game.is_in_shadow(self, stone: Size, minute: Minute) -> Bool {
  minute != @arrival and @shadows.any(shadow => shadow.covers(stone, minute))
}

// The verdict agrees with the paving: they've won exactly when she can read every letter.
pub proof fn a_win_is_legible(game: Game, viewer: Player) {
  require game.is_over()

  claim game.is_won() == every seen in game.view(viewer).stones {
    every i in 0..seen.word.size { is_legible(seen.face[i], seen.word[i]) }
  }
}
