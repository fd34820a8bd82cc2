// What everyone may be told once she has passed: the secrets, and where the water went.
part of game

// `minute` is the clock as the player made it. `needed` is the fewest drops that would have left
// the word whole for her, had they been brushed then instead.
pub data Brushing { minute: Minute, drops: Drops, needed: Size }

pub data StoneReckoning { word: Word, heat: Heat, known_to: Player, last_brushing: Brushing? }

pub data Reckoning {
  stones: List<StoneReckoning>,
  lookout: Player,
  at_noon: Size,
  on_words: Size,
  on_hints: Size,
  left: Size,
}

pub fn Game.reckoning(self) -> Reckoning {
  // No caller can have it before she passes.
  proved require @is_over()

  stones = List.filled_by(@stones.size, i => {
    stone = @stones[i]
    StoneReckoning {
      word: stone.word,
      heat: stone.heat,
      known_to: stone.known_to,
      last_brushing: @last_brushings[i],
    }
  })

  Reckoning {
    stones,
    lookout: @lookout,
    at_noon: @bucket_at_noon,
    on_words: @bucket_at_noon - @bucket - @spent_on_hints,
    on_hints: @spent_on_hints,
    left: @bucket,
  }
}
