// A hint on a spare stone. A letter that dries is erased, so there's nothing left of it to pass on.
import random { Rng }
import ./player { Player }

// How many letters a spare stone loses each minute.
pub const drying_rate = 3

// Control characters are left out, since they could redraw a partner's screen.
pub type Letters = List<u8> where it.all(byte => ' ' <= byte <= '~')

pub data Hint { author: Player, letters: Letters }

// Each letter holds one drop, and a space holds none.
pub fn water_in(letters: [u8]) -> Size { letters.count(letter => letter != ' ') }

// The writer can't tell which letters will go first.
pub fn Hint.dry(edit self, edit rng: Rng) {
  claim water_in(@letters) == max(water_in(old @letters) - 3, 0)

  // The letters that remain are the writer's own, and haven't moved.
  claim @author == old @author and @letters.size == (old @letters).size
  claim every i, letter in @letters { letter == ' ' or letter == (old @letters)[i] }

  for erased in 0..drying_rate {
    invariant water_in(@letters) == max(water_in(old @letters) - erased, 0)

    wet = water_in(@letters)
    if wet > 0 { @letters[find_wet_letter(@letters, rng.below(wet))] = ' ' }
  }
}

// Lets a minute of sun fall on the spare stones, and forgets those that are then dry.
pub fn dry_all(edit hints: List<Hint>, edit rng: Rng) {
  claim wetness(hints) == a_minute_drier(wetness(old hints))
  claim every hint in hints {
    any earlier in old hints { is_left_of(hint.letters, earlier.letters, 1) }
  }

  for at, edit hint in hints {
    invariant every i in 0..at {
      has_lost_letters(hints[i].letters, (old hints)[i].letters)
        and wet_letters(hints[i].letters) == max(wet_letters((old hints)[i].letters) - 3, 0)
    }

    hint.dry(edit rng)
  }

  prove wetness(hints) == wetness(old hints).map(wet => max(wet - 3, 0))
  spec dried = hints
  hints.retain(hint => water_in(hint.letters) > 0)
  prove wetness(hints) == wetness(dried).filter(wet => wet > 0)
}

// Whether `letters` is `written` with three letters blanked for each minute, and some still wet.
pub spec fn is_left_of(letters: [u8], written: [u8], minutes: Int) -> Bool {
  has_lost_letters(letters, written)
    and 0 < wet_letters(letters) == wet_letters(written) - 3 * minutes
}

spec fn has_lost_letters(letters: [u8], written: [u8]) -> Bool {
  letters.size == written.size
    and every i, letter in letters { letter == ' ' or letter == written[i] }
}

pub spec fn wet_letters(letters: [u8]) -> Int { letters.count(letter => letter != ' ') }

pub spec fn wetness(hints: [Hint]) -> [Int] { hints.map(hint => wet_letters(hint.letters)) }

// Every hint loses three letters, and none is gone before its last letter is.
pub spec fn a_minute_drier(wet_counts: [Int]) -> [Int] {
  wet_counts.map(wet => max(wet - 3, 0)).filter(wet => wet > 0)
}

// Returns the position of the wet letter that has `skipped` wet letters before it.
fn find_wet_letter(letters: [u8], skipped: Size) -> Size {
  claim result < letters.size and letters[result] != ' '

  var left = skipped
  for i, letter in letters {
    if letter == ' ' { continue }
    if left == 0 { return i }
    left -= 1
  }

  panic("there aren't that many wet letters")
}
