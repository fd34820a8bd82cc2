// A hint on a spare stone. A letter that dries is erased, so there's nothing left of it to pass on.
import random { Rng }
import ./player { Player }

// How many letters a spare stone loses each minute.
pub const drying_rate = 3

// Control characters are left out, since they could redraw a partner's screen.
pub type Letters = List<u8> where it.all(byte => ' ' <= byte <= '~')

pub data Hint { author: Player, letters: Letters }

// Each letter holds one drop, and a space holds none.
pub fn water_in(letters: [u8]) -> Size { letters.count(letter => letter != ' ') }

// The writer can't tell which letters will go first.
pub fn Hint.dry(edit self, edit rng: Rng) {
  claim water_in(@letters) == max(water_in(old @letters) - 3, 0)

  // The letters that remain are the writer's own, and haven't moved.
  claim @author == old @author and @letters.size == (old @letters).size
  claim every i, letter in @letters { letter == ' ' or letter == (old @letters)[i] }

  for erased in 0..drying_rate {
    invariant water_in(@letters) == max(water_in(old @letters) - erased, 0)

    wet = water_in(@letters)
    if wet > 0 { @letters[find_wet_letter(@letters, rng.below(wet))] = ' ' }
  }
}

// Returns the position of the wet letter that has `skipped` wet letters before it.
fn find_wet_letter(letters: [u8], skipped: Size) -> Size {
  claim result < letters.size and letters[result] != ' '

  var left = skipped
  for i, letter in letters {
    if letter == ' ' { continue }
    if left == 0 { return i }
    left -= 1
  }

  panic("there aren't that many wet letters")
}
