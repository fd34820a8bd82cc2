// One paving stone in the row, and how its word looks as it dries.
import ./player { Player }

// `rate` is how many drops a stone loses each minute.
pub table Heat | rate: Int {
  cool         | 1
  warm         | 2
  hot          | 4
}

pub type Word = Text where 1 <= it.size <= 12, it.bytes.all(byte => byte is 'A'..='Z')

// What's left of `water` after a minute of sun.
pub fn Heat.dry(self, water: Size) -> Size { max(water - @rate, 0) }

// The fewest drops to add to `water` now, for the word to be whole in so many minutes.
pub fn Heat.drops_to_last(self, word: Word, water: Size, minutes: Int) -> Size {
  max(word.size + @rate * minutes - water, 0)
}

// Only the player that it's `known_to` is told its heat.
pub data Stone { word: Word, heat: Heat, known_to: Player, water: Size = 0 }

// A word needs a drop for each letter.
pub fn Stone.is_whole(self) -> Bool { @water >= @word.size }

pub fn Stone.dry(edit self) { @water = @heat.dry(@water) }

pub fn Stone.drops_to_last(self, minutes: Int) -> Size {
  @heat.drops_to_last(@word, @water, minutes)
}

// Returns what anyone would see on the stone. A letter with two drops is a capital, and one with a
// single drop is small. Without any it's a dot, until the whole stone is dry.
pub fn Stone.face(self) -> List<u8> {
  claim result.size == @word.size

  // Every letter can be read exactly when the word is whole, and just a dry stone shows nothing.
  claim @is_whole() == every i in 0..@word.size { is_legible(result[i], @word[i]) }
  claim if @water == 0 {
    every mark in result { mark == ' ' }
  } else {
    result[0] != ' '
  }

  size = @word.size
  marks = List.filled_by(size, i => {
    rank = soaking_order(i, size)
    if @water > size + rank {
      @word[i]
    } else if @water > rank {
      @word[i].lower_ascii()
    } else if @water > 0 {
      '.'
    } else {
      ' '
    }
  })

  spec driest = if size == 1 { 0 } else { size / 2 * 2 - 1 }
  prove if not @is_whole() { not is_legible(marks[driest], @word[driest]) }
  marks
}

pub spec fn is_legible(mark: u8, capital: u8) -> Bool {
  mark == capital or mark == capital - 'A' + 'a'
}

// The first drops go to every other letter, so a drying word thins out all along its length.
fn soaking_order(letter: Size, size: Size) -> Int {
  if letter % 2 == 0 { letter / 2 } else { (size + 1) / 2 + letter / 2 }
}
