// Shadows drift along the row. Wet strokes can't be seen in one, but the stone dries as fast as
// ever.
import random { Rng }

pub type Caster = kite | cloud | parasol | pigeons | balloon | ladder

// It falls on `first_stone` at `first_minute`, and moves on by a stone each minute.
pub data Shadow { caster: Caster, first_minute: Size, first_stone: Size }

const minutes_in_view = 3

pub fn Shadow.covers(self, stone: Size, minute: Size) -> Bool {
  moved = minute - @first_minute
  0 <= moved < minutes_in_view and stone == @first_stone + moved
}

// Returns one shadow of each kind, which pass one at a time. They know nothing of when she comes,
// so they can't give that away.
pub fn schedule(stone_count: Size, edit rng: Rng) -> List<Shadow> {
  var casters = copy Caster.all[..], shadows = List<Shadow>(), minute = rng.between(1, 3)
  rng.shuffle(edit casters)
  for caster in casters {
    first_stone = rng.between(0, stone_count - minutes_in_view)
    shadows.push(Shadow { caster, first_minute: minute, first_stone })
    minute += minutes_in_view + rng.between(1, 3)
  }

  shadows
}

test "each shadow crosses three stones of the row, and never meets another" (seed: Int) {
  var rng = random.new(seed)
  shadows = schedule(6, edit rng)
  shaded = List.filled_by(60, minute => {
    List.filled_by(6, stone => shadows.count(shadow => shadow.covers(stone, minute))).sum()
  })

  expect shaded.max() == some(1) and shaded.sum() == 3 * Caster.all.size
}
