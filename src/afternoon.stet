// A run of verses that gets harder with each win, and keeps score.
import ./deal { Allowance, single_verse_allowance }
import ./game { Game }

const allowances: [Allowance; 5] = [10, 8, 6, 4, 2]

pub const stage_count = allowances.size
pub const miss_limit = 3

pub type Afternoon {
  pub readonly wins: Size = 0,
  pub readonly misses: Size = 0,
  pub readonly score: Size = 0,
}

pub fn Afternoon.new() -> Afternoon { Afternoon {} }

pub fn Afternoon.stage(self) -> Int { @wins + 1 }

pub fn Afternoon.allowance(self) -> Allowance { allowances[@wins] }

pub fn allowance_in(afternoon: Afternoon?) -> Allowance {
  afternoon?.allowance() else single_verse_allowance
}

pub fn Afternoon.is_won(self) -> Bool { @wins == stage_count }

pub fn Afternoon.is_over(self) -> Bool { @is_won() or @misses == miss_limit }

// Counts a verse that she has read.
pub fn Afternoon.count(edit self, game: Game) {
  proved require game.is_over()
  claim is_one_verse_on(old self, self, game)

  if game.is_won() {
    @wins += 1
    @score += game.bucket
  } else {
    @misses += 1
  }
}

// The afternoon, if there is one, with a verse that she has read counted.
pub fn counted(take afternoon: Afternoon?, game: Game) -> Afternoon? {
  proved require game.is_over()
  claim if old afternoon is some(was) {
    result is some(now) and is_one_verse_on(was, now, game)
  } else {
    result is none
  }

  if edit afternoon is some(run) { run.count(game) }
  afternoon
}

// Whether `game` was counted once: as a win that scores the drops left, or as a miss that scores
// none.
pub spec fn is_one_verse_on(before: Afternoon, after: Afternoon, game: Game) -> Bool {
  if game.is_won() {
    after.wins == before.wins + 1
      and after.misses == before.misses
      and after.score == before.score + game.bucket
  } else {
    after.wins == before.wins and after.misses == before.misses + 1 and after.score == before.score
  }
}
