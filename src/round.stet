// A verse that's under way: dealing it, and what comes of it.
import random
import ./afternoon { Afternoon }
import ./deal { Allowance, Deal, Luck, Players }
import ./game { Game }
import ./player { Player }
import ./screen
import ./verses { Verse }

pub data Round { verse: Verse, game: Game }

// Verses are taken in order from eight, so none comes twice in an afternoon, which has up to seven.
pub fn Round.new(
  players: Players,
  verse_number: Size,
  edit luck: Luck,
  allowance: Allowance,
) -> Round {
  choices = verses.for_circle(players.size)
  verse = choices[verse_number % choices.size]
  deal = Deal.new(players, verse, edit luck, allowance)
  Round { verse, game: Game.new(deal, random.new(luck.open.next())) }
}

// What she read, the reckoning and any standing. All see the same paving, so any view will do.
pub fn Round.ending(self, afternoon: Afternoon?) -> Text {
  proved require @game.is_over()
  claim every viewer: Player {
    if screen.ending(@game.view(viewer), @verse, @game.is_won()) returns own {
      result == own + afterword(@game, afternoon)
    }
  } by {
    screen.endings_are_alike(@game.view(viewer), @game.view(:heron), @verse, @game.is_won())
  }

  screen.ending(@game.view(:heron), @verse, @game.is_won()) + afterword(@game, afternoon)
}

// What follows the verdict.
fn afterword(game: Game, afternoon: Afternoon?) -> Text {
  proved require game.is_over()

  screen.reckoning(game.reckoning()) + screen.standing(afternoon) + "\n"
}
