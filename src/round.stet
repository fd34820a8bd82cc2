// A verse that's under way: dealing it, the moves and questions in it, and its ending.
import random
import ./afternoon { Afternoon }
import ./deal { Allowance, Deal, Luck, Players }
import ./game { Answer, Game, Move, Refusal, WhatIf }
import ./player { Player }
import ./screen
import ./verses { Verse }

pub data Round { verse: Verse, game: Game }

// Verses are taken in order from eight, so none comes twice in an afternoon, which has up to seven.
pub fn Round.new(
  players: Players,
  verse_number: Size,
  edit luck: Luck,
  allowance: Allowance,
) -> Round {
  choices = verses.for_circle(players.size)
  verse = choices[verse_number % choices.size]
  deal = Deal.new(players, verse, edit luck, allowance)
  Round { verse, game: Game.new(deal, random.new(luck.open.next())) }
}

// `move` is none if the player named no stone of the row.
pub fn Round.play(edit self, player: Player, move: Move?) fails Refusal {
  meant = move else fail (@game.turn_refusal(player) else Refusal.no_such_stone)
  @game.play(player, meant)
}

pub fn Round.need(self, asker: Player, name: Text?, what_if: WhatIf) -> Answer {
  // It's just the game's answer to the asker.
  claim if @game.view(asker).find_stone(name) is some(at) {
    result == @game.need(asker, at, what_if)
  } else {
    result is :bad_question
  }

  stone = @game.view(asker).find_stone(name) else return :bad_question
  @game.need(asker, stone, what_if)
}

// What she read, the reckoning and any standing. All see the same paving, so any view will do.
pub fn Round.ending(self, afternoon: Afternoon?) -> Text {
  proved require @game.is_over()
  claim every viewer: Player {
    if screen.reading_and_verdict(@game.view(viewer), @verse, @game.is_won()) returns own {
      result == own + screen.reckoning_and_standing(@game.reckoning(), afternoon)
    }
  } by {
    screen.readings_are_alike(@game.view(viewer), @game.view(:heron), @verse, @game.is_won())
  }

  screen.reading_and_verdict(@game.view(:heron), @verse, @game.is_won())
    + screen.reckoning_and_standing(@game.reckoning(), afternoon)
}
