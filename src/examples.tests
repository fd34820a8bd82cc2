// A small game that the tests of several modules play.
import random
import ./deal { Deal, Luck }
import ./game { Game, Move }
import ./stone { Stone }

// The bucket holds 40 drops.
pub fn small_deal() -> Deal {
  Deal {
    players: [:heron, :carp],
    stones: [
      Stone { word: "COME", heat: :warm, known_to: :heron },
      Stone { word: "FOR", heat: :cool, known_to: :carp },
      Stone { word: "TEA", heat: :hot, known_to: :carp },
    ],
    lookout: :heron,
    arrival: 5,
  }
}

pub fn game_after(moves: [Move], deal: Deal = small_deal()) -> Game {
  var game = Game.new(deal, random.new(0))
  for move in moves { game.play(game.turns[0], move) }
  game
}

pub fn luck_from(seed: Int) -> Luck {
  Luck { open: random.stream(seed, 0), secret: random.stream(seed, 1) }
}

pub fn write(text: Str) -> Move { :write(copy text.bytes) }
