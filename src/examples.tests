// A small game that the tests of several modules play.
import random
import ./afternoon { Afternoon }
import ./deal { Deal, Luck }
import ./game { Game, Move }
import ./stone { Stone }

// The bucket holds 40 drops.
pub fn small_deal() -> Deal {
  Deal {
    players: [:heron, :carp],
    stones: [
      Stone { word: "COME", heat: :warm, known_to: :heron },
      Stone { word: "FOR", heat: :cool, known_to: :carp },
      Stone { word: "TEA", heat: :hot, known_to: :carp },
    ],
    lookout: :heron,
    arrival: 5,
  }
}

pub fn game_after(moves: [Move], deal: Deal = small_deal()) -> Game {
  var game = Game.new(deal, random.new(0))
  for move in moves { game.play(game.turns[0], move) }
  game
}

// In `verdicts`, a W is a win with 18 drops left, and an M is a miss with 40.
pub fn afternoon_after(verdicts: Str) -> Afternoon {
  won = game_after([:wait, :wait, :brush(0, 10), :brush(1, 5), :brush(2, 7)])
  lost = game_after(List.filled(5, Move.wait))
  var afternoon = Afternoon.new()
  for verdict in verdicts.bytes {
    afternoon.count(if verdict == 'W' { won } else { lost })
  }

  afternoon
}

pub fn luck_from(seed: Int) -> Luck {
  Luck { open: random.stream(seed, 0), secret: random.stream(seed, 1) }
}

pub fn write(text: Str) -> Move { :write(copy text.bytes) }
