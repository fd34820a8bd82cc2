import ./verses
import ./examples { game_after, luck_from, small_deal, write }

test "just enough water on each stone wins" {
  game = game_after([:wait, :wait, :brush(0, 10), :brush(1, 5), :brush(2, 7)])
  expect game.is_won() and game.bucket == 18
}

test "one drop too few on any stone loses" {
  (first, second, third) = each((9, 5, 7), (10, 4, 7), (10, 5, 6))
  game = game_after([:wait, :wait, :brush(0, first), :brush(1, second), :brush(2, third)])
  expect game.is_over() and not game.is_won()
}

test "a verse that's whole too early isn't won, but its words can be gone over" {
  early: List<Move> = [:brush(0, 10), :brush(1, 7), :brush(2, 15)]
  expect not game_after(early).is_won()
  expect not game_after(early + [:wait, :wait]).is_won()
  expect game_after(early + [:brush(0, 4), :wait]).is_won()
}

test "moves against the rules are refused" {
  var game = game_after([])
  expect game.play(:carp, :wait) fails :not_your_turn
  expect game.play(:heron, :brush(1, 5)) fails :out_of_order
  expect game.play(:heron, :brush(3, 5)) fails :no_such_stone
  expect game.play(:heron, :brush(0, 41)) fails :not_enough_water
  expect game.play(:heron, write("A".repeat(41))) fails :not_enough_water

  game.play(:heron, :brush(0, 40))
  for _ in 0..4 { game.play(game.turns[0], :wait) }
  expect game.play(game.turns[0], :wait) fails :game_over
}

test "the last drop can be spent on a word or on a hint" {
  expect game_after([each(Move.brush(0, 40), write("A ".repeat(40)))]).bucket == 0
}

test "each hint takes a turn and a spare stone, and loses three letters a minute" {
  var game = game_after([write("THIRD IS HOT"), write("SOON")])
  expect game.bucket == 26 and game.minute == 2
  expect game.hints.map(hint => (hint.author, Int(water_in(hint.letters))))
    == [(Player.heron, 4), (Player.carp, 1)]

  game.play(:heron, :wait)
  expect game.hints.map(hint => Int(water_in(hint.letters))) == [1]
  game.play(:carp, :wait)
  expect game.hints.is_empty()
}

test "a hint dries alike under every kind of move" {
  move = each(Move.wait, Move.brush(0, 5), write("SOON"))
  expect water_in(game_after([write("THIRD IS HOT"), move]).hints[0].letters) == 4
}

test "the same letters of a hint dry, whatever the secrets are" {
  var other = Deal { ..small_deal(), lookout: :carp, arrival: 9 }
  for edit stone in other.stones { stone.heat = :hot }
  moves = [write("ABCDEFGHIJKLMNOP"), :brush(0, 5), write("QRSTUVWXYZ")]
  expect game_after(moves, other).hints == game_after(moves).hints
}

test "whoever stays takes the turns of a player who leaves" {
  var game = game_after([:wait, :wait])
  game.leave(:heron)
  expect game.play(:heron, :wait) fails :not_your_turn
  for move in [Move.brush(0, 10), :brush(1, 5), :brush(2, 7)] { game.play(:carp, move) }
  expect game.is_won()
}

test "a player's leaving dries nothing, and keeps the others in their order" {
  deal = Deal { ..small_deal(), players: [:heron, :carp, :cricket] }
  before = game_after([:brush(0, 9), write("THIRD IS HOT")], deal)
  var game = copy before
  game.leave(:heron)
  expect game.view(:carp) == View { ..before.view(:carp), turns: [:cricket, :carp] }
}

test "whoever comes back follows the same player as at noon, and the brush stays where it is" {
  deal = Deal { ..small_deal(), players: [:cricket, :heron, :sparrow, :carp] }
  var game = game_after([write("THIRD IS HOT")], deal)
  for player in [Player.heron, :carp] { game.leave(player) }
  game.play(:sparrow, :brush(0, 9))
  before = game.view(:carp)

  game.come_back(:carp)
  expect game.view(:carp) == View { ..before, turns: [:cricket, :sparrow, :carp] }
  game.play(:cricket, :wait)
  game.come_back(:heron)
  expect game.turns == [:sparrow, :carp, :cricket, :heron]
}

test "every verse can be won as it's really dealt, with its allowance to spare" (seed: Int) {
  var luck = luck_from(seed)
  allowance = each(10, 8, 6, 4, 2)
  for count in 2..=4 {
    for verse in verses.for_circle(count) {
      game = rehearse(Deal.new(Player.all[..count], verse, edit luck, allowance), luck.open)
      expect game.is_won() and 0 <= game.bucket - allowance * (count + 1) < 10
    }
  }
}

test "partners see the same paving, but different secrets" {
  game = game_after([:brush(0, 7)])
  heron = game.view(:heron)
  carp = game.view(:carp)

  for view in [heron, carp] {
    expect view.stones.map(stone => stone.face.utf8_lossy()) == ["Come", "   ", "   "]
  }

  expect heron.arrival == some(5) and carp.arrival is none
  expect heron.stones.map(stone => stone.heat) == [some(:warm), none, none]
  expect carp.stones.map(stone => stone.heat) == [none, some(:cool), some(:hot)]
}

test "a stone is found by its word or its number, and the next one only while there is one" {
  view = game_after([:brush(0, 1)]).view(:heron)
  expect ["TEA", "1", "4", "0", "ZEBRA"].map(name => view.find_stone(name))
    == [some(2), some(0), none, none, none]
  expect view.find_stone(none) == some(1)
  expect game_after([:brush(0, 1), :brush(1, 1), :brush(2, 1)]).view(:heron).find_stone(none)
    is none
}

test "the reckoning has every secret, each word's last brushing, and where the water went" {
  game = game_after([:brush(0, 9), write("THIRD IS HOT"), :brush(1, 2), :brush(0, 4), :wait])
  expect game.reckoning() == Reckoning {
    stones: [
      StoneReckoning {
        word: "COME",
        heat: :warm,
        known_to: :heron,
        last_brushing: Brushing { minute: 3, drops: 4, needed: 5 },
      },
      StoneReckoning {
        word: "FOR",
        heat: :cool,
        known_to: :carp,
        last_brushing: Brushing { minute: 2, drops: 2, needed: 6 },
      },
      StoneReckoning { word: "TEA", heat: :hot, known_to: :carp, last_brushing: none },
    ],
    lookout: :heron,
    at_noon: 40,
    on_words: 15,
    on_hints: 10,
    left: 15,
  }
}

// Brushes the first word at noon, and goes over it at `minute` unless `drops` is 0.
fn game_gone_over(at_noon: Drops, minute: Int, drops: Size) -> Game {
  var moves = List.filled(5, Move.wait)
  moves[0] = :brush(0, at_noon)
  if drops > 0 { moves[minute] = :brush(0, drops) }
  game_after(moves)
}

test "what a word needed is the fewest drops that work, whether its stone was dry, damp or soaked" {
  (at_noon, minute) = (each(1..=20), each(1..5))
  fewest = List
    .filled_by(20, drops => game_gone_over(at_noon, minute, drops))
    .find_where(game => game.stones[0].is_whole())
  reckoning = game_gone_over(at_noon, minute, 3).reckoning()
  expect reckoning.stones[0].last_brushing?.needed == fewest
}

test "a word needs its letters and what will dry, less the water that's on its stone" {
  expect game_after([]).need(:heron, 0, WhatIf {}) == :needs("COME", 14)
  for (brushed, drops) in [(1, 12), (9, 5), (13, 1), (14, 0), (40, 0)] {
    expect game_after([:brush(0, brushed)]).need(:heron, 0, WhatIf {}) == :needs("COME", drops)
  }
}

test "a what-if dries the stone by that heat, from when it was last seen dry" {
  game = game_after([:brush(0, 5), :brush(1, 9), :wait, :brush(0, 6)])
  (heat, drops) = each((Heat.cool, 25), (Heat.warm, 52), (Heat.hot, 106))
  expect game.need(each(Player.heron, :carp), 0, WhatIf { heat, arrival: 30 })
    == :needs("COME", drops)
}

test "a stone that dries in a shadow keeps its count until it's seen" {
  shadows = [Shadow { caster: :kite, first_minute: 2, first_stone: 0 }]
  deal = Deal { ..small_deal(), shadows }
  (minute, third, water) = each((2, Move.wait, 2), (3, Move.wait, 0), (3, Move.brush(0, 5), 6))
  game = game_after([Move.brush(0, 4), :wait, third][..minute], deal)
  expect game.need(:carp, 0, WhatIf { heat: :cool, arrival: game.minute + 10 })
    == :needs("COME", 4 + 10 - water)
}

test "a question names a stone in the row, and a time that's still to come" {
  game = game_after([:wait])
  expect game.need(:carp, 3, WhatIf {}) == :bad_question
  expect game.need(:carp, 0, WhatIf { arrival: each(0, 1) }) == :too_early(1)
  expect game.need(:carp, 1, WhatIf { arrival: 2 }) == :needs("FOR", 4)
}

test "a number that would give away a partner's secret is withheld" {
  game = game_after([:brush(0, 12)])
  expect game.need(:heron, 1, WhatIf {}) == :withheld(:heat, 1, WhatIf { heat: :hot })
  expect game.need(:carp, 1, WhatIf {}) == :withheld(:time, 1, WhatIf { arrival: 10 })
  expect game.need(:carp, 0, WhatIf {}) == :withheld(:both, 0, WhatIf { heat: :hot, arrival: 10 })
  expect game.need(:carp, 0, WhatIf { heat: :warm })
    == :withheld(:time, 0, WhatIf { heat: :warm, arrival: 10 })
  expect game.need(:carp, 0, WhatIf { arrival: 5 })
    == :withheld(:heat, 0, WhatIf { heat: :hot, arrival: 5 })
}

test "her time is used once her footsteps tell it, or the silence leaves just her latest" {
  (arrival, minute, drops) = each((5, 2, 6), (9, 6, 6), (10, 6, 7))
  deal = Deal { ..small_deal(), arrival }
  waits = List.filled(minute, Move.wait)
  expect game_after(waits[1..], deal).need(:carp, 1, WhatIf {})
    == :withheld(:time, 1, WhatIf { arrival: 10 })
  expect game_after(waits, deal).need(:carp, 1, WhatIf {}) == :needs("FOR", drops)
}

test "anyone is told that a word needs nothing, if that's so whatever the secrets are" {
  deal = Deal { ..small_deal(), allowance: 10 }
  expect game_after([:brush(0, 44)], deal).need(:carp, 0, WhatIf {}) == :needs("COME", 0)
  expect game_after([:brush(0, 43)], deal).need(:carp, 0, WhatIf {})
    == :withheld(:both, 0, WhatIf { heat: :hot, arrival: 10 })
}
