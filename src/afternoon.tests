import ./examples { afternoon_after, game_after }

test "each win scores the drops left, and leads to a smaller allowance" {
  afternoons = List.filled_by(5, wins => afternoon_after("W".repeat(wins)))
  expect afternoons.map(each => (each.stage(), Int(each.allowance()), Int(each.score)))
    == [(1, 10, 0), (2, 8, 18), (3, 6, 36), (4, 4, 54), (5, 2, 72)]
}

test "a miss scores nothing, and leaves the stage as it was" {
  expect afternoon_after("WM") == Afternoon { wins: 1, misses: 1, score: 18 }
  expect afternoon_after("WM").allowance() == 8
}

test "a win with an empty bucket is still a win" {
  var afternoon = Afternoon.new()
  afternoon.count(game_after([:wait, :wait, :brush(0, 10), :brush(1, 5), :brush(2, 25)]))
  expect afternoon == Afternoon { wins: 1, misses: 0, score: 0 }
}

test "the fifth win or the third miss ends it" {
  expect not afternoon_after("WMWWMW").is_over()
  expect afternoon_after("WMWWMWW").is_over() and afternoon_after("WMWWMWW").is_won()
  expect afternoon_after("WMWWMWM").is_over() and not afternoon_after("WMWWMWM").is_won()
}
