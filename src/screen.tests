import ./deal { Deal }
import ./examples { afternoon_after, game_after, luck_from, small_deal, write }
import ./game { Game, Move }
import ./shadow { Shadow }
import ./verses

const verse = Verse { line: "COME FOR TEA", reply: "SHE COMES." }

fn reading_after(moves: [Move]) -> Text {
  game = game_after(moves)
  reading_and_verdict(game.view(:carp), verse, game.is_won())
}

test "the lookout's frame" {
  expect frame(game_after([]).view(:heron), :heron) == """

    12:00   40 drops in the bucket

    stone   1      2      3
          +------+------+------+
          |      |      |      |
          +------+------+------+
    verse   COME   FOR    TEA
    heat    warm   ?      ?

    Only you know that she comes at 12:05, in 5 minutes.
    Your turn: brush DROPS for COME (4 letters), write TEXT or wait.

    """
}

test "a partner's frame" {
  expect frame(game_after([:brush(0, 7), write("AAAA")]).view(:carp), :carp).ends_with("""
          | com. |      |      |
          +------+------+------+
    verse   COME   FOR    TEA
    heat    ?      cool   hot

    On Carp's spare stone:  A
    Heron has the brush.

    """)
}

test "the ending shows exactly what she read" {
  expect reading_after([:wait, :wait, :brush(0, 8), :brush(1, 1), :brush(2, 9)]) == """

    12:05
            ~ SHE IS HERE. SHE LOOKS DOWN. ~

          +------+------+------+
          | c.m. |      | TeA  |
          +------+------+------+

    She reads: "C.M.     TEA"

            ~ SHE ADMIRES THE PENMANSHIP, AND WALKS ON. ~

    It should have read: COME FOR TEA

    """
}

test "she only replies to a whole verse" {
  won = reading_after([:wait, :wait, :brush(0, 10), :brush(1, 5), :brush(2, 7)])
  expect won.contains("She reads: \"COME FOR TEA\"\n\n        ~ SHE COMES. ~\n")
  expect won.ends_with("Every letter was wet, with 18 drops to spare. You win.\n")

  expect reading_after([:wait, :wait, :brush(0, 10), :brush(1, 5), :brush(2, 6)]).contains("ALMOST")
  expect reading_after([:wait, :wait, :wait, :wait, :brush(0, 3)]).contains("RAIN")
  expect reading_after([:wait, :wait, :wait, :wait, :wait]).contains("ONLY PAVING")
}

test "the reckoning has a line for each stone, and one for her time and the water" {
  game = game_after([:brush(0, 30), write("SOON"), :brush(1, 1), :brush(0, 2), :wait])
  expect reckoning(game.reckoning()) == """

    1 COME, warm, known to Heron: 2 drops at 12:03, needed 0.
    2 FOR, cool, known to Carp: 1 drop at 12:02, needed 6.
    3 TEA, hot, known to Carp: never brushed.
    Heron knew her time. Of 40 drops, 33 went on words, 4 on hints, and 3 stayed in the bucket.

    """
}

expect standing(none) == ""
expect standing(afternoon_after("MW")) == "Afternoon: stage 2 of 5, misses 1 of 3, score 18.\n"

test "an afternoon's two endings have different captions, in place of the standing" {
  expect standing(afternoon_after("WWMWWW")) == """

            ~ EVENING. SHE ASKS TO BORROW A BRUSH. ~

    The afternoon is over: won 5, missed 1, score 90.

    """
  expect standing(afternoon_after("MWMM")) == """

            ~ THE SHADOWS LENGTHEN. SHE TAKES ANOTHER PATH. ~

    The afternoon is over: won 1, missed 3, score 18.

    """
}

test "every verse fits in 80 columns" {
  count = each(2, 3, 4)
  for each_verse in verses.for_circle(count) {
    var luck = luck_from(0)
    deal = Deal.new(Player.all[..count], each_verse, edit luck)
    view = Game.new(deal, luck.open).view(deal.lookout)
    text = briefing(view) + frame(view, view.turns[0]) + reading_and_verdict(view, each_verse, true)
    for line in text.lines() { expect line.size <= 80 }
  }
}

test "her footsteps are announced to everyone, in the last three minutes only" {
  (minute, announced) = each(
    (1, ""),
    (2, "~ FAR OFF, FOOTSTEPS. THREE MINUTES. ~"),
    (3, "~ FOOTSTEPS ON THE BRIDGE. TWO MINUTES. ~"),
    (4, "~ HER STEP. ONE MINUTE. ~"),
  )
  viewer = each(Player.heron, Player.carp)
  text = frame(game_after(List.filled(minute, Move.wait)).view(viewer), viewer)
  expect text.lines().filter(line => line.contains("~")).join("").trim() == announced
}

test "a shadow hides each stone that it crosses, but not from her" {
  deal = Deal {
    ..small_deal(),
    shadows: [Shadow { caster: :kite, first_minute: 3, first_stone: 0 }],
  }

  moves: List<Move> = [:wait, :wait, :brush(0, 10), :brush(1, 5), :brush(2, 7)]
  entering = frame(game_after(moves[..3], deal).view(:carp), :carp)
  expect entering.contains("~ A KITE'S SHADOW.") and entering.contains("| //// |      |      |")

  passing = frame(game_after(moves[..4], deal).view(:carp), :carp)
  expect not passing.contains("KITE") and passing.contains("| CoMe | ///  |      |")

  game = game_after(moves, deal)
  expect reading_and_verdict(game.view(:carp), verse, game.is_won()) == reading_after(moves)
}

test "each time that the help suggests is still to come, even in the longest verse" {
  (_, latest) = arrival_window(8, 4)
  for rest in help.split_text("12:").list()[1..] {
    expect rest[..2].to_int() is some(minute) and minute >= latest
  }
}

test "the help fits in 80 columns" {
  for line in help.lines() { expect line.size <= 80 }
}
