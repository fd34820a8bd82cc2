import ./examples { luck_from }
import ./verses

test "a deal gives everyone a few stones, and time for a hint" {
  players: Players = Player.all[..each(2, 3, 4)]
  for verse in verses.for_circle(players.size) {
    for seed in 0..50 {
      var luck = luck_from(seed)
      deal = Deal.new(players, verse, edit luck)

      expect deal.stones.map(stone => stone.word).join(" ") == verse.line
      expect deal.players.size == players.size and players.has(deal.lookout)
      expect players.size <= deal.arrival - deal.stones.size <= players.size + 5
      for heat in Heat.all { expect deal.stones.any(stone => stone.heat == heat) }
      for player in players {
        expect deal.players.has(player)
        expect 2 <= deal.stones.count(stone => stone.known_to == player) <= 3
      }
    }
  }
}

test "any player may go first or be the lookout, and she may come at any time in the window" {
  deals = List.filled_by(200, seed => {
    var luck = luck_from(seed)
    Deal.new([:heron, :carp, :cricket], verses.for_circle(3)[0], edit luck)
  })

  expect Set.of(deals.map(deal => (deal.players[0], deal.lookout))).size == 9
  expect Set.of(deals.map(deal => Int(deal.arrival))).keys().sorted() == [10, 11, 12, 13, 14, 15]
}

test "the bucket has more than the verse needs, rounded up to tens" {
  deal = Deal {
    players: [:heron, :carp],
    stones: [
      Stone { word: "OLD", heat: :hot, known_to: :heron },
      Stone { word: "FRIEND", heat: :warm, known_to: :carp },
    ],
    lookout: :carp,
    arrival: 5,
  }

  expect deal.needs() == [11, 8]
  expect deal.bucket() == 40
  expect Deal { ..deal, allowance: 10 }.bucket() == 50
  expect Deal { ..deal, allowance: 2 }.bucket() == 30
}

// Returns how many rows could be dealt for a player who knows the stones at `known`, and in how
// many of those the bucket settles the heat of some other stone. Each row counts as often as it's
// dealt.
fn odds_of_certainty(rows: [(List<Heat>, Size)], known: [Int]) -> (Int, Int) {
  var dealt = 0, certain = 0
  for _, alike in rows.group_by(((heats, bucket)) => (Int(bucket), known.map(i => heats[i]))) {
    ways = alike.sum(((heats, _)) => {
      heats.count(heat => heat == :cool) * heats.count(heat => heat == :warm)
        * heats.count(heat => heat == :hot)
    })

    dealt += ways
    for i, heat in alike[0].0 {
      if not known.has(i) and alike.all(((heats, _)) => heats[i] == heat) {
        certain += ways
        break
      }
    }
  }

  (dealt, certain)
}

// Every row of heats that the verse could be dealt for two players, with its bucket.
fn rows_for_two(verse: Verse, allowance: Allowance) -> List<(List<Heat>, Size)> {
  words = verse.line.words().list()
  List
    .filled_by(3.pow(6), number => List.filled_by(6, i => Heat.all[number / 3.pow(i) % 3]))
    .filter(heats => Heat.all.all(heat => heats.has(heat)))
    .map(heats => {
      stones = List.filled_by(6, i => Stone { word: words[i], heat: heats[i], known_to: :heron })
      deal = Deal { players: [:heron, :carp], stones, lookout: :heron, arrival: 8, allowance }
      (copy heats, deal.bucket())
    })
}

test "in a game for two, the bucket settles a partner's stone for about one player in seven" {
  (allowance, per_thousand) = each((10, 146), (8, 147), (6, 146), (4, 149), (2, 146))
  var dealt = 0, certain = 0
  for verse in verses.for_circle(2) {
    rows = rows_for_two(verse, allowance)
    for first in 0..6 {
      for second in first + 1..6 {
        for third in second + 1..6 {
          odds = odds_of_certainty(rows, [first, second, third])
          dealt += odds.0
          certain += odds.1
        }
      }
    }
  }

  expect 1000 * certain / dealt == per_thousand
}
