import ./examples { luck_from }
import ./verses

test "a deal gives everyone a few stones, and time for a hint" {
  players: Players = Player.all[..each(2, 3, 4)]
  for verse in verses.for_circle(players.size) {
    for seed in 0..50 {
      var luck = luck_from(seed)
      deal = Deal.new(players, verse, edit luck)

      expect deal.stones.map(stone => stone.word).join(" ") == verse.line
      expect deal.players.size == players.size and players.has(deal.lookout)
      expect players.size <= deal.arrival - deal.stones.size <= players.size + 5
      for heat in Heat.all { expect deal.stones.any(stone => stone.heat == heat) }
      for player in players {
        expect deal.players.has(player)
        expect 2 <= deal.stones.count(stone => stone.known_to == player) <= 3
      }
    }
  }
}

test "any player may go first or be the lookout, and she may come at any time in the window" {
  deals = List.filled_by(200, seed => {
    var luck = luck_from(seed)
    Deal.new([:heron, :carp, :cricket], verses.for_circle(3)[0], edit luck)
  })

  expect Set.of(deals.map(deal => (deal.players[0], deal.lookout))).size == 9
  expect Set.of(deals.map(deal => Int(deal.arrival))).keys().sorted() == [10, 11, 12, 13, 14, 15]
}

test "the bucket has more than the verse needs, rounded up to tens" {
  deal = Deal {
    players: [:heron, :carp],
    stones: [
      Stone { word: "OLD", heat: :hot, known_to: :heron },
      Stone { word: "FRIEND", heat: :warm, known_to: :carp },
    ],
    lookout: :carp,
    arrival: 5,
  }

  expect deal.needs() == [11, 8]
  expect deal.bucket() == 40
}
