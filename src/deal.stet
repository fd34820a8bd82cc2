// What's settled at noon: the stones, the secrets, the shadows and the water in the bucket.
import random { Rng }
import ./player { Player }
import ./shadow { Shadow }
import ./stone { Heat, Stone }
import ./verses { Verse }

// Minutes after noon. Each turn takes one.
pub type Minute = Int where 0 <= it < 60

pub type Players = List<Player> where 2 <= it.size <= 4

// The drops for hints and guesses. The bucket has this for each player, and once more.
pub type Allowance = Int where 2 <= it <= 10

pub const single_verse_allowance: Allowance = 6

pub data Deal {
  players: Players,  // in the order of their turns
  stones: List<Stone>,
  lookout: Player,  // the one who knows `arrival`
  arrival: Minute,
  shadows: List<Shadow> = [],
  allowance: Allowance = single_verse_allowance,
} where 1 <= stones.size <= 8, stones.size <= arrival, stones.all(stone => stone.water == 0)

// Whatever everyone sees is drawn from one generator and the secrets from another, since a
// generator's numbers say something about the rest of them.
pub data Luck { open: Rng, secret: Rng }

pub fn Luck.new(open_seed: u64, secret_seed: u64) -> Luck {
  Luck { open: random.new(open_seed), secret: random.new(secret_seed) }
}

pub fn Deal.new(
  take players: Players,
  verse: Verse,
  edit luck: Luck,
  allowance: Allowance = single_verse_allowance,
) -> Deal {
  // No secret is dealt to an empty seat.
  claim players.has(result.lookout)
  claim every stone in result.stones { players.has(stone.known_to) }

  words = verse.line.words().list()

  // Every row has a stone of each heat.
  var heats =
    List.filled_by(words.size, i => Heat.all[if i < 3 { i } else { luck.secret.below(3) }])
  luck.secret.shuffle(edit heats)

  // The stones are shared out as evenly as they can be.
  var knowers = List.filled_by(words.size, i => players[i % players.size])
  luck.secret.shuffle(edit knowers)

  stones =
    List.filled_by(words.size, i => Stone { word: words[i], heat: heats[i], known_to: knowers[i] })

  (earliest, latest) = arrival_window(words.size, players.size)
  var turn_order = copy players
  luck.open.shuffle(edit turn_order)
  Deal {
    players: turn_order,
    stones,
    lookout: players[luck.secret.below(players.size)],
    arrival: luck.secret.between(earliest, latest),
    shadows: shadow.schedule(words.size, edit luck.open),
    allowance,
  }
}

// Everyone is told this much. Even at the earliest, each player has a turn to spare for a hint.
pub fn arrival_window(word_count: Int, player_count: Int) -> (Minute, Minute) {
  earliest = word_count + player_count
  (earliest, earliest + 5)
}

// The drops that each word needs if the verse is brushed in the last minutes before she comes.
pub fn Deal.needs(self) -> List<Int> {
  List.filled_by(@stones.size, i => @stones[i].drops_to_last(@stones.size - i))
}

// The bucket holds what the verse needs, and some more for hints and guesses. It's rounded up to
// tens, which blurs what it says about the heats, but doesn't always hide it (see NOTES.md).
pub fn Deal.bucket(self) -> Size {
  claim is_noon_bucket(result, @stones, @players.size, @allowance)

  (@needs().sum() + @allowance * (@players.size + 1)).round_up(10)
}

// Of the secrets, the bucket only depends on one weighted total of the heats.
pub spec fn is_noon_bucket(drops: Int, stones: [Stone], player_count: Int, allowance: Int) -> Bool {
  letters = range_list(0, stones.size).sum(i => stones[i].word.size)
  heat_total = range_list(0, stones.size).sum(i => stones[i].heat.rate * (stones.size - i))
  drops % 10 == 0
    and 0 <= drops - (letters + heat_total + allowance * player_count + allowance) < 10
}
