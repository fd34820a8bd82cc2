// What the scenes share: talking on a connection, gathering friends, and playing a verse out.
import server/scenarios { checkpoint, write_bytes, write_bytes_until }
import /test/reading { KnownStone, Secrets, drops_at, pool_secrets, token_in, turns_in }
import ../player { Player }
import ../token { Token }

// Sends a line on the named connection, and returns what arrives within `patience`.
pub fn send(connection: Str, line: Str, patience: Duration = 1s) -> Text {
  write_bytes(connection, "{line}\n", patience).bytes().utf8_lossy()
}

pub fn receive(connection: Str) -> Text { write_bytes(connection, "", 1s).bytes().utf8_lossy() }

pub fn rejoin(connection: Str, token: Str) -> Text {
  _ = receive(connection)
  send(connection, "rejoin {token}")
}

pub const no_seat =
  "No seat is kept for that token. Join your friends' place, as in: join willow.\n"

pub const unheard = "Nobody hears that. The only way to talk is to write. Type help for more.\n"

pub const dozed = "You doze off on a bench.\n"

// Listens until the connection is told that it has dozed off and is closed, and returns when.
pub fn time_of_doze(connection: Str) -> Int {
  reply = write_bytes_until(connection, "", 1h, each => each.is_closed())
  expect reply.bytes().utf8_lossy() == dozed and reply.is_closed()
  checkpoint().at
}

// It can't be early, but a scene only reports it some 52 ms later.
pub fn is_about(elapsed_ms: Int, expected: Duration) -> Bool {
  0 <= elapsed_ms - expected.ms() <= 60
}

// `name` is that of the player's first connection, and `opening` is what it was sent at `noon`,
// which is in milliseconds on the scene's clock.
pub data Friend { name: Text, title: Text, token: Token, opening: Text = "", noon: Int = 0 }

pub fn meet(count: Int, place: Str = "") -> List<Friend> {
  List.filled_by(count, i => {
    Friend {
      name: "client-{i}",
      title: Player.all[i].title,
      token: token_in(send("client-{i}", "join {place}")),
    }
  })
}

// Has one of the friends type `line`, and returns them in the order that was announced.
pub fn deal(take friends: List<Friend>, line: Str = "start") -> List<Friend> {
  noon = checkpoint().at
  for i, edit friend in friends {
    friend.noon = noon
    friend.opening = if i == 0 { send(friend.name, line) } else { receive(friend.name) }
  }

  expect friends.count(friend => friend.opening.contains("Your turn")) == 1
  order = turns_in(friends[0].opening)
  friends.sorted_by(friend => order.find(friend.title) else panic("no turn"))
}

// Starts a verse at the gate, and returns its players in the order that was announced.
pub fn gather(count: Int) -> List<Friend> { deal(meet(count)) }

pub fn secrets_of(friends: [Friend]) -> Secrets {
  pool_secrets(friends.map(friend => friend.opening))
}

pub fn rate_of(stone: KnownStone) -> Int {
  if stone.heat == "cool" { 1 } else if stone.heat == "warm" { 2 } else { 4 }
}

// The drops that a dry stone needs at `minute`.
pub fn drops_needed(secrets: Secrets, stone: Int, minute: Int) -> Int {
  secrets.stones[stone].word.size + rate_of(secrets.stones[stone]) * (secrets.arrival - minute)
}

// Types the lines in turn from noon, and then waits until she has passed. Returns what each player
// was sent from her coming on.
pub fn play_out(friends: [Friend], lines: [Text]) -> List<Text> {
  var seen: List<Text> = friends.map(_ => ""), minute = 0
  while not seen.any(text => text.contains("SHE IS HERE")) {
    mover = minute % friends.size
    seen[mover].add(send(friends[mover].name, lines.get(minute) else "wait"))
    minute += 1
  }

  List.filled_by(friends.size, i => {
    all = seen[i] + receive(friends[i].name)
    "{all.cut_text("SHE IS HERE").1 else panic("she didn't come in: {all}")}"
  })
}

// The lines of a perfect game, and the drops that it leaves.
pub fn perfect_play(friends: [Friend]) -> (List<Text>, Int) {
  secrets = secrets_of(friends)
  waits = secrets.arrival - secrets.stones.size
  needs = List.filled_by(secrets.stones.size, i => drops_needed(secrets, i, waits + i))
  lines = List.filled_by(secrets.arrival, i => if i < waits {
    "wait"
  } else {
    "brush {needs[i - waits]}"
  })

  (lines, drops_at("12:00", friends[0].opening) - needs.sum())
}

// Plays perfectly, and returns the ending that everyone was sent and the drops left.
pub fn win(friends: [Friend]) -> (Text, Int) {
  (lines, spare) = perfect_play(friends)
  ending = the_same(play_out(friends, lines))
  expect ending.contains("with {spare} drops to spare. You win.")
  for minute, line in lines {
    drops = line.strip_prefix("brush ") else continue
    expect ending.contains(": {drops} drops at 12:{minute.zero_pad(2)}, needed {drops}.\n")
  }

  (ending, spare)
}

// Pours the whole bucket on the first word, and returns the ending that everyone was sent.
pub fn lose(friends: [Friend]) -> Text {
  the_same(play_out(friends, ["brush {drops_at("12:00", friends[0].opening)}"]))
}

// Loses the verse and starts another, for a scene that needs a certain kind of deal.
pub fn deal_again(friends: [Friend]) -> List<Friend> {
  _ = lose(friends)
  deal(friends)
}

pub fn the_same(texts: [Text]) -> Text {
  expect texts.all(text => text == texts[0])
  texts[0]
}

pub fn standing(stage: Int, misses: Int, score: Int) -> Text {
  "\nAfternoon: stage {stage} of 5, misses {misses} of 3, score {score}.\n"
}
