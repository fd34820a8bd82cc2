import ./deal { Deal }
import ./outbox { max_outbox_size }
import ./shadow { Shadow }
import ./stone { Heat, Stone }
import ./verses { Verse }
import ./examples { afternoon_after, game_after, luck_from, small_deal }

// Heron and Carp, at noon of the small example game, with nothing left to read.
fn small_circle(deal: Deal = small_deal()) -> Circle {
  var circle = Circle.new(luck_from(0))
  for _ in 0..2 { _ = circle.join("TOKEN") }
  verse = Verse { line: "COME FOR TEA", reply: "SHE COMES." }
  circle.round = Round { verse, game: game_after([], deal) }
  for player in circle.outboxes.players() { _ = circle.news(player) }
  circle
}

fn Circle.news(edit self, player: Player) -> Text { @take_outbox(player).text }

fn Circle.reply_to(edit self, player: Player, line: Str) -> Text {
  _ = @news(player)
  @hear(player, line)
  @news(player)
}

fn Circle.game(self) -> Game { (@round else panic("no game")).game }

fn Circle.take_turns(edit self, lines: [Str]) {
  for line in lines { @hear(@game().turns[0], line) }
}

test "a stone is named by its word or its number, or else is the next" {
  var circle = small_circle()
  circle.take_turns(["wait", "brush 1", "brush come 10", "brush 2 5", "brush 7"])
  for player in [Player.heron, :carp] {
    expect circle.news(player).ends_with("""
      17 drops to spare. You win.

      1 COME, warm, known to Heron: 10 drops at 12:02, needed 10.
      2 FOR, cool, known to Carp: 5 drops at 12:03, needed 5.
      3 TEA, hot, known to Carp: 7 drops at 12:04, needed 7.
      Heron knew her time. Of 40 drops, 23 went on words, 0 on hints, and 17 stayed in the bucket.

      Here: Heron, Carp. Type start when you're ready.

      """)
  }
}

test "a refused line costs nothing, and the partner hears nothing of it" {
  (player, line, reply) = each(
    (Player.carp, "wait", "Not yet: Heron has the brush."),
    (Player.carp, "write SOON", "Not yet: Heron has the brush."),
    (Player.carp, "brush zebra 5", "Not yet: Heron has the brush."),
    (Player.heron, "brush zebra 41", "Name a word of the verse, as in: brush COME 5."),
    (Player.heron, "brush 41", "The bucket only holds 40 drops."),
    (Player.heron, "brush tea 5", "The verse is written in order: COME is next."),
    (Player.heron, "brush 0 5", "Name a word of the verse, as in: brush COME 5."),
    (Player.heron, "start", "You've started already."),
    (Player.heron, "start afternoon", "You've started already."),
    (Player.heron, "she comes at five", screen.advice(:unknown).trim_end()),
  )
  var circle = small_circle()
  circle.hear(player, line)
  expect circle.news(player) == "{reply}\n"
  for viewer in [Player.heron, :carp] {
    expect circle.news(viewer) == ""
    expect circle.game().view(viewer) == game_after([]).view(viewer)
  }
}

test "only the asker is answered, in one line, and it costs nothing" {
  guess = "Guess, as in: need"
  (player, line, reply) = each(
    (Player.heron, "need", "COME needs 14 drops now."),
    (Player.heron, "need tea hot", "TEA needs 23 drops now."),
    (Player.carp, "need 3 12:59", "TEA needs 239 drops now."),
    (Player.heron, "need 2", "You haven't been told its heat. {guess} 2 hot."),
    (Player.carp, "need 2", "You haven't been told her time. {guess} 2 12:10."),
    (Player.carp, "need", "You haven't been told its heat or her time. {guess} 1 hot 12:10."),
    (Player.carp, "need 4", "Ask like this: need 2, or need 2 hot 12:20."),
    (Player.carp, "need 1 12:00", "Give a time later than 12:00."),
  )
  var circle = small_circle()
  circle.hear(player, line)
  expect circle.news(player) == "{reply}\n"
  for viewer in [Player.heron, :carp] {
    expect circle.news(viewer) == ""
    expect circle.game().view(viewer) == game_after([]).view(viewer)
  }
}

test "once the bucket is empty, the minutes pass by themselves" {
  var circle = small_circle()
  circle.take_turns(["brush 40"])
  news = circle.news(:carp)
  expect news.count("There is nothing to do but watch.") == 4
  expect news.contains("She reads: \"COME        \"")
}

test "the brush passes on when its holder leaves, and nobody joins until she has come" {
  var circle = small_circle()
  circle.leave(:heron)
  expect circle.news(:carp).starts_with("Heron goes home.\nYour turn")
  expect circle.join("TOKEN") fails :playing

  circle.take_turns(["wait", "wait", "brush 10", "brush 5", "brush 7"])
  news = circle.news(:carp)
  expect news.contains("You win.\n\n1 COME, warm, known to Heron: ")
  expect news.ends_with("stayed in the bucket.\n\nHere: Carp. Waiting for a friend.\n")
  circle.hear(:carp, "start")
  expect circle.news(:carp) == "It takes at least two.\n"
  expect circle.join("TOKEN") == :heron
}

test "a player who's cut off comes back to their secrets, but not to the brush" {
  var circle = small_circle()
  circle.leave(:heron, :cut_off)
  expect circle.news(:carp).starts_with("Heron is cut off.\nYour turn")

  circle.come_back(:heron)
  expect circle.news(:carp) == "Heron is back.\n"
  news = circle.news(:heron)
  expect news.starts_with("You are Heron.\nShe will pass between 12:05 and 12:10.")
  expect news.ends_with("she comes at 12:05, in 5 minutes.\nCarp has the brush.\n")
}

test "whoever takes a seat over isn't sent the old screens that were waiting there" {
  var circle = small_circle()
  circle.take_turns(["write ZZZZZZ", "wait"])
  for _ in 0..each(0, 1000) { circle.hear(:carp, "look") }
  circle.come_back(:carp)
  outbox = circle.take_outbox(:carp)
  expect outbox.text.contains("12:02") and not outbox.text.contains("Z") and not outbox.is_last
}

// What the small example game sent for her minute, up to who's there.
fn last_minute_of(news: Str) -> Text {
  rest = news.cut_text("\n12:05\n").1 else panic("she didn't come in: {news}")
  "\n12:05\n{rest.cut_text("Here: ").0}"
}

test "between verses, whoever takes a seat over is shown the ending and who is there" {
  var circle = small_circle()
  circle.take_turns(["brush 40"])
  ending = last_minute_of(circle.news(:heron))
  circle.come_back(:carp)
  expect circle.news(:carp)
    == "You are Carp.\n{ending}Here: Heron, Carp. Type start when you're ready.\n"
  expect circle.news(:heron) == ""
}

test "whoever has gone home, those who start a verse are told all of its secrets" {
  var circle = Circle.new(luck_from(each(0..8)))
  for _ in 0..3 { _ = circle.join("TOKEN") }
  circle.leave(each(Player.heron, :carp, :cricket))
  players = circle.outboxes.players()
  circle.hear(players[0], "start")

  views = players.map(player => circle.game().view(player))
  expect views.count(view => view.arrival is not none) == 1
  for i in 0..6 {
    expect views.count(view => view.stones[i].heat is not none) == 1
  }
}

test "a circle meets every verse before it repeats one" {
  var circle = small_circle(), seen = Set<Text>()
  for _ in 0..8 {
    while circle.round is not none { circle.take_turns(["wait"]) }
    circle.hear(:carp, "start")
    expect seen.add((circle.round else panic("no game")).verse.line)
  }
}

test "a player who reads nothing is let go, and holds up nobody" {
  var circle = small_circle()
  for _ in 0..1000 { circle.hear(:carp, "look") }
  circle.take_turns(["wait"])
  expect circle.news(:heron).contains("12:01")

  outbox = circle.take_outbox(:carp)
  expect outbox.is_last and outbox.text.ends_with("You fell too far behind.\n")
  expect outbox.text.size < max_outbox_size + 100
}

test "until a word is brushed, nothing that Carp is sent depends on Heron's secrets" {
  var other_deal = small_deal()
  other_deal.arrival = 9
  other_deal.stones[0].heat = :cool
  var one = small_circle(), other = small_circle(other_deal)
  for line in ["look", "help", "wait", "brush 3 5"] {
    one.hear(:carp, line)
    other.hear(:carp, line)
  }

  one.take_turns(["write HELLO THERE"])
  other.take_turns(["write HELLO THERE"])
  expect one.news(:carp) == other.news(:carp)
}

test "hints that dry to the same letters are passed on alike" {
  var one = small_circle(), other = small_circle()
  one.take_turns(["write HOT"])
  other.take_turns(["write 1 0 5"])
  expect one.news(:carp) == other.news(:carp)
}

type Few = Int where 0 <= it <= 45

type Deed =
  | join
  | leave
  | start
  | wait
  | brush(Few)
  | go_over(Few, Few)
  | write(Few)
  | say(List<u8>)

// The bucket's level in each frame of `text`, or none where a new verse begins.
fn bucket_levels(text: Str) -> List<Int?> {
  var levels = List<Int?>()
  for line in text.lines() {
    match line.words().list() {
      ["The", "verse:", ..] => levels.push(none)
      [_, drops, _, "in", "the", "bucket"] => levels.push(drops.to_int())
      else => {}
    }
  }

  levels
}

test "whatever the others do, Heron never sees the bucket rise or anything but plain text" (
  seed: Int,
  deeds: List<(Player, Deed)>,
) {
  var circle = Circle.new(luck_from(seed)), seen = ""
  for _ in 0..3 { _ = circle.join("TOKEN") }
  circle.hear(:heron, "start")
  for (player, deed) in deeds {
    mover = circle.round?.game.turns[0] else Player.heron
    is_here = circle.outboxes.has(player)
    match deed {
      :join => _ = circle.join("TOKEN") catch _ { continue }
      :leave => if is_here and player != :heron { circle.leave(player) }
      :start => circle.hear(mover, "start")
      :wait => circle.hear(mover, "wait")
      :brush(drops) => circle.hear(mover, "brush {drops}")
      :go_over(stone, drops) => circle.hear(mover, "brush {stone} {drops}")
      :write(size) => circle.hear(mover, "write {"A ".repeat(size)}")
      :say(bytes) => if is_here { circle.hear(player, concat(["write ", bytes])) }
    }

    seen.add(circle.news(:heron))
  }

  expect seen.bytes.all(byte => byte == '\n' or ' ' <= byte <= '~')
  levels = bucket_levels(seen)
  for i in 1..levels.size {
    if levels[i - 1] is some(before) and levels[i] is some(after) { expect after <= before }
  }
}

// A circle in which Heron knows when she comes, and the heats of the last two stones.
fn circle_with_secrets(heats: (Heat, Heat), arrival: Minute) -> Circle {
  var deal = Deal { ..small_deal(), arrival }
  deal.stones = [
    Stone { word: "COME", heat: :hot, known_to: :carp },
    Stone { word: "FOR", heat: heats.0, known_to: :heron },
    Stone { word: "TEA", heat: heats.1, known_to: :heron },
  ]

  small_circle(deal)
}

const other_lines: List<Text> = [
  "look", "help", "start", "start afternoon", "join", "quit", "hello", "write", "brush 0",
  "brush tea 5", "brush 9 5", "brush 1 99", "need 2 12:30", "need 3 hot 12:30",
]

// Heron's stones are never brushed, since how they dry would show their heat.
type Remark = wait | brush_first(Few) | write(Few) | other(Few) | knock | leave | come_back

test "until her footsteps, nothing that Carp is sent depends on Heron's secrets" (
  remarks: List<(Bool, Remark)>,
) {
  // These heats give the same bucket.
  var circles = [circle_with_secrets((:cool, :warm), 13), circle_with_secrets((:warm, :hot), 12)]
  for (is_heron, remark) in remarks {
    game = circles[0].game()
    if game.minute == 8 { break }
    player = if is_heron and game.turns.has(:heron) { Player.heron } else { :carp }
    for edit circle in circles {
      match remark {
        :wait => circle.hear(player, "wait")
        // Neither of these empties the bucket, which would bring her at once.
        :brush_first(drops) => circle.hear(player, "brush 1 {min(drops, game.bucket - 1)}")
        :write(size) => circle.hear(player, "write {"AB".repeat(30)[..min(size, game.bucket - 1)]}")
        :other(i) => circle.hear(player, other_lines[i % other_lines.size])
        :knock => expect circle.join("TOKEN") fails :playing
        :leave => if player == :heron { circle.leave(player) }
        :come_back => circle.come_back(if is_heron { :heron } else { :carp })
      }
    }

    expect circles[0].take_outbox(:carp) == circles[1].take_outbox(:carp)
  }
}

test "until her footsteps, an answer to Carp shows no more of Heron's secrets than the paving did" (
  brushings: [(Few, Few); 5],
) {
  var circles = [circle_with_secrets((:cool, :warm), 9), circle_with_secrets((:warm, :hot), 10)]
  var last_blank = [[0; 3]; 2]  // the minute, for each stone of each circle
  for (stone, drops) in brushings {
    game = circles[0].game()
    line = "brush {min(stone % 3, game.words_begun) + 1} {min(drops, game.bucket - 1)}"
    for i, edit circle in circles {
      circle.take_turns([line])
      view = circle.game().view(:carp)
      for at, seen in view.stones {
        if seen.face.trim().is_empty() { last_blank[i][at] = view.minute }
      }
    }

    for at, word in ["come", "for", "tea", "zebra"] {
      if last_blank[0].get(at) != last_blank[1].get(at) { continue }
      var questions =
        ["", "cool", "hot", "12:06", "12:59", "warm 12:09"].map(what_if => "need {word} {what_if}")
      if at == circles[0].game().words_begun { questions.push("need") }
      for question in questions {
        expect circles[0].reply_to(:carp, question) == circles[1].reply_to(:carp, question)
      }
    }
  }
}

test "a what-if doesn't tell which of two dry stones was gone over" {
  hot = each(0, 1)
  var deal = small_deal()
  deal.stones[1].known_to = :heron
  deal.stones[hot].heat = :hot
  var circle = small_circle(deal)
  circle.take_turns(["brush 1", "brush 1", "brush {hot + 1} 4"])
  expect circle.reply_to(:carp, "need 1 cool 12:10") == "COME needs {4 + 7} drops now.\n"
  circle.hear(:carp, "brush 1 12")
  expect circle.reply_to(:carp, "need 1 cool 12:20") == "COME needs {4 + 5} drops now.\n"
}

test "a what-if counts what was brushed on a stone, unless it's dry and in sight" {
  (heat, is_shaded) = (each(Heat.all), each(false, true))
  var deal = small_deal()
  deal.stones[0].heat = heat
  if is_shaded {
    deal.shadows = [Shadow { caster: :kite, first_minute: 1, first_stone: 0 }]
  }

  var circle = small_circle(deal)
  circle.take_turns(["brush 4"])
  drops = 4 + if heat == :hot and not is_shaded { 9 } else { 6 }
  for player in [Player.heron, :carp] {
    expect circle.reply_to(player, "need 1 cool 12:10") == "COME needs {drops} drops now.\n"
  }
}

test "between verses, a look shows the ending and who is there now" {
  var circle = small_circle()
  circle.take_turns(["brush 40"])
  ending = last_minute_of(circle.news(:heron))
  expect circle.reply_to(:carp, "look")
    == "{ending}Here: Heron, Carp. Type start when you're ready.\n"
  expect circle.news(:heron) == ""

  circle.leave(:heron)
  expect circle.reply_to(:carp, "start") == "It takes at least two.\n"
  expect circle.reply_to(:carp, "look") == "{ending}Here: Carp. Waiting for a friend.\n"
}

// The small example game, as a verse of an afternoon that has had these verdicts.
fn circle_in_afternoon(verdicts: Str) -> Circle {
  Circle { ..small_circle(), afternoon: afternoon_after(verdicts) }
}

const winning_lines: [Str] = ["wait", "wait", "brush 10", "brush 5", "brush 9"]

test "the reckoning is followed by the standing, with that verse counted" {
  (is_won, standing) = each(
    (true, "Afternoon: stage 3 of 5, misses 1 of 3, score 34.\n"),
    (false, "Afternoon: stage 2 of 5, misses 2 of 3, score 18.\n"),
  )
  var circle = circle_in_afternoon("WM")
  if is_won { circle.take_turns(winning_lines) } else { circle.take_turns(["brush 40"]) }
  for player in [Player.heron, :carp] {
    news = circle.news(player)
    expect news.ends_with("in the bucket.\n{standing}\n{circle.roll_call()}")
    expect news.count("Afternoon") == 1
  }
}

test "the standing is shown to whoever joins, comes back, or looks between verses" {
  var circle = circle_in_afternoon("W")
  circle.hear(:carp, "look")
  circle.leave(:carp, :cut_off)
  circle.come_back(:carp)
  expect circle.news(:carp).contains("when.\nAfternoon: stage 2 of 5, misses 0 of 3, score 18.\n")
  expect not circle.news(:heron).contains("Afternoon")

  circle.take_turns(["brush 40"])
  ending = last_minute_of(circle.news(:heron))
  standing = "Afternoon: stage 2 of 5, misses 1 of 3, score 18.\n"
  expect ending.ends_with("{standing}\n")
  expect circle.news(circle.join("TOKEN")).ends_with("TOKEN\n{standing}{circle.roll_call()}")
  circle.come_back(:carp)
  expect circle.news(:carp) == "You are Carp.\n{ending}{circle.roll_call()}"
  circle.hear(:carp, "look")
  expect circle.news(:carp) == ending + circle.roll_call()
  expect not circle.news(:heron).contains("Afternoon")
}

test "an afternoon waits while only one is left, and goes on when a friend comes" {
  var circle = circle_in_afternoon("WW")
  circle.leave(:heron)
  circle.take_turns(winning_lines)
  _ = circle.news(:carp)
  for line in ["start", "start afternoon"] { circle.hear(:carp, line) }
  expect circle.news(:carp)
    == "It takes at least two.\nAn afternoon is under way. Type start to go on.\n"

  circle.hear(circle.join("TOKEN"), "start")
  expect circle.news(:carp).contains("\nAfternoon: stage 4 of 5, misses 0 of 3, score 52.\n")
}

test "once an afternoon is over, its standing isn't shown, and another can begin" {
  var circle = circle_in_afternoon(each("WWWW", "MM"))
  circle.take_turns(
    winning_lines[..4] + [if circle.afternoon?.wins == 4 { "brush 7" } else { "wait" }]
  )
  for news in [circle.news(:carp), circle.reply_to(:carp, "look")] {
    expect news.count("The afternoon is over: ") == 1 and not news.contains("Afternoon")
  }

  circle.hear(:carp, "start afternoon")
  expect circle.news(:carp).contains("\nAfternoon: stage 1 of 5, misses 0 of 3, score 0.\n")
}
