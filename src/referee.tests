// Plays whole verses, and checks every screen against a plain model of the rules. The referee knows
// only what the players were sent, and shares no rule with the code.
import /test/reading {
  drops_at, faces_in, heats_in, lines_after, pool_secrets, turns_in, verse_in, words_after,
}
import ./circle { Circle }
import ./examples { luck_from }
import ./player { Departure, Player }

// `found` is the water that was on the stone already, and `told` is what `need` said just before.
data ModelBrushing { minute: Int, drops: Int, found: Int, told: Int? }

data ModelStone {
  word: Text,
  rate: Int,
  knower: Player,
  water: Int = 0,
  last: ModelBrushing? = none,
  poured: Map<Int, Int> = Map(),  // the drops brushed in each minute since a screen had it blank
}

data ModelHint { author: Player, text: Text, wet: Int }

type Referee {
  circle: Circle,
  order: List<Player>,  // as announced at noon
  times: List<Text>,    // as announced at noon
  turns: List<Player>,
  stones: List<ModelStone>,
  lookout: Player,
  arrival: Int,
  bucket: Int,
  minute: Int = 0,
  begun: Int = 0,
  on_words: Int = 0,
  on_hints: Int = 0,
  hints: List<ModelHint> = [],
}

table rate_of(heat: Str) -> Int {
  "cool" => 1
  "warm" => 2
  "hot"  => 4
  else   => 0
}

fn Referee.new(seed: Int, player_count: Int) -> Referee {
  var circle = Circle.new(luck_from(seed))
  players = List.filled_by(player_count, _ => circle.join("TOKEN") catch _ { panic("no seat") })
  circle.hear(:heron, "start")
  screens = players.map(player => circle.take_outbox(player).text)

  secrets = pool_secrets(screens)
  stones = secrets.stones.map(stone => {
    ModelStone { word: stone.word, rate: rate_of(stone.heat), knower: players[stone.knower] }
  })

  expect stones.map(stone => stone.word) == verse_in(screens[0])
  expect stones.all(stone => stone.rate > 0)
  announced = turns_in(screens[0])
  order = players.sorted_by(player => announced.find(player.title) else panic("no turn"))
  Referee {
    circle,
    order,
    times: words_after("She will pass between ", screens[0]),
    turns: order,
    stones,
    lookout: players[secrets.lookout],
    arrival: secrets.arrival,
    bucket: drops_at("12:00", screens[0]),
  }
}

fn Referee.brush(edit self, player: Player, stone: Int, drops: Int) {
  line = if stone == @begun { "brush {drops}" } else { "brush {stone + 1} {drops}" }
  is_fair = stone < @stones.size and stone <= @begun and 1 <= drops <= @bucket
  told = @ask(player, if stone == @begun { none } else { stone })
  if not @submit(player, line, is_fair) { return }
  @bucket -= drops
  @on_words += drops
  @stones[stone].last = ModelBrushing { minute: @minute, drops, found: @stones[stone].water, told }
  @stones[stone].poured[@minute] = drops
  @stones[stone].water += drops
  @begun = max(@begun, stone + 1)
  @pass_time()
}

// No letter comes twice, so each can be followed as the hint dries.
fn Referee.write(edit self, player: Player, size: Int) {
  text = "ABC DEFGH I JKLMNOPQRS TUVW XYZ 0123456789"[..size].trim()
  wet = text.size - text.count(" ")
  if not @submit(player, "write {text}", 1 <= wet <= @bucket) { return }
  @bucket -= wet
  @on_hints += wet
  @hints.push(ModelHint { author: player, text, wet })
  @pass_time()
}

fn Referee.wait(edit self, player: Player) {
  if @submit(player, "wait", true) { @pass_time() }
}

// Checks the answer to a `need`, and returns any number that was told. Without a stone, it's bare.
fn Referee.ask(edit self, player: Player, stone: Int?, heat: Str = "", time: Int? = none) -> Int? {
  clock = time.map(minute => "12:{minute.zero_pad(2)}") else ""
  @circle.hear(player, if stone is some(at) { "need {at + 1} {heat} {clock}" } else { "need" })
  reply = @circle.take_outbox(player).text
  for viewer in @turns { expect @circle.take_outbox(viewer).text == "" }

  at = stone else @begun
  if at >= @stones.size or (time is some(minute) and minute > 59) {
    expect reply == "Ask like this: need 2, or need 2 hot 12:20.\n"
    @follow_advice(player, reply, @stones[1].word)
    return none
  }

  if time is some(minute) and minute <= @minute {
    expect reply == "Give a time later than 12:{@minute.zero_pad(2)}.\n"
    return none
  }

  // The number is told if no secret that's being kept from the player could change it.
  asked = @stones[at]
  rate = if heat == "" { asked.rate } else { rate_of(heat) }
  arrival = time else @arrival
  rates: List<Int> = if heat != "" or asked.knower == player { [rate] } else { [1, 2, 4] }
  is_time_known = time is not none or player == @lookout or @arrival - @minute <= 3
  arrivals: List<Int> = if is_time_known { [arrival] } else { @unheard_times() }
  drops = @fewest_drops(asked, rate, arrival)
  if rates.any(each => arrivals.any(other => @fewest_drops(asked, each, other) != drops)) {
    expect reply.starts_with("You haven't been told ") and reply.count("\n") == 1
    expect reply.contains("its heat") == (rates.size > 1)
    expect reply.contains("her time") == (arrivals.size > 1)
    guess = [
      "need {at + 1}",
      if rates.size > 1 { "hot" } else { heat },
      if arrivals.size > 1 { @times[2].trim_suffix(".") } else { clock },
    ]
    expect reply.ends_with(". Guess, as in: {guess.filter(part => part != "").join(" ")}.\n")
    @follow_advice(player, reply, asked.word)
    return none
  }

  expect reply == "{asked.word} needs {drops} {if drops == 1 { "drop" } else { "drops" }} now.\n"
  drops
}

// Types the example that a reply ends with, which has to get a number for `word`.
fn Referee.follow_advice(edit self, player: Player, reply: Str, word: Str) {
  example = reply.trim_suffix(".\n").split_text("need ").last() else panic("no example")
  @circle.hear(player, "need {example}")
  expect @circle.take_outbox(player).text.starts_with("{word} needs ")
}

// The announced times at which she wouldn't be heard yet.
fn Referee.unheard_times(self) -> List<Int> {
  earliest = @times[0].trim_prefix("12:").to_int() else panic("no time")
  List.filled_by(6, i => earliest + i).filter(time => time - @minute > 3)
}

// Tries each amount in turn, on a stone that loses `rate` drops a minute.
fn Referee.fewest_drops(self, stone: ModelStone, rate: Int, arrival: Int) -> Int {
  var drops = 0
  loop {
    var water = 0
    for minute in 0..arrival {
      water += if minute == @minute { drops } else { stone.poured.get(minute) else 0 }
      water = max(water - rate, 0)
    }

    if water >= stone.word.size { return drops }
    drops += 1
  }
}

// Returns whether the move should have been made. If not, only its sender hears of it.
fn Referee.submit(edit self, player: Player, line: Str, is_fair: Bool) -> Bool {
  @circle.hear(player, line)
  if is_fair and player == @turns[0] { return true }
  for viewer in @turns {
    expect @circle.take_outbox(viewer).text.count("\n") == if viewer == player { 1 } else { 0 }
  }

  @check_by_looking()
  false
}

fn Referee.leave(edit self, player: Player, how: Departure = :goes_home) {
  @circle.leave(player, how)
  @turns.retain(each => each != player)
  for viewer in @turns { expect @circle.take_outbox(viewer).text.count("\n") == 2 }
  @check_by_looking()
}

// The player may be away, or may be taking over a seat that's still connected.
fn Referee.come_back(edit self, player: Player) {
  @circle.come_back(player)
  was_away = not @turns.has(player)
  for viewer in @turns.filter(each => each != player) {
    expect @circle.take_outbox(viewer).text
      == if was_away { "{player.title} is back.\n" } else { "" }
  }

  if was_away {
    // They go after the nearest player who came before them at noon, and isn't away.
    var at = @order.find(player) else panic("not dealt in")
    while not @turns.has(@order[at]) { at = (at - 1).floor_mod(@order.size) }
    @turns.insert((@turns.find(@order[at]) else panic("away")) + 1, player)
  }

  screen = @circle.take_outbox(player).text
  expect screen.starts_with("You are {player.title}.\n")
  expect words_after("She will pass between ", screen) == @times
  @check_frame(screen, player)
  @check_by_looking()
}

fn Referee.check_by_looking(edit self) {
  for viewer in copy @turns {
    @circle.hear(viewer, "look")
    screen = @circle.take_outbox(viewer).text
    @check_frame(screen, viewer)
  }
}

// Lets a minute pass, or all that are left if the bucket is empty. Each should bring one screen.
fn Referee.pass_time(edit self) {
  var screens = Map<Player, List<Text>>()
  for viewer in @turns {
    screens[viewer] = @circle.take_outbox(viewer).text.split_text("\n12:").map(rest => "12:{rest}")
  }

  first_minute = @minute
  while @minute == first_minute or (@bucket == 0 and @minute < @arrival) {
    @minute += 1
    @turns = @turns[1..] + [@turns[0]]
    for edit stone in @stones { stone.water = max(stone.water - stone.rate, 0) }
    for edit hint in @hints { hint.wet -= 3 }
    @hints.retain(hint => hint.wet > 0)
    for viewer, sent in screens {
      screen = sent[@minute - first_minute]
      if @minute < @arrival { @check_frame(screen, viewer) } else { @check_ending(screen) }
      faces = faces_in(screen)
      for i, edit stone in @stones {
        if faces[i] == "" { stone.poured = Map() }
      }
    }
  }

  for _, sent in screens { expect sent.size == 1 + @minute - first_minute }
}

fn Referee.check_frame(self, screen: Str, viewer: Player) {
  expect words_after("12:{@minute.zero_pad(2)}", screen)[0] == "{@bucket}"
  expect heats_in(screen).map(heat => rate_of(heat))
    == @stones.map(stone => if stone.knower == viewer { stone.rate } else { 0 })
  expect screen.contains("she comes at") == (viewer == @lookout)
  expect not screen.contains("known to") and not screen.contains("knew her time")
  expect screen.contains(" MINUTE") == (@arrival - @minute <= 3)
  expect screen.contains("Your turn") == (viewer == @turns[0] and @bucket > 0)

  faces = faces_in(screen)
  expect faces.count(face => face.contains("/")) <= 1
  for i, stone in @stones {
    if faces[i] != "/".repeat(stone.word.size) { check_face(faces[i], stone) }
  }

  shown = lines_after("On ", screen)
  expect shown.size == @hints.size
  for i, hint in @hints {
    letters = shown[i].strip_prefix("{hint.author.title}'s spare stone:  ") else panic("{shown[i]}")
    start = hint.text.find(letters[0]) else panic("a letter that wasn't written")
    expect letters.size - letters.count(" ") == hint.wet
    for at, letter in letters.bytes { expect letter == ' ' or letter == hint.text[start + at] }
  }
}

fn Referee.check_ending(self, screen: Str) {
  faces = faces_in(screen)
  for i, stone in @stones { check_face(faces[i], stone) }
  reading = List.filled_by(@stones.size, i => faces[i].upper_ascii().pad_end(@stones[i].word.size))
  expect lines_after("She reads: ", screen) == ["\"{reading.join(" ")}\""]
  expect screen.contains("You win.") == @is_all_wet()
  expect screen.contains("It should have read") != @is_all_wet()
  expect screen.contains("\n\n{@reckoning()}") and not screen.contains("spare stone")
}

fn Referee.reckoning(self) -> Text {
  var text = ""
  for i, stone in @stones {
    heat =
      ["cool", "warm", "hot"].first_where(name => rate_of(name) == stone.rate) else panic("heat")
    text.add("{i + 1} {stone.word}, {heat}, known to {stone.knower.title}: {@outcome(stone)}.\n")
  }

  text
    + "{@lookout.title} knew her time. Of {@on_words + @on_hints + @bucket} drops, {@on_words} went "
    + "on words, {@on_hints} on hints, and {@bucket} stayed in the bucket.\n"
}

// Finds what a word needed by trying each amount in turn.
fn Referee.outcome(self, stone: ModelStone) -> Text {
  last = stone.last else return "never brushed"
  var needed = 0
  loop {
    var water = last.found + needed
    for _ in last.minute..@arrival { water = max(water - stone.rate, 0) }
    if water >= stone.word.size { break }
    needed += 1
  }

  if last.told is some(told) { expect told == needed }
  expect (last.drops >= needed) == (stone.water >= stone.word.size)
  drops = if last.drops == 1 { "1 drop" } else { "{last.drops} drops" }
  "{drops} at 12:{last.minute.zero_pad(2)}, needed {needed}"
}

fn Referee.is_all_wet(self) -> Bool { @stones.all(stone => stone.water >= stone.word.size) }

// A letter's first drop makes it legible, and its second makes it a capital.
fn check_face(face: Str, stone: ModelStone) {
  size = stone.word.size
  expect face.size == if stone.water == 0 { 0 } else { size }
  expect face.bytes.count(mark => mark.is_letter()) == min(stone.water, size)
  expect face.bytes.count(mark => mark is 'A'..='Z') == (stone.water - size).clamp(0, size)
  for i, mark in face.upper_ascii().bytes { expect mark == '.' or mark == stone.word[i] }
}

// Waits for the last minutes, and then gives each word what it needs. One word may be a drop short.
fn Referee.finish(edit self, short_word: Int? = none) {
  while @minute < @arrival {
    minutes_left = @arrival - @minute
    next = @stones.size - minutes_left
    var drops = 0
    if 0 <= next <= @begun {
      stone = @stones[next]
      drops = stone.word.size + stone.rate * minutes_left - stone.water
      if short_word == next { drops -= 1 }
    }

    if 1 <= drops <= @bucket { @brush(@turns[0], next, drops) } else { @wait(@turns[0]) }
  }
}

type PlayerCount = Int where 2 <= it <= 4
type Few = Int where 0 <= it <= 40
type ClockMinute = Int where 0 <= it <= 61

const heat_guesses: [Str] = ["", "cool", "warm", "hot"]

type Deed =
  | wait
  | brush(Few)
  | go_over(Few, Few)
  | pour_it_all
  | write(Few)
  | ask(stone: Few, heat: Few, time: ClockMinute?)
  | leave(Departure)
  | come_back(Player)

type Step = in_turn(Deed) | by(Player, Deed)

test "every screen agrees with the rules, whatever the players do" (
  seed: Int,
  player_count: PlayerCount,
  steps: List<Step>,
) {
  var referee = Referee.new(seed, player_count)
  referee.check_by_looking()
  for step in steps {
    if referee.minute == referee.arrival { break }
    (player, deed) = match step {
      :in_turn(deed) => (referee.turns[0], deed)
      :by(player, deed) => (referee.turns[Int(player) % referee.turns.size], deed)
    }

    match deed {
      :wait => referee.wait(player)
      :brush(drops) => referee.brush(player, referee.begun, drops)
      :go_over(stone, drops) => referee.brush(player, stone % 9, drops)
      :pour_it_all => referee.brush(player, 0, referee.bucket)
      :write(size) => referee.write(player, size)
      :ask(stone, heat, time) => _ = referee.ask(player, stone % 9, heat_guesses[heat % 4], time)
      :leave(how) => if referee.turns.size > 1 { referee.leave(player, how) }
      :come_back(who) => referee.come_back(referee.order[Int(who) % player_count])
    }
  }

  referee.finish()
}

test "pooled secrets win with water to spare, and a drop less on any word loses" {
  (seed, player_count) = (each(0..3), each(2, 3, 4))
  var perfect = Referee.new(seed, player_count)
  perfect.finish()
  expect perfect.is_all_wet() and perfect.bucket >= 18

  for word in 0..perfect.stones.size {
    var short = Referee.new(seed, player_count)
    short.finish(short_word: word)
    expect not short.is_all_wet()
  }
}

test "in every minute, each player is told of each stone just what they may know" {
  var referee = Referee.new(each(0..4), each(2, 3))
  drops_at_noon = each(3, 20, 60)
  while referee.minute < referee.arrival {
    for player in copy referee.turns {
      for stone in 0..referee.stones.size {
        for heat in heat_guesses { _ = referee.ask(player, stone, heat) }
        _ = referee.ask(player, stone, time: referee.minute + 2)
      }
    }

    drops = if referee.minute == 0 { drops_at_noon } else { 2 }
    referee.brush(referee.turns[0], referee.minute % 3, min(drops, referee.bucket))
  }
}

test "several hints dry side by side, through a brush, a leaving and an empty bucket" {
  var referee = Referee.new(each(0..3), 4)
  for size in [40, 25, 20] { referee.write(referee.turns[0], size) }
  referee.brush(referee.turns[0], 0, 12)
  referee.leave(referee.hints[0].author)
  expect referee.hints.size == 3
  referee.brush(referee.turns[0], 1, referee.bucket)
  expect referee.minute == referee.arrival
}

test "any two of four can be cut off and come back, a move apart" {
  (one, other) = (each(Player.all), each(Player.all))
  if one == other { return }
  var referee = Referee.new(0, 4)
  for player in [one, other] { referee.leave(player, :cut_off) }
  for player in [one, other] {
    referee.write(referee.turns[0], 12)
    referee.come_back(player)
  }

  referee.finish()
}
