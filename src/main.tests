// These tests run the real main on a simulated network and clock.
import tasks
import server/scenarios { checkpoint, close, run_command, send_sigterm, wait, write_bytes }
import /test/reading {
  KnownStone, drops_at, heats_in, lines_after, tells_her_time, token_in, verse_in,
}
import ./scenes/helpers {
  Friend, deal, drops_needed, gather, is_about, lose, meet, perfect_play, play_out, rate_of,
  receive, rejoin, secrets_of, send, the_same, time_of_doze, win,
}

// `turn_limit` is in seconds. Without one, the server goes by its default.
pub fn with_server(turn_limit: Int? = none, scenario: fn()) {
  var settings: List<Text> = ["--listen", "127.0.0.1:8090"]
  if turn_limit is some(seconds) { settings += ["--turn-limit", "{seconds}"] }
  scenarios.run(main, settings: settings, scenario)
}

test "a shutdown says goodbye, and doesn't wait for a player" with scenarios {
  with_server(() => {
    _ = send("a", "join")
    since = checkpoint()
    send_sigterm()
    expect since.exit_codes() == [0]
    expect checkpoint().at - since.at < 1000
    expect receive("a") == "The park is closing.\n"
  })
}

test "a turn limit is a whole number of seconds, from 1 to 86,400" with scenarios {
  scenarios.run(main, autostart: false, () => {
    for limit in ["0", "86401", "soon", "-1", "1.5", "2s", ""] {
      expect run_command("--listen 127.0.0.1:8090 --turn-limit '{limit}'").exit_code == 2
    }
  })

  for limit in [1, 86_400] {
    with_server(turn_limit: limit, () => { expect send("a", "help").contains("time limit") })
  }
}

// The reckoning of a verse in which no word but the first was brushed.
fn reckoning_for(friends: [Friend], first_outcome: Str, on_words: Int, on_hints: Int) -> Text {
  secrets = secrets_of(friends)
  bucket = drops_at("12:00", friends[0].opening)
  var text = ""
  for i, stone in secrets.stones {
    text.add("{i + 1} {stone.word}, {stone.heat}, known to {friends[stone.knower].title}: ")
    text.add("{if i == 0 { first_outcome } else { "never brushed" }}.\n")
  }

  text
    + "{friends[secrets.lookout].title} knew her time. Of {bucket} drops, {on_words} went on words, "
    + "{on_hints} on hints, and {bucket - on_words - on_hints} stayed in the bucket.\n"
}

test "the reckoning tells both players every secret, and what the first word needed"
    with scenarios {
  with_server(() => {
    friends = gather(2)
    secrets = secrets_of(friends)
    [one, other] = play_out(friends, ["brush 1"]) else panic("not two")
    reckoning =
      reckoning_for(friends, "1 drop at 12:00, needed {drops_needed(secrets, 0, 0)}", 1, 0)
    expect one.ends_with("\n\n{reckoning}\nHere: Heron, Carp. Type start when you're ready.\n")
    expect one == other and not one.contains("Afternoon")
  })
}

test "the reckoning counts the water already on a stone, and doesn't show a hint" with scenarios {
  with_server(() => {
    friends = gather(2)
    secrets = secrets_of(friends)
    outcome = "5 drops at 12:01, needed {max(drops_needed(secrets, 0, 0) - 20, 0)}"
    for ending in play_out(friends, ["brush 20", "brush 1 5", "write THIRD IS HOT"]) {
      expect ending.contains("\n\n{reckoning_for(friends, outcome, 25, 10)}")
      expect not ending.contains("THIRD") and not ending.contains("spare stone")
    }
  })
}

fn standing(stage: Int, misses: Int, score: Int) -> Text {
  "\nAfternoon: stage {stage} of 5, misses {misses} of 3, score {score}.\n"
}

test "five perfect verses win an afternoon, and the next is a single verse" with scenarios {
  with_server(() => {
    var friends = meet(2), score = 0, verses = Set<Text>()
    for wins, least in [30, 24, 18, 12, 6] {
      friends = deal(friends, if wins == 0 { "start afternoon" } else { "start" })
      for friend in friends { expect friend.opening.contains(standing(wins + 1, 0, score)) }
      expect verses.add(verse_in(friends[0].opening).join(" "))

      (ending, spare) = win(friends)
      expect least <= spare <= least + 9
      score += spare
      if wins < 4 {
        expect ending.contains("in the bucket.{standing(wins + 2, 0, score)}")
      } else {
        expect ending.contains("~\n\nThe afternoon is over: won 5, missed 0, score {score}.\n")
        expect not ending.contains("Afternoon")
      }
    }

    friends = deal(friends)
    (ending, spare) = win(friends)
    expect 18 <= spare <= 27
    expect not (friends[0].opening + ending).lower_ascii().contains("afternoon")
  })
}

test "three misses end an afternoon at the stage where it began" with scenarios {
  with_server(() => {
    var friends = meet(3)
    for misses in 1..=3 {
      friends = deal(friends, if misses == 1 { "start afternoon" } else { "start" })
      expect 40 <= perfect_play(friends).1 <= 49
      expect lose(friends).contains(
        if misses < 3 {
          standing(1, misses, 0)
        } else {
          "\nThe afternoon is over: won 0, missed 3, score 0.\n"
        }
      )
    }
  })
}

test "an afternoon goes on as friends join, are cut off and quit" with scenarios {
  with_server(() => {
    two = deal(meet(2), "start afternoon")
    (_, score) = win(two)
    welcome = send("third", "join")
    expect welcome.contains(standing(2, 0, score))
    for friend in two { _ = receive(friend.name) }
    expect send("third", "start afternoon") == "An afternoon is under way. Type start to go on.\n"
    for friend in two { expect receive(friend.name) == "" }

    three = deal(two + [Friend { name: "third", title: "Cricket", token: token_in(welcome) }])
    expect secrets_of(three).stones.size == 7 and 32 <= perfect_play(three).1 <= 41
    close(three[0].name)
    expect rejoin("new", three[0].token).contains(standing(2, 0, score))

    for friend in three[1..] { _ = send(friend.name, "quit") }
    ending = play_out([Friend { ..three[0], name: "new" }], [])[0]
    for friend in three { expect ending.contains("known to {friend.title}: ") }
    expect ending.contains("in the bucket.{standing(2, 1, score)}")
  })
}

test "an afternoon takes two, and can't begin in the middle of a verse" with scenarios {
  with_server(() => {
    _ = send("a", "join")
    expect send("a", "start afternoon") == "It takes at least two.\n"
    seen = send("b", "join") + send("a", "start")
    expect seen.contains("The verse: ") and not seen.contains("Afternoon")
    expect send("a", "start afternoon") == "You've started already.\n"
  })
}

test "an afternoon is gone when nobody is left, and was never another place's" with scenarios {
  with_server(() => {
    friends = deal(meet(2), "start afternoon")
    _ = win(friends)
    if each(true, false) { _ = deal(friends) }
    elsewhere = send("x", "join pond") + send("y", "join pond") + send("x", "start")
    expect elsewhere.contains("The verse: ") and not elsewhere.contains("Afternoon")

    for friend in friends { close(friend.name) }
    wait(1s)
    for name in ["c", "d"] { expect not send(name, "join").contains("Afternoon") }
    expect send("c", "start afternoon").contains(standing(1, 0, 0))
  })
}

test "of two who start an afternoon at once, only one begins it" with scenarios {
  with_server(() => {
    friends = meet(2)
    replies =
      simulate(only: [], () => tasks.map(friends, friend => send(friend.name, "start afternoon")))
    for reply in replies { expect reply.count(standing(1, 0, 0)) == 1 }
    expect replies.count(reply => reply.contains("You've started already.")) == 1
  })
}

test "a verse counts once if its last move meets a hang-up, a quit and a return" with scenarios {
  with_server(() => {
    [a, b, c, d] = deal(meet(4), "start afternoon") else panic("not four")
    _ = receive("new")
    _ = simulate(only: [], () => tasks.map_index(4, i => {
      match i {
        0 => _ = write_bytes(a.name, "brush {drops_at("12:00", a.opening)}\n", 0s)
        1 => close(b.name)
        2 => _ = send(c.name, "quit")
        else => _ = send("new", "rejoin {d.token}")
      }
    }))

    seen = receive(a.name)
    expect seen.count("knew her time") == 1 and seen.count(standing(1, 1, 0)) == 1
    _ = receive("new")
    again = send("new", "look").cut_text("Here: ").0
    expect again.contains("SHE IS HERE")
      and again.contains(standing(1, 1, 0))
      and seen.contains(again)
  })
}

// The one who knows her time, and then the others.
fn lookout_first(friends: [Friend]) -> List<Friend> {
  friends.sorted_by(friend => not tells_her_time(friend.opening))
}

fn first_stone_known_to(friend: Friend) -> Size {
  heats_in(friend.opening).find_where(heat => heat != "?") else panic("no stone is theirs")
}

fn needs(word: Str, drops: Int) -> Text { "{word} needs {drops} drops now.\n" }

test "the lookout is told what their own stone needs, and nothing changes" with scenarios {
  with_server(() => {
    friends = deal(meet(2), each("start", "start afternoon"))
    secrets = secrets_of(friends)
    [lookout, partner] = lookout_first(friends) else panic("not two")
    at = first_stone_known_to(lookout)
    word = secrets.stones[at].word
    looks = friends.map(friend => send(friend.name, "look"))
    for name in ["{at + 1}", word.lower_ascii()] {
      expect send(lookout.name, "need {name}") == needs(word, drops_needed(secrets, at, 0))
    }

    expect receive(partner.name) == ""
    expect friends.map(friend => send(friend.name, "look")) == looks
  })
}

test "anyone can ask what if, about any word, and the water on it is counted" with scenarios {
  with_server(() => {
    friends = gather(2)
    [first, _, _, _, _, last] = verse_in(friends[0].opening) else panic("not six")
    for friend in friends {
      expect send(friend.name, "need 1 hot 12:10") == needs(first, first.size + 40)
      expect send(friend.name, "need 1 cool 12:01") == needs(first, first.size + 1)
      expect send(friend.name, "NEED  6  Hot  12:59") == needs(last, last.size + 236)
    }

    _ = send(friends[0].name, "brush 12")
    _ = receive(friends[1].name)
    for friend in friends {
      expect send(friend.name, "need 1 warm 12:09") == needs(first, first.size + 6)
      expect send(friend.name, "need 1 hot 12:09") == needs(first, first.size + 24)
      expect send(friend.name, "need 1 cool 12:02") == needs(first, 0)
    }
  })
}

test "each player's own secret is taken as it really is, and a partner's has to be guessed"
    with scenarios {
  with_server(() => {
    friends = gather(2)
    secrets = secrets_of(friends)
    [lookout, partner] = lookout_first(friends) else panic("not two")
    stone = secrets.stones[first_stone_known_to(partner)]
    word = stone.word
    expect send(partner.name, "need {word} 12:10") == needs(word, word.size + rate_of(stone) * 10)
    expect send(lookout.name, "need {word} warm") == needs(word, word.size + 2 * secrets.arrival)
    expect send(partner.name, "need {word} warm").starts_with("You haven't been told her time.")
    expect send(lookout.name, "need {word} 12:10").starts_with("You haven't been told its heat.")
  })
}

fn pass_turn(holder: Friend, next: Friend) {
  _ = send(holder.name, "wait")
  expect receive(next.name).contains("Your turn")
}

test "a word that's a drop short needs 1 drop, and the reckoning agrees" with scenarios {
  with_server(() => {
    var friends = gather(2)
    while first_stone_known_to(lookout_first(friends)[0]) != 0 {
      _ = lose(friends)
      friends = deal(friends)
    }

    secrets = secrets_of(friends)
    word = secrets.stones[0].word
    [lookout, partner] = lookout_first(friends) else panic("not two")
    if friends[0] == partner { pass_turn(partner, lookout) }
    drops = drops_needed(secrets, 0, if friends[0] == partner { 1 } else { 0 })
    expect send(lookout.name, "need") == needs(word, drops)
    _ = send(lookout.name, "brush {drops - 1}")
    pass_turn(partner, lookout)
    expect send(lookout.name, "need 1") == "{word} needs 1 drop now.\n"
    _ = send(lookout.name, "brush 1 1")
    expect send(lookout.name, "need 1") == needs(word, 0)

    ending = the_same(play_out([partner, lookout], []))
    expect ending.contains("She reads: \"{word} ")
    expect lines_after("1 {word}, ", ending)[0].ends_with("needed 1.")
  })
}

const how_to_ask = "Ask like this: need 2, or need 2 hot 12:20.\n"

test "a question that makes no sense is told how to ask" with scenarios {
  with_server(() => {
    friends = gather(2)
    for friend in friends {
      for rest in [
        "7", "zebra", "1 tepid", "1 12:09 hot", "7 hot 12:00", "1 hot 12:60", "1 hot 9",
      ] {
        expect send(friend.name, "need {rest}") == how_to_ask
      }

      expect send(friend.name, "need 1 hot 12:00") == "Give a time later than 12:00.\n"
    }

    for minute in 0..6 { _ = send(friends[minute % 2].name, "brush 1") }
    expect receive(friends[0].name).contains("12:06   ")
    for friend in friends { expect send(friend.name, "need") == how_to_ask }
  })
}

test "without a verse, need is answered as wait is" with scenarios {
  with_server(() => {
    _ = receive("visitor")
    friends = meet(2)
    if each(false, true) { _ = lose(deal(friends, "start afternoon")) }
    for name in ["visitor", friends[1].name] {
      for line in ["need", "need 2 hot 12:09", "need zebra 12:00"] {
        expect send(name, line) == send(name, "wait")
      }
    }

    expect send(friends[1].name, "need 1 tepid") == how_to_ask
  })
}

test "asking doesn't keep the brush" with scenarios {
  with_server(turn_limit: 2, () => {
    [a, b] = gather(2) else panic("not two")
    word = verse_in(a.opening)[0]
    for i in 0..4 {
      wait(Duration.from_ms(max(a.noon + 250 + 500 * i - checkpoint().at, 0)))
      expect send(a.name, "need 1 hot 12:10", patience: 100ms) == needs(word, word.size + 40)
    }

    expect is_about(time_of_doze(a.name) - a.noon, 2s)
    expect receive(b.name).starts_with("{a.title} is cut off.\nYour turn")
  })
}

test "a question that meets a move is answered for the minute that the asker was last shown"
    with scenarios {
  with_server(() => {
    [a, b] = gather(2) else panic("not two")
    word = verse_in(a.opening)[0]
    lines = [(a.name, "brush 12"), (b.name, "need 1 warm 12:09")]
    replies = simulate(only: [], () => tasks.map(lines, ((name, line)) => send(name, line)))
    expect not replies[0].contains("needs") and replies[1].count("needs") == 1
    expect replies[1].starts_with(needs(word, word.size + 18))
      or replies[1].ends_with(needs(word, word.size + 6))
  })
}

// Waits until she has passed. Returns what each player was sent for her minute, from its clock on.
fn wait_for_her(friends: [Friend]) -> Text {
  clock = "12:{secrets_of(friends).arrival.zero_pad(2)}"
  "\n{clock}\n        ~ SHE IS HERE{the_same(play_out(friends, []))}"
}

test "look and rejoin show the latest ending, until a verse starts or everyone has gone"
    with scenarios {
  with_server(() => {
    var friends = meet(2)
    first = wait_for_her(deal(friends, "start afternoon"))
    expect first.count(standing(1, 1, 0)) == 1
    expect rejoin("second", friends[1].token) == "You are Carp.\n{first}"
    for name in [friends[0].name, "second"] {
      expect receive(name) == ""
      expect send(name, "look") == first
    }

    friends[1].name = "second"
    var dealt = deal(friends)
    seen = rejoin("third", friends[1].token) + send("third", "look")
    expect seen.count("12:00   ") == 2 and not seen.contains("SHE IS HERE")

    friends[1].name = "third"
    for edit friend in dealt {
      if friend.title == "Carp" { friend.name = "third" }
    }

    _ = wait_for_her(dealt)
    last = wait_for_her(deal(friends))
    expect last.contains("\nThe afternoon is over: won 0, missed 3, score 0.\n")
    for friend in friends { expect send(friend.name, "look") == last }

    for friend in friends { _ = send(friend.name, "quit") }
    _ = send("stranger", "join")
    expect send("stranger", "look") == "Here: Heron. Waiting for a friend.\n"
  })
}

// Four friends at 12:09, in a deal where she comes after 12:12, and the one who knows that doesn't
// know stone 5.
fn four_at_nine_past() -> List<Friend> {
  var friends = gather(4), secrets = secrets_of(friends)
  while secrets.arrival == 12 or secrets.stones[4].knower == secrets.lookout {
    _ = lose(friends)
    friends = deal(friends)
    secrets = secrets_of(friends)
  }

  for minute in 0..9 { _ = send(friends[minute % 4].name, "wait") }
  for friend in friends { _ = receive(friend.name) }
  friends
}

test "the guess that need suggests is about my stone, and gets a number" with scenarios {
  with_server(() => {
    friends = lookout_first(four_at_nine_past())
    secrets = secrets_of(friends)
    KnownStone { word, knower, .. } = secrets.stones[4]
    asker = friends[1..].first_where(friend => friend != friends[knower]) else panic("who")
    for (friend, question, untold, guess, drying) in [
      (asker, "5", "its heat or her time", "need 5 hot 12:17", 32),
      (asker, word[..], "its heat or her time", "need 5 hot 12:17", 32),
      (asker, "5 warm", "her time", "need 5 warm 12:17", 16),
      (asker, "5 12:11", "its heat", "need 5 hot 12:11", 8),
      (friends[0], "5", "its heat", "need 5 hot", 4 * (secrets.arrival - 9)),
    ] {
      expect send(friend.name, "need {question}")
        == "You haven't been told {untold}. Guess, as in: {guess}.\n"
      expect send(friend.name, guess) == needs(word, word.size + drying)
    }
  })
}

test "a time that has gone by is told so, and the example of how to ask still works"
    with scenarios {
  with_server(() => {
    friends = four_at_nine_past()
    word = secrets_of(friends).stones[1].word
    for friend in friends {
      for line in ["need 2 hot 12:09", "need 2 12:00"] {
        expect send(friend.name, line) == "Give a time later than 12:09.\n"
      }

      for line in ["need 9 12:00", "need zebra", "need 1 hot 12:60"] {
        expect send(friend.name, line) == how_to_ask
      }

      expect send(friend.name, "need 2 hot 12:20") == needs(word, word.size + 44)
    }
  })
}
