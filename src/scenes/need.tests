// Asking what a word needs.
import tasks
import server/scenarios { checkpoint, wait }
import /test/reading { KnownStone, heats_in, lines_after, tells_her_time, verse_in }
import ../main { with_server }
import ./helpers {
  Friend, deal, deal_again, drops_needed, gather, is_about, lose, meet, play_out, rate_of, receive,
  secrets_of, send, the_same, time_of_doze,
}

const how_to_ask = "Ask like this: need 2, or need 2 hot 12:20.\n"

fn needs(word: Str, drops: Int) -> Text { "{word} needs {drops} drops now.\n" }

// The one who knows her time, and then the others.
fn lookout_first(friends: [Friend]) -> List<Friend> {
  friends.sorted_by(friend => not tells_her_time(friend.opening))
}

fn first_stone_known_to(friend: Friend) -> Size {
  heats_in(friend.opening).find_where(heat => heat != "?") else panic("no stone is theirs")
}

fn pass_turn(holder: Friend, next: Friend) {
  _ = send(holder.name, "wait")
  expect receive(next.name).contains("Your turn")
}

// Four friends at 12:09, in a deal where she comes after 12:12, and the one who knows that doesn't
// know stone 5.
fn four_at_nine_past() -> List<Friend> {
  var friends = gather(4), secrets = secrets_of(friends)
  while secrets.arrival == 12 or secrets.stones[4].knower == secrets.lookout {
    friends = deal_again(friends)
    secrets = secrets_of(friends)
  }

  for minute in 0..9 { _ = send(friends[minute % 4].name, "wait") }
  for friend in friends { _ = receive(friend.name) }
  friends
}

test "the lookout is told what their own stone needs, and nothing changes" with scenarios {
  with_server(() => {
    friends = deal(meet(2), each("start", "start afternoon"))
    secrets = secrets_of(friends)
    [lookout, partner] = lookout_first(friends) else panic("not two")
    at = first_stone_known_to(lookout)
    word = secrets.stones[at].word
    looks = friends.map(friend => send(friend.name, "look"))
    for name in ["{at + 1}", word.lower_ascii()] {
      expect send(lookout.name, "need {name}") == needs(word, drops_needed(secrets, at, 0))
    }

    expect receive(partner.name) == ""
    expect friends.map(friend => send(friend.name, "look")) == looks
  })
}

test "anyone can ask what if, about any word, and the water on it is counted" with scenarios {
  with_server(() => {
    friends = gather(2)
    [first, _, _, _, _, last] = verse_in(friends[0].opening) else panic("not six")
    for friend in friends {
      expect send(friend.name, "need 1 hot 12:10") == needs(first, first.size + 40)
      expect send(friend.name, "need 1 cool 12:01") == needs(first, first.size + 1)
      expect send(friend.name, "NEED  6  Hot  12:59") == needs(last, last.size + 236)
    }

    _ = send(friends[0].name, "brush 12")
    _ = receive(friends[1].name)
    for friend in friends {
      expect send(friend.name, "need 1 warm 12:09") == needs(first, first.size + 6)
      expect send(friend.name, "need 1 hot 12:09") == needs(first, first.size + 24)
      expect send(friend.name, "need 1 cool 12:02") == needs(first, 0)
    }
  })
}

test "each player's own secret is taken as it really is, and a partner's has to be guessed"
    with scenarios {
  with_server(() => {
    friends = gather(2)
    secrets = secrets_of(friends)
    [lookout, partner] = lookout_first(friends) else panic("not two")
    stone = secrets.stones[first_stone_known_to(partner)]
    word = stone.word
    expect send(partner.name, "need {word} 12:10") == needs(word, word.size + rate_of(stone) * 10)
    expect send(lookout.name, "need {word} warm") == needs(word, word.size + 2 * secrets.arrival)
    expect send(partner.name, "need {word} warm").starts_with("You haven't been told her time.")
    expect send(lookout.name, "need {word} 12:10").starts_with("You haven't been told its heat.")
  })
}

test "the guess that need suggests is about my stone, and gets a number" with scenarios {
  with_server(() => {
    friends = lookout_first(four_at_nine_past())
    secrets = secrets_of(friends)
    KnownStone { word, knower, .. } = secrets.stones[4]
    asker = friends[1..].first_where(friend => friend != friends[knower]) else panic("who")
    for (friend, question, untold, guess, drying) in [
      (asker, "5", "its heat or her time", "need 5 hot 12:17", 32),
      (asker, word[..], "its heat or her time", "need 5 hot 12:17", 32),
      (asker, "5 warm", "her time", "need 5 warm 12:17", 16),
      (asker, "5 12:11", "its heat", "need 5 hot 12:11", 8),
      (friends[0], "5", "its heat", "need 5 hot", 4 * (secrets.arrival - 9)),
    ] {
      expect send(friend.name, "need {question}")
        == "You haven't been told {untold}. Guess, as in: {guess}.\n"
      expect send(friend.name, guess) == needs(word, word.size + drying)
    }
  })
}

test "a word that's a drop short needs 1 drop, and the reckoning agrees" with scenarios {
  with_server(() => {
    var friends = gather(2)
    while first_stone_known_to(lookout_first(friends)[0]) != 0 { friends = deal_again(friends) }

    secrets = secrets_of(friends)
    word = secrets.stones[0].word
    [lookout, partner] = lookout_first(friends) else panic("not two")
    if friends[0] == partner { pass_turn(partner, lookout) }
    drops = drops_needed(secrets, 0, if friends[0] == partner { 1 } else { 0 })
    expect send(lookout.name, "need") == needs(word, drops)
    _ = send(lookout.name, "brush {drops - 1}")
    pass_turn(partner, lookout)
    expect send(lookout.name, "need 1") == "{word} needs 1 drop now.\n"
    _ = send(lookout.name, "brush 1 1")
    expect send(lookout.name, "need 1") == needs(word, 0)

    ending = the_same(play_out([partner, lookout], []))
    expect ending.contains("She reads: \"{word} ")
    expect lines_after("1 {word}, ", ending)[0].ends_with("needed 1.")
  })
}

test "a question that makes no sense is told how to ask" with scenarios {
  with_server(() => {
    friends = gather(2)
    for friend in friends {
      for rest in [
        "7", "zebra", "1 tepid", "1 12:09 hot", "7 hot 12:00", "1 hot 12:60", "1 hot 9",
      ] {
        expect send(friend.name, "need {rest}") == how_to_ask
      }

      expect send(friend.name, "need 1 hot 12:00") == "Give a time later than 12:00.\n"
    }

    for minute in 0..6 { _ = send(friends[minute % 2].name, "brush 1") }
    expect receive(friends[0].name).contains("12:06   ")
    for friend in friends { expect send(friend.name, "need") == how_to_ask }
  })
}

test "a time that has gone by is told so, and the example of how to ask still works"
    with scenarios {
  with_server(() => {
    friends = four_at_nine_past()
    word = secrets_of(friends).stones[1].word
    for friend in friends {
      for line in ["need 2 hot 12:09", "need 2 12:00"] {
        expect send(friend.name, line) == "Give a time later than 12:09.\n"
      }

      for line in ["need 9 12:00", "need zebra", "need 1 hot 12:60"] {
        expect send(friend.name, line) == how_to_ask
      }

      expect send(friend.name, "need 2 hot 12:20") == needs(word, word.size + 44)
    }
  })
}

test "without a verse, need is answered as wait is" with scenarios {
  with_server(() => {
    _ = receive("visitor")
    friends = meet(2)
    if each(false, true) { _ = lose(deal(friends, "start afternoon")) }
    for name in ["visitor", friends[1].name] {
      for line in ["need", "need 2 hot 12:09", "need zebra 12:00"] {
        expect send(name, line) == send(name, "wait")
      }
    }

    expect send(friends[1].name, "need 1 tepid") == how_to_ask
  })
}

test "asking doesn't keep the brush" with scenarios {
  with_server(turn_limit: 2, () => {
    [a, b] = gather(2) else panic("not two")
    word = verse_in(a.opening)[0]
    for i in 0..4 {
      wait(Duration.from_ms(max(a.noon + 250 + 500 * i - checkpoint().at, 0)))
      expect send(a.name, "need 1 hot 12:10", patience: 100ms) == needs(word, word.size + 40)
    }

    expect is_about(time_of_doze(a.name) - a.noon, 2s)
    expect receive(b.name).starts_with("{a.title} is cut off.\nYour turn")
  })
}

test "a question that meets a move is answered for the minute that the asker was last shown"
    with scenarios {
  with_server(() => {
    [a, b] = gather(2) else panic("not two")
    word = verse_in(a.opening)[0]
    lines = [(a.name, "brush 12"), (b.name, "need 1 warm 12:09")]
    replies = simulate(only: [], () => tasks.map(lines, ((name, line)) => send(name, line)))
    expect not replies[0].contains("needs") and replies[1].count("needs") == 1
    expect replies[1].starts_with(needs(word, word.size + 18))
      or replies[1].ends_with(needs(word, word.size + 6))
  })
}
