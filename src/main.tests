// These tests run the real main on a simulated network and clock.
import tasks
import server/scenarios { checkpoint, close, run_command, send_sigterm, wait, write_bytes }
import /test/reading { drops_at, token_in, verse_in }
import ./scenes/helpers {
  Friend, deal, drops_needed, gather, lose, meet, perfect_play, play_out, receive, rejoin,
  secrets_of, send, the_same, win,
}

// `turn_limit` is in seconds. Without one, the server goes by its default.
pub fn with_server(turn_limit: Int? = none, scenario: fn()) {
  var settings: List<Text> = ["--listen", "127.0.0.1:8090"]
  if turn_limit is some(seconds) { settings += ["--turn-limit", "{seconds}"] }
  scenarios.run(main, settings: settings, scenario)
}

test "a shutdown says goodbye, and doesn't wait for a player" with scenarios {
  with_server(() => {
    _ = send("a", "join")
    since = checkpoint()
    send_sigterm()
    expect since.exit_codes() == [0]
    expect checkpoint().at - since.at < 1000
    expect receive("a") == "The park is closing.\n"
  })
}

test "a turn limit is a whole number of seconds, from 1 to 86,400" with scenarios {
  scenarios.run(main, autostart: false, () => {
    for limit in ["0", "86401", "soon", "-1", "1.5", "2s", ""] {
      expect run_command("--listen 127.0.0.1:8090 --turn-limit '{limit}'").exit_code == 2
    }
  })

  for limit in [1, 86_400] {
    with_server(turn_limit: limit, () => { expect send("a", "help").contains("time limit") })
  }
}

// The reckoning of a verse in which no word but the first was brushed.
fn reckoning_for(friends: [Friend], first_outcome: Str, on_words: Int, on_hints: Int) -> Text {
  secrets = secrets_of(friends)
  bucket = drops_at("12:00", friends[0].opening)
  var text = ""
  for i, stone in secrets.stones {
    text.add("{i + 1} {stone.word}, {stone.heat}, known to {friends[stone.knower].title}: ")
    text.add("{if i == 0 { first_outcome } else { "never brushed" }}.\n")
  }

  text
    + "{friends[secrets.lookout].title} knew her time. Of {bucket} drops, {on_words} went on words, "
    + "{on_hints} on hints, and {bucket - on_words - on_hints} stayed in the bucket.\n"
}

test "the reckoning tells both players every secret, and what the first word needed"
    with scenarios {
  with_server(() => {
    friends = gather(2)
    secrets = secrets_of(friends)
    [one, other] = play_out(friends, ["brush 1"]) else panic("not two")
    reckoning =
      reckoning_for(friends, "1 drop at 12:00, needed {drops_needed(secrets, 0, 0)}", 1, 0)
    expect one.ends_with("\n\n{reckoning}\nHere: Heron, Carp. Type start when you're ready.\n")
    expect one == other and not one.contains("Afternoon")
  })
}

test "the reckoning counts the water already on a stone, and doesn't show a hint" with scenarios {
  with_server(() => {
    friends = gather(2)
    secrets = secrets_of(friends)
    outcome = "5 drops at 12:01, needed {max(drops_needed(secrets, 0, 0) - 20, 0)}"
    for ending in play_out(friends, ["brush 20", "brush 1 5", "write THIRD IS HOT"]) {
      expect ending.contains("\n\n{reckoning_for(friends, outcome, 25, 10)}")
      expect not ending.contains("THIRD") and not ending.contains("spare stone")
    }
  })
}

fn standing(stage: Int, misses: Int, score: Int) -> Text {
  "\nAfternoon: stage {stage} of 5, misses {misses} of 3, score {score}.\n"
}

test "five perfect verses win an afternoon, and the next is a single verse" with scenarios {
  with_server(() => {
    var friends = meet(2), score = 0, verses = Set<Text>()
    for wins, least in [30, 24, 18, 12, 6] {
      friends = deal(friends, if wins == 0 { "start afternoon" } else { "start" })
      for friend in friends { expect friend.opening.contains(standing(wins + 1, 0, score)) }
      expect verses.add(verse_in(friends[0].opening).join(" "))

      (ending, spare) = win(friends)
      expect least <= spare <= least + 9
      score += spare
      if wins < 4 {
        expect ending.contains("in the bucket.{standing(wins + 2, 0, score)}")
      } else {
        expect ending.contains("~\n\nThe afternoon is over: won 5, missed 0, score {score}.\n")
        expect not ending.contains("Afternoon")
      }
    }

    friends = deal(friends)
    (ending, spare) = win(friends)
    expect 18 <= spare <= 27
    expect not (friends[0].opening + ending).lower_ascii().contains("afternoon")
  })
}

test "three misses end an afternoon at the stage where it began" with scenarios {
  with_server(() => {
    var friends = meet(3)
    for misses in 1..=3 {
      friends = deal(friends, if misses == 1 { "start afternoon" } else { "start" })
      expect 40 <= perfect_play(friends).1 <= 49
      expect lose(friends).contains(
        if misses < 3 {
          standing(1, misses, 0)
        } else {
          "\nThe afternoon is over: won 0, missed 3, score 0.\n"
        }
      )
    }
  })
}

test "an afternoon goes on as friends join, are cut off and quit" with scenarios {
  with_server(() => {
    two = deal(meet(2), "start afternoon")
    (_, score) = win(two)
    welcome = send("third", "join")
    expect welcome.contains(standing(2, 0, score))
    for friend in two { _ = receive(friend.name) }
    expect send("third", "start afternoon") == "An afternoon is under way. Type start to go on.\n"
    for friend in two { expect receive(friend.name) == "" }

    three = deal(two + [Friend { name: "third", title: "Cricket", token: token_in(welcome) }])
    expect secrets_of(three).stones.size == 7 and 32 <= perfect_play(three).1 <= 41
    close(three[0].name)
    expect rejoin("new", three[0].token).contains(standing(2, 0, score))

    for friend in three[1..] { _ = send(friend.name, "quit") }
    ending = play_out([Friend { ..three[0], name: "new" }], [])[0]
    for friend in three { expect ending.contains("known to {friend.title}: ") }
    expect ending.contains("in the bucket.{standing(2, 1, score)}")
  })
}

test "an afternoon takes two, and can't begin in the middle of a verse" with scenarios {
  with_server(() => {
    _ = send("a", "join")
    expect send("a", "start afternoon") == "It takes at least two.\n"
    seen = send("b", "join") + send("a", "start")
    expect seen.contains("The verse: ") and not seen.contains("Afternoon")
    expect send("a", "start afternoon") == "You've started already.\n"
  })
}

test "an afternoon is gone when nobody is left, and was never another place's" with scenarios {
  with_server(() => {
    friends = deal(meet(2), "start afternoon")
    _ = win(friends)
    if each(true, false) { _ = deal(friends) }
    elsewhere = send("x", "join pond") + send("y", "join pond") + send("x", "start")
    expect elsewhere.contains("The verse: ") and not elsewhere.contains("Afternoon")

    for friend in friends { close(friend.name) }
    wait(1s)
    for name in ["c", "d"] { expect not send(name, "join").contains("Afternoon") }
    expect send("c", "start afternoon").contains(standing(1, 0, 0))
  })
}

test "of two who start an afternoon at once, only one begins it" with scenarios {
  with_server(() => {
    friends = meet(2)
    replies =
      simulate(only: [], () => tasks.map(friends, friend => send(friend.name, "start afternoon")))
    for reply in replies { expect reply.count(standing(1, 0, 0)) == 1 }
    expect replies.count(reply => reply.contains("You've started already.")) == 1
  })
}

test "a verse counts once if its last move meets a hang-up, a quit and a return" with scenarios {
  with_server(() => {
    [a, b, c, d] = deal(meet(4), "start afternoon") else panic("not four")
    _ = receive("new")
    _ = simulate(only: [], () => tasks.map_index(4, i => {
      match i {
        0 => _ = write_bytes(a.name, "brush {drops_at("12:00", a.opening)}\n", 0s)
        1 => close(b.name)
        2 => _ = send(c.name, "quit")
        else => _ = send("new", "rejoin {d.token}")
      }
    }))

    seen = receive(a.name)
    expect seen.count("knew her time") == 1 and seen.count(standing(1, 1, 0)) == 1
    _ = receive("new")
    again = send("new", "look").cut_text("Here: ").0
    expect again.contains("SHE IS HERE")
      and again.contains(standing(1, 1, 0))
      and seen.contains(again)
  })
}

// Waits until she has passed. Returns what each player was sent for her minute, from its clock on.
fn wait_for_her(friends: [Friend]) -> Text {
  clock = "12:{secrets_of(friends).arrival.zero_pad(2)}"
  "\n{clock}\n        ~ SHE IS HERE{the_same(play_out(friends, []))}"
}

test "look and rejoin show the latest ending, until a verse starts or everyone has gone"
    with scenarios {
  with_server(() => {
    var friends = meet(2)
    first = wait_for_her(deal(friends, "start afternoon"))
    expect first.count(standing(1, 1, 0)) == 1
    expect rejoin("second", friends[1].token) == "You are Carp.\n{first}"
    for name in [friends[0].name, "second"] {
      expect receive(name) == ""
      expect send(name, "look") == first
    }

    friends[1].name = "second"
    var dealt = deal(friends)
    seen = rejoin("third", friends[1].token) + send("third", "look")
    expect seen.count("12:00   ") == 2 and not seen.contains("SHE IS HERE")

    friends[1].name = "third"
    for edit friend in dealt {
      if friend.title == "Carp" { friend.name = "third" }
    }

    _ = wait_for_her(dealt)
    last = wait_for_her(deal(friends))
    expect last.contains("\nThe afternoon is over: won 0, missed 3, score 0.\n")
    for friend in friends { expect send(friend.name, "look") == last }

    for friend in friends { _ = send(friend.name, "quit") }
    _ = send("stranger", "join")
    expect send("stranger", "look") == "Here: Heron. Waiting for a friend.\n"
  })
}
