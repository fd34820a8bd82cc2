// What everyone is shown once she has come, and seeing it again.
import server/scenarios
import /test/reading { drops_at }
import ../main { with_server }
import ./helpers {
  Friend, deal, deal_again, drops_needed, gather, meet, perfect_play, play_out, receive, rejoin,
  secrets_of, send, standing, the_same,
}

// The reckoning of a verse in which no word but the first was brushed.
fn reckoning_for(friends: [Friend], first_outcome: Str, on_words: Int, on_hints: Int) -> Text {
  secrets = secrets_of(friends)
  bucket = drops_at("12:00", friends[0].opening)
  var text = ""
  for i, stone in secrets.stones {
    text.add("{i + 1} {stone.word}, {stone.heat}, known to {friends[stone.knower].title}: ")
    text.add("{if i == 0 { first_outcome } else { "never brushed" }}.\n")
  }

  text
    + "{friends[secrets.lookout].title} knew her time. Of {bucket} drops, {on_words} went on words, "
    + "{on_hints} on hints, and {bucket - on_words - on_hints} stayed in the bucket.\n"
}

// Waits until she has passed. Returns what each player was sent for her minute, from its clock on.
fn wait_for_her(friends: [Friend]) -> Text {
  clock = "12:{secrets_of(friends).arrival.zero_pad(2)}"
  "\n{clock}\n        ~ SHE IS HERE{the_same(play_out(friends, []))}"
}

test "the reckoning tells both players every secret, and what the first word needed"
    with scenarios {
  with_server(() => {
    friends = gather(2)
    secrets = secrets_of(friends)
    [one, other] = play_out(friends, ["brush 1"]) else panic("not two")
    reckoning =
      reckoning_for(friends, "1 drop at 12:00, needed {drops_needed(secrets, 0, 0)}", 1, 0)
    expect one.ends_with("\n\n{reckoning}\nHere: Heron, Carp. Type start when you're ready.\n")
    expect one == other and not one.contains("Afternoon")
  })
}

test "the reckoning counts the water already on a stone, and doesn't show a hint" with scenarios {
  with_server(() => {
    friends = gather(2)
    secrets = secrets_of(friends)
    outcome = "5 drops at 12:01, needed {max(drops_needed(secrets, 0, 0) - 20, 0)}"
    for ending in play_out(friends, ["brush 20", "brush 1 5", "write THIRD IS HOT"]) {
      expect ending.contains("\n\n{reckoning_for(friends, outcome, 25, 10)}")
      expect not ending.contains("THIRD") and not ending.contains("spare stone")
    }
  })
}

test "a last minute and a last drop are told in the singular" with scenarios {
  with_server(() => {
    var friends = gather(2)
    while secrets_of(friends).arrival != 10 { friends = deal_again(friends) }
    lookout = friends[secrets_of(friends).lookout]
    for minute, line in perfect_play(friends).0[..9] { _ = send(friends[minute % 2].name, line) }
    for friend in friends { _ = receive(friend.name) }

    seen = send(lookout.name, "look")
    expect seen.contains("\nOnly you know that she comes at 12:10, in 1 minute.\n")
    ending = send(friends[1].name, "brush {drops_at("12:09", seen) - 1}")
    expect ending.contains("\nEvery letter was wet, with 1 drop to spare. You win.\n")
    expect receive(friends[0].name) == ending
  })
}

test "look and rejoin show the latest ending, until a verse starts or everyone has gone"
    with scenarios {
  with_server(() => {
    var friends = meet(2)
    first = wait_for_her(deal(friends, "start afternoon"))
    expect first.count(standing(1, 1, 0)) == 1
    expect rejoin("second", friends[1].token) == "You are Carp.\n{first}"
    for name in [friends[0].name, "second"] {
      expect receive(name) == ""
      expect send(name, "look") == first
    }

    friends[1].name = "second"
    var dealt = deal(friends)
    seen = rejoin("third", friends[1].token) + send("third", "look")
    expect seen.count("12:00   ") == 2 and not seen.contains("SHE IS HERE")

    friends[1].name = "third"
    for edit friend in dealt {
      if friend.title == "Carp" { friend.name = "third" }
    }

    _ = wait_for_her(dealt)
    last = wait_for_her(deal(friends))
    expect last.contains("\nThe afternoon is over: won 0, missed 3, score 0.\n")
    for friend in friends { expect send(friend.name, "look") == last }

    for friend in friends { _ = send(friend.name, "quit") }
    _ = send("stranger", "join")
    expect send("stranger", "look") == "Here: Heron. Waiting for a friend.\n"
  })
}
