// An afternoon of verses, and its standing.
import tasks
import server/scenarios { close, wait, write_bytes }
import /test/reading { drops_at, token_in, verse_in }
import ../main { with_server }
import ./helpers {
  Friend, deal, lose, meet, perfect_play, play_out, receive, rejoin, secrets_of, send, standing,
  win,
}

test "five perfect verses win an afternoon, and the next is a single verse" with scenarios {
  with_server(() => {
    var friends = meet(2), score = 0, verses = Set<Text>()
    for wins, least in [30, 24, 18, 12, 6] {
      friends = deal(friends, if wins == 0 { "start afternoon" } else { "start" })
      for friend in friends { expect friend.opening.contains(standing(wins + 1, 0, score)) }
      expect verses.add(verse_in(friends[0].opening).join(" "))

      (ending, spare) = win(friends)
      expect least <= spare <= least + 9
      score += spare
      if wins < 4 {
        expect ending.contains("in the bucket.{standing(wins + 2, 0, score)}")
      } else {
        expect ending.contains("~\n\nThe afternoon is over: won 5, missed 0, score {score}.\n")
        expect not ending.contains("Afternoon")
      }
    }

    friends = deal(friends)
    (ending, spare) = win(friends)
    expect 18 <= spare <= 27
    expect not (friends[0].opening + ending).lower_ascii().contains("afternoon")
  })
}

test "three misses end an afternoon at the stage where it began" with scenarios {
  with_server(() => {
    var friends = meet(3)
    for misses in 1..=3 {
      friends = deal(friends, if misses == 1 { "start afternoon" } else { "start" })
      expect 40 <= perfect_play(friends).1 <= 49
      expect lose(friends).contains(
        if misses < 3 {
          standing(1, misses, 0)
        } else {
          "\nThe afternoon is over: won 0, missed 3, score 0.\n"
        }
      )
    }
  })
}

test "an afternoon goes on as friends join, are cut off and quit" with scenarios {
  with_server(() => {
    two = deal(meet(2), "start afternoon")
    (_, score) = win(two)
    welcome = send("third", "join")
    expect welcome.contains(standing(2, 0, score))
    for friend in two { _ = receive(friend.name) }
    expect send("third", "start afternoon") == "An afternoon is under way. Type start to go on.\n"
    for friend in two { expect receive(friend.name) == "" }

    three = deal(two + [Friend { name: "third", title: "Cricket", token: token_in(welcome) }])
    expect secrets_of(three).stones.size == 7 and 32 <= perfect_play(three).1 <= 41
    close(three[0].name)
    expect rejoin("new", three[0].token).contains(standing(2, 0, score))

    for friend in three[1..] { _ = send(friend.name, "quit") }
    ending = play_out([Friend { ..three[0], name: "new" }], [])[0]
    for friend in three { expect ending.contains("known to {friend.title}: ") }
    expect ending.contains("in the bucket.{standing(2, 1, score)}")
  })
}

test "an afternoon takes two, and can't begin in the middle of a verse" with scenarios {
  with_server(() => {
    _ = send("a", "join")
    expect send("a", "start afternoon") == "It takes at least two.\n"
    seen = send("b", "join") + send("a", "start")
    expect seen.contains("The verse: ") and not seen.contains("Afternoon")
    expect send("a", "start afternoon") == "You've started already.\n"
  })
}

test "an afternoon is gone when nobody is left, and was never another place's" with scenarios {
  with_server(() => {
    friends = deal(meet(2), "start afternoon")
    _ = win(friends)
    if each(true, false) { _ = deal(friends) }
    elsewhere = send("x", "join pond") + send("y", "join pond") + send("x", "start")
    expect elsewhere.contains("The verse: ") and not elsewhere.contains("Afternoon")

    for friend in friends { close(friend.name) }
    wait(1s)
    for name in ["c", "d"] { expect not send(name, "join").contains("Afternoon") }
    expect send("c", "start afternoon").contains(standing(1, 0, 0))
  })
}

test "of two who start an afternoon at once, only one begins it" with scenarios {
  with_server(() => {
    friends = meet(2)
    replies =
      simulate(only: [], () => tasks.map(friends, friend => send(friend.name, "start afternoon")))
    for reply in replies { expect reply.count(standing(1, 0, 0)) == 1 }
    expect replies.count(reply => reply.contains("You've started already.")) == 1
  })
}

test "a verse counts once if its last move meets a hang-up, a quit and a return" with scenarios {
  with_server(() => {
    [a, b, c, d] = deal(meet(4), "start afternoon") else panic("not four")
    _ = receive("new")
    _ = simulate(only: [], () => tasks.map_index(4, i => {
      match i {
        0 => _ = write_bytes(a.name, "brush {drops_at("12:00", a.opening)}\n", 0s)
        1 => close(b.name)
        2 => _ = send(c.name, "quit")
        else => _ = send("new", "rejoin {d.token}")
      }
    }))

    seen = receive(a.name)
    expect seen.count("knew her time") == 1 and seen.count(standing(1, 1, 0)) == 1
    _ = receive("new")
    again = send("new", "look").cut_text("Here: ").0
    expect again.contains("SHE IS HERE")
      and again.contains(standing(1, 1, 0))
      and seen.contains(again)
  })
}
