// Starting a verse, moving in it, and what reaches the partners.
import tasks
import server/scenarios
import /test/reading { drops_at, token_in, token_offer, verse_in }
import ../main { with_server }
import ./helpers {
  deal, deal_again, gather, meet, play_out, receive, secrets_of, send, the_same, unheard,
}

test "each new circle has luck of its own, both in what's shared and in its secrets"
    with scenarios {
  with_server(() => {
    var verses = Set<Text>(), times = Set<Text>()
    for place in 0..12 {
      for name in ["a", "b"] { _ = send("{name}{place}", "join {place}") }
      for line in (send("a{place}", "start") + receive("b{place}")).lines() {
        if line.starts_with("The verse:") { verses.add(line) }
        if line.starts_with("Only you know") { times.add(line) }
      }
    }

    expect verses.size > 1 and times.size > 1
  })
}

test "the README's first verse can be typed as it's shown, whichever verse is dealt"
    with scenarios {
  with_server(() => {
    friends = meet(2, "willow")
    for _ in 0..8 {
      [a, b] = deal(friends) else panic("not two")
      word = verse_in(a.opening)[0]
      _ = send(a.name, "write FIRST IS COOL")
      expect receive(b.name).contains("On {a.title}'s spare stone:")
      expect send(b.name, "need 1 cool 12:10") == "{word} needs {word.size + 9} drops now.\n"
      expect drops_at("12:02", send(b.name, "brush 13")) == drops_at("12:00", a.opening) - 24
      expect the_same(play_out([a, b], [])).contains("13 went on words, 11 on hints")
    }
  })
}

test "of two who start at once, only one deals a verse" with scenarios {
  with_server(() => {
    for i in 0..2 { _ = send("client-{i}", "join") }
    replies = simulate(only: [], () => tasks.map_index(2, i => send("client-{i}", "start")))
    for reply in replies { expect reply.count("The verse:") == 1 }
    expect replies.count(reply => reply.contains("You've started already.")) == 1
  })
}

test "an empty line is a look, and a command with a word too many isn't heard" with scenarios {
  with_server(() => {
    [a, b] = gather(2) else panic("not two")
    for friend in [a, b] {
      for line in ["", "   "] { expect send(friend.name, line) == send(friend.name, "look") }
    }

    paving = send(a.name, "look")
    expect paving.starts_with("\n12:00   ") and paving.contains("Your turn")
    for line in ["wait 2", "quit now"] { expect send(a.name, line) == unheard }
    expect send(a.name, "look") == paving
    expect receive(b.name) == ""
  })
}

test "once every word is begun, a brush has to name one, as its example does" with scenarios {
  with_server(() => {
    var friends = gather(2)
    while verse_in(friends[0].opening)[0] != "THE" { friends = deal_again(friends) }
    for minute in 0..6 { _ = send(friends[minute % 2].name, "brush 1") }

    holder = friends[0]
    seen = receive(holder.name)
    expect seen.contains("12:06   ")
    expect seen.ends_with("Your turn: brush WORD DROPS to go over a word, write TEXT or wait.\n")
    expect send(holder.name, "brush 5") == "Name a word of the verse, as in: brush THE 5.\n"
    expect drops_at("12:07", send(holder.name, "brush THE 5"))
      == drops_at("12:00", holder.opening) - 11
  })
}

test "the last drop pays for one letter, and then the minutes pass by themselves" with scenarios {
  with_server(() => {
    [a, b] = gather(2) else panic("not two")
    bucket = drops_at("12:00", a.opening)
    for seen in [send(a.name, "brush {bucket - 1}"), receive(b.name)] {
      expect seen.starts_with("\n12:01   1 drop in the bucket\n")
    }

    for line in ["brush 2", "write a b"] {
      expect send(b.name, line) == "The bucket only holds 1 drop.\n"
    }

    for seen in [send(b.name, "write a"), receive(a.name)] {
      expect not seen.contains("spare stone")
      expect seen.count("nothing to do but watch") == secrets_of([a, b]).arrival - 2
      expect seen.contains(", {bucket - 1} went on words, 1 on hints, and 0 stayed in the bucket.")
    }
  })
}

test "a hint reaches the partner three letters short" with scenarios {
  with_server(() => {
    [writer, partner] = gather(2).map(friend => friend.name) else panic("not two")
    _ = send(writer, "write zzzzzzzzzz")
    expect receive(partner).count("Z") == 7
    expect send("c", "join").contains("They're in the middle of a verse there.")
  })
}

test "nothing that's typed reaches another player as it was typed" with scenarios {
  with_server(() => {
    for name in ["stranger", "visitor"] { _ = receive(name) }
    _ = send("stranger", "join pond")
    [mover, partner] = gather(2).map(friend => friend.name) else panic("not two")
    for line in [
      "zqz",
      "rejoin zqz",
      "join zqz",
      "brush zqz 5",
      "write \u{1b}zqz",
      "quit zqz",
      "write zqz",
    ] {
      for name in ["visitor", "stranger", partner, mover] {
        // Only the mover's last line is a move, and its three letters dry at once.
        var reply = send(name, line)
        if reply.contains(token_offer) { reply = reply.replace(token_in(reply), "") }
        expect not reply.upper_ascii().contains("ZQ")
      }
    }

    seen = receive(partner)
    expect seen.contains("12:01") and not seen.contains("spare stone")
    expect receive("stranger") == "" and receive("visitor") == ""
  })
}

test "players who all move at once see the same minutes, and nobody moves twice" with scenarios {
  with_server(() => {
    [first, second] = gather(2).map(friend => friend.name) else panic("not two")
    replies = simulate(only: [], () => tasks.map([first, second], name => send(name, "wait")))
    has_second_moved = not replies[1].contains("Not yet")
    for reply in replies {
      expect reply.count("12:01   ") == 1 and not reply.contains("12:03   ")
      expect reply.contains("12:02   ") == has_second_moved
    }
  })
}
