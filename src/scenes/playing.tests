// Starting a verse, moving in it, and what reaches the partners.
import tasks
import server/scenarios
import /test/reading { token_in, token_offer }
import ../main { with_server }
import ./helpers { gather, receive, send }

test "each new circle has luck of its own, both in what's shared and in its secrets"
    with scenarios {
  with_server(() => {
    var verses = Set<Text>(), times = Set<Text>()
    for place in 0..12 {
      for name in ["a", "b"] { _ = send("{name}{place}", "join {place}") }
      for line in (send("a{place}", "start") + receive("b{place}")).lines() {
        if line.starts_with("The verse:") { verses.add(line) }
        if line.starts_with("Only you know") { times.add(line) }
      }
    }

    expect verses.size > 1 and times.size > 1
  })
}

test "of two who start at once, only one deals a verse" with scenarios {
  with_server(() => {
    for i in 0..2 { _ = send("client-{i}", "join") }
    replies = simulate(only: [], () => tasks.map_index(2, i => send("client-{i}", "start")))
    for reply in replies { expect reply.count("The verse:") == 1 }
    expect replies.count(reply => reply.contains("You've started already.")) == 1
  })
}

test "a hint reaches the partner three letters short" with scenarios {
  with_server(() => {
    [writer, partner] = gather(2).map(friend => friend.name) else panic("not two")
    _ = send(writer, "write zzzzzzzzzz")
    expect receive(partner).count("Z") == 7
    expect send("c", "join").contains("They're in the middle of a verse there.")
  })
}

test "nothing that's typed reaches another player as it was typed" with scenarios {
  with_server(() => {
    for name in ["stranger", "visitor"] { _ = receive(name) }
    _ = send("stranger", "join pond")
    [mover, partner] = gather(2).map(friend => friend.name) else panic("not two")
    for line in [
      "zqz",
      "rejoin zqz",
      "join zqz",
      "brush zqz 5",
      "write \u{1b}zqz",
      "quit zqz",
      "write zqz",
    ] {
      for name in ["visitor", "stranger", partner, mover] {
        // Only the mover's last line is a move, and its three letters dry at once.
        var reply = send(name, line)
        if reply.contains(token_offer) { reply = reply.replace(token_in(reply), "") }
        expect not reply.upper_ascii().contains("ZQ")
      }
    }

    seen = receive(partner)
    expect seen.contains("12:01") and not seen.contains("spare stone")
    expect receive("stranger") == "" and receive("visitor") == ""
  })
}

test "players who all move at once see the same minutes, and nobody moves twice" with scenarios {
  with_server(() => {
    [first, second] = gather(2).map(friend => friend.name) else panic("not two")
    replies = simulate(only: [], () => tasks.map([first, second], name => send(name, "wait")))
    has_second_moved = not replies[1].contains("Not yet")
    for reply in replies {
      expect reply.count("12:01   ") == 1 and not reply.contains("12:03   ")
      expect reply.contains("12:02   ") == has_second_moved
    }
  })
}
