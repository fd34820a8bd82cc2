// How long a turn lasts, and dozing off.
import server/scenarios { checkpoint, close, wait, write_bytes }
import /test/reading { drops_at }
import ../main { with_server }
import ./helpers { dozed, gather, is_about, no_seat, receive, rejoin, send, time_of_doze }

test "a turn lasts five minutes, and whoever dozes off can come back" with scenarios {
  with_server(() => {
    [a, b] = gather(2) else panic("not two")
    expect is_about(time_of_doze(a.name) - a.noon, 5m)
    expect rejoin("new", a.token).ends_with("{b.title} has the brush.\n")
    _ = send(b.name, "wait")
    expect send("new", "wait").contains("12:02   ")
  })
}

test "the time doesn't run between verses, and starts afresh with each move" with scenarios {
  with_server(turn_limit: 2, () => {
    for name in ["a", "b"] { _ = send(name, "join") }
    wait(3s)
    turns = if send("a", "start").contains("Your turn") { ["a", "b"] } else { ["b", "a"] }
    for minute in 0..4 {
      wait(1s)
      expect send(turns[minute % 2], "wait").contains("12:0{minute + 1}   ")
    }

    // A player who's left alone has the time afresh for each move, too.
    close(turns[1])
    loop {
      wait(1s)
      seen = send(turns[0], "wait")
      expect not seen.contains(dozed)
      if seen.contains("She reads") { break }
    }

    wait(1m)
    seen = send(turns[0], "look")
    expect seen.starts_with("\n12:") and seen.ends_with(". Waiting for a friend.\n")
  })
}

test "looking and being refused don't keep the brush, and the last to doze frees the place"
    with scenarios {
  with_server(turn_limit: 2, () => {
    [a, b] = gather(2) else panic("not two")
    var seen = ""
    for i in 0..30 {
      seen = send(a.name, ["look", "brush 999", "help"][i % 3], patience: 100ms)
      if seen.ends_with(dozed) { break }
    }

    expect seen.ends_with(dozed) and is_about(checkpoint().at - a.noon, 2s)
    expect receive(b.name).starts_with("{a.title} is cut off.\nYour turn")
    expect drops_at("12:00", send(b.name, "look")) == drops_at("12:00", b.opening)

    expect is_about(time_of_doze(b.name) - a.noon, 4s)
    for friend in [a, b] { expect rejoin("new", friend.token) == no_seat }
    expect send("new", "join").ends_with("Here: Heron. Waiting for a friend.\n")
  })
}

test "nothing but a move or a new holder restarts the time" with scenarios {
  with_server(turn_limit: 10, () => {
    [a, b, c] = gather(3) else panic("not three")
    wait(3s)
    _ = send(b.name, "quit")
    close(c.name)
    _ = rejoin("partner", c.token)
    _ = rejoin("new", a.token)
    _ = write_bytes("new", "half a li", 1s)
    expect is_about(time_of_doze("new") - a.noon, 10s)
  })
}

test "a player who stops reading dozes off on time" with scenarios {
  with_server(turn_limit: 2, () => {
    [a, b] = gather(2) else panic("not two")
    _ = write_bytes(a.name, "help\n".repeat(500), 0s)
    news = write_bytes(b.name, "", 10s).bytes().utf8_lossy()
    expect news.starts_with("{a.title} is cut off.")
    expect is_about(checkpoint().at - a.noon, 2s + 100ms)  // The read waits 100 ms for more.
  })
}

test "each place keeps its own time" with scenarios {
  with_server(turn_limit: 10, () => {
    var holders = List<(Text, Int)>()
    for place in 0..3 {
      for name in ["a", "b"] { _ = send("{name}{place}", "join {place}") }
      noon = checkpoint().at
      holder = if send("a{place}", "start").contains("Your turn") { "a" } else { "b" }
      _ = receive("b{place}")
      holders.push(("{holder}{place}", noon))
      wait(1s)
    }

    for (name, started) in holders { expect is_about(time_of_doze(name) - started, 10s) }
  })
}
