// These tests run the real main on a simulated network and clock.
import tasks
import server/scenarios { checkpoint, close, send_sigterm, wait, write_bytes }

fn with_server(scenario: fn()) {
  scenarios.run(main, settings: ["--listen", "127.0.0.1:8090"], scenario)
}

// Sends a line on the named connection, and returns what arrives within a second.
fn send(connection: Str, line: Str) -> Text {
  write_bytes(connection, "{line}\n", 1s).bytes().utf8_lossy()
}

fn receive(connection: Str) -> Text { write_bytes(connection, "", 1s).bytes().utf8_lossy() }

test "friends meet at a place, and don't see those at another" with scenarios {
  with_server(() => {
    expect receive("a").starts_with("BEFORE THE FIRST WORD DRIES\n")
    expect send("a", "join willow").starts_with("You are Heron.\n")
    expect send("b", "JOIN Willow\r").contains("You are Carp.\nHere: Heron, Carp.")
    expect receive("a").starts_with("Carp arrives with a brush.\n")

    expect send("c", "join").contains("You are Heron.\n")
    expect receive("a") == ""
  })
}

test "of five who join at once, four get different names and one is turned away" with scenarios {
  with_server(() => {
    for i in 0..5 { _ = receive("client-{i}") }
    replies = simulate(only: [], () => tasks.map_index(5, i => send("client-{i}", "join")))
    for start in ["You are Heron", "You are Carp", "You are Cricket", "You are Sparrow", "Four"] {
      expect replies.count(reply => reply.starts_with(start)) == 1
    }
  })
}

test "a seat is freed however its connection ends" with scenarios {
  with_server(() => {
    _ = send("a", "join")
    _ = send("b", "join")
    _ = receive("a")
    match each("quit", "drop", "flood") {
      "quit" => expect write_bytes("b", "quit\n", 1s).is_closed()
      "drop" => close("b")
      else => expect send("b", "x".repeat(2000)) == "That line is too long. Goodbye.\n"
    }

    expect receive("a").starts_with("Carp goes home.\nHere: Heron.")
    expect send("c", "join").contains("You are Carp.\n")
  })
}

test "a player may wait for hours, but a visitor who never joins is sent away" with scenarios {
  with_server(() => {
    _ = send("a", "join")
    _ = receive("b")
    wait(3h)
    expect receive("b") == "You doze off on a bench.\n"
    expect send("a", "join") == "You've joined already.\n"
  })
}

test "a shutdown says goodbye, and doesn't wait for a player" with scenarios {
  with_server(() => {
    _ = send("a", "join")
    since = checkpoint()
    send_sigterm()
    expect since.exit_codes() == [0]
    expect checkpoint().at - since.at < 1000
    expect receive("a") == "The park is closing.\n"
  })
}
