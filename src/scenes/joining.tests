// Meeting at a place, and leaving it between verses.
import tasks
import server/scenarios { close, wait, write_bytes }
import /test/reading { token_in, token_offer }
import ../main { with_server }
import ./helpers { meet, receive, send }

test "friends meet at a place, and don't see those at another" with scenarios {
  with_server(() => {
    expect receive("a").starts_with("BEFORE THE FIRST WORD DRIES\n")
    expect send("a", "join willow").starts_with("You are Heron.\n")
    welcome = send("b", "JOIN Willow\r")
    expect welcome.contains("You are Carp.\n{token_offer}{token_in(welcome)}\nHere: Heron, Carp.")
    expect receive("a").starts_with("Carp arrives with a brush.\n")

    expect send("c", "join").contains("You are Heron.\n")
    expect receive("a") == ""
  })
}

test "friends who agree on a word meet, however each of them types it" with scenarios {
  (one, other) = each(
    ("Étang", "étang"),
    ("Ива", "ива"),
    ("ΚΗΠΟΣ", "κηπος"),
    ("caf\u{e9}", "cafe\u{301}"),
    ("柳\u{3000}", "柳"),
    ("", "Gate"),
    ("Işık", "ışık"),
    ("IŞIK", "ışık"),
    ("İzmir", "izmir"),
    ("İzmir", "IZMIR"),
    ("I\u{307}zmir", "izmir"),
    ("Straße", "STRASSE"),
    ("RÍO", "río"),
  )
  with_server(() => {
    _ = send("a", "join {one}")
    expect send("b", "join {other}").contains("Here: Heron, Carp.")
  })
}

test "words that differ by an accent are different places" with scenarios {
  (one, other) = each(("río", "rio"), ("ışık", "isik"))
  with_server(() => {
    _ = send("a", "join {one}")
    expect send("b", "join {other}").ends_with("Here: Heron. Waiting for a friend.\n")
  })
}

test "strangers whose terminals don't send UTF-8 aren't seated together" with scenarios {
  with_server(() => {
    for name in ["a", "b"] { _ = receive(name) }

    // These are 柳 and 池, willow and pond, in GBK.
    _ = write_bytes("a", concat(["join ", [0xc1, 0xf8], "\n"]), 1s)
    reply = write_bytes("b", concat(["join ", [0xb3, 0xd8], "\n"]), 1s)
    expect receive("a") == ""
    expect reply.bytes().utf8_lossy().starts_with("That name didn't arrive as UTF-8.")
    expect send("b", "join 池").starts_with("You are Heron.\n")
  })
}

test "of five who join at once, four get different names and one is turned away" with scenarios {
  with_server(() => {
    for i in 0..5 { _ = receive("client-{i}") }
    replies = simulate(only: [], () => tasks.map_index(5, i => send("client-{i}", "join")))
    for start in ["You are Heron", "You are Carp", "You are Cricket", "You are Sparrow", "Four"] {
      expect replies.count(reply => reply.starts_with(start)) == 1
    }
  })
}

test "a seat is freed however its connection ends" with scenarios {
  with_server(() => {
    _ = send("a", "join")
    _ = send("b", "join")
    _ = receive("a")
    match each("quit", "drop", "flood") {
      "quit" => expect write_bytes("b", "quit\n", 1s).is_closed()
      "drop" => close("b")
      else => expect send("b", "x".repeat(2000)) == "That line is too long. Goodbye.\n"
    }

    expect receive("a").starts_with("Carp goes home.\nHere: Heron.")
    expect send("c", "join").contains("You are Carp.\n")
  })
}

test "a newcomer gets the name of one who went home, and is listed last" with scenarios {
  with_server(() => {
    [heron, carp, _] = meet(3) else panic("not three")
    for name in [carp.name, "new"] { _ = receive(name) }
    _ = send(heron.name, "quit")
    expect receive(carp.name)
      == "Heron goes home.\nHere: Carp, Cricket. Type start when you're ready.\n"

    expect send("new", "join").starts_with("You are Heron.\n")
    expect receive(carp.name)
      == "Heron arrives with a brush.\nHere: Carp, Cricket, Heron. Type start when you're ready.\n"
  })
}

test "a player may wait for hours, but a visitor who never joins is sent away" with scenarios {
  with_server(() => {
    _ = send("a", "join")
    _ = receive("b")
    wait(3h)
    expect receive("b") == "You doze off on a bench.\n"
    expect send("a", "join") == "You've joined already.\n"
  })
}

test "a visitor is told how to join until they do, and can quit without a word" with scenarios {
  with_server(() => {
    _ = receive("a")
    for line in ["", "look", "join old willow"] {
      expect send("a", line)
        == "Type join to meet at the gate, or agree on a place with friends: join willow.\n"
    }

    reply = write_bytes("a", "quit\n", 1s)
    expect reply.bytes().is_empty() and reply.is_closed()
  })
}
