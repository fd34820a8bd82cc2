// Being cut off, coming back, and losing a seat.
import tasks
import server/scenarios { close, wait, write_bytes }
import /test/reading { drops_at, heats_in, lines_after, pool_secrets, tells_her_time, token_in }
import ../main { with_server }
import ../token { Token }
import ./helpers {
  deal, gather, meet, no_seat, play_out, receive, rejoin, secrets_of, send, time_of_doze, unheard,
}

const taken_over = "You've come back on another line.\n"

const or_rejoin = "If one of those seats is yours, type rejoin and your token.\n"

fn is_closed_after(connection: Str, last_words: Str) -> Bool {
  reply = write_bytes(connection, "", 1s)
  reply.bytes().utf8_lossy() == last_words and reply.is_closed()
}

// What a player whose friends are at willow would type, on reading the last line of a refusal.
fn line_advised(refusal: Str, token: Token) -> Text {
  advice = (refusal.trim().lines().last() else panic("no advice")).lower_ascii()
  if advice.contains("rejoin") { return "rejoin {token}" }
  advice.cut_text("as in: ").1?.trim_suffix(".") else "join"
}

test "the one who knows her time is cut off, and comes back knowing it" with scenarios {
  with_server(() => {
    friends = gather(2)
    [lookout] = friends.filter(friend => tells_her_time(friend.opening)) else panic("who")
    [partner] = friends.filter(friend => friend != lookout) else panic("who")
    close(lookout.name)
    expect receive(partner.name).starts_with("{lookout.title} is cut off.\nYour turn")
    _ = send(partner.name, "wait")

    seen = rejoin("new", lookout.token.lower_ascii())
    expect seen.starts_with("You are {lookout.title}.\nShe will pass between 12:08 and 12:13.")
    expect drops_at("12:01", seen) == drops_at("12:00", lookout.opening)
    expect heats_in(seen) == heats_in(lookout.opening)
    expect pool_secrets([seen, partner.opening]) == secrets_of([lookout, partner])
    expect seen.ends_with(send("new", "look"))
      and seen.ends_with("{partner.title} has the brush.\n")
    expect receive(partner.name) == "{lookout.title} is back.\n"
    expect send(partner.name, "wait").contains("12:02   ")
  })
}

test "whoever comes back sees only what's still wet, and has their old place in the turns"
    with scenarios {
  with_server(() => {
    [a, b, c] = gather(3) else panic("not three")
    close(b.name)
    for friend in [a, c] {
      expect receive(friend.name).starts_with("{b.title} is cut off.\n")
    }

    _ = send(a.name, "write THIRD IS HOT")
    _ = send(c.name, "wait")

    seen = rejoin("new", b.token)
    expect seen.contains("between 12:10 and 12:15.")
    expect drops_at("12:02", seen) == drops_at("12:00", b.opening) - 10
    [hint] = lines_after("On ", seen) else panic("not just one hint")
    expect seen.count("spare stone") == 1
    expect hint.cut(':').1.map(letters => letters.size - letters.count(" ")) == some(4)
    for friend in [a, c] {
      expect receive(friend.name).ends_with("{b.title} is back.\n")
      expect lines_after("On ", send(friend.name, "look")) == [hint]
    }

    expect seen.ends_with("{a.title} has the brush.\n")
    expect send(a.name, "wait").ends_with("{b.title} has the brush.\n")
    expect send("new", "wait").ends_with("{c.title} has the brush.\n")
  })
}

test "a line that's a byte too long cuts its sender off, and they can come back" with scenarios {
  with_server(() => {
    [a, b] = gather(2) else panic("not two")
    expect send(a.name, "x".repeat(1024)) == unheard
    reply = write_bytes(a.name, "{"x".repeat(1025)}\n", 1s)
    expect reply.bytes().utf8_lossy() == "That line is too long. Goodbye.\n" and reply.is_closed()
    expect receive(b.name).starts_with("{a.title} is cut off.\nYour turn")

    seen = rejoin("new", a.token)
    expect seen.starts_with("You are {a.title}.\n") and seen.contains("\n12:00   ")
    expect seen.ends_with("{b.title} has the brush.\n")
  })
}

test "a seat that's still connected is taken over, and the partner hears nothing" with scenarios {
  with_server(() => {
    [a, b] = gather(2) else panic("not two")
    seen = rejoin("new", a.token)
    expect is_closed_after(a.name, taken_over)
    expect receive(b.name) == ""
    expect seen.contains("12:00   ") and seen.contains("Your turn")
    expect send("new", "wait").contains("12:01   ")
  })
}

test "between verses, a seat can be taken over again and again, until it hangs up" with scenarios {
  with_server(() => {
    token = token_in(send("first", "join"))
    for (old_line, new_line) in [("first", "second"), ("second", "third")] {
      expect rejoin(new_line, token) == "You are Heron.\nHere: Heron. Waiting for a friend.\n"
      expect is_closed_after(old_line, taken_over)
    }

    _ = send("partner", "join")
    close("third")
    expect receive("partner").starts_with("Heron goes home.\n")
    expect rejoin("fourth", token) == no_seat
  })
}

test "of three who come back at once with one token, just one keeps the seat" with scenarios {
  with_server(() => {
    [a, b] = gather(2) else panic("not two")
    close(a.name)
    names = ["x", "y", "z"]
    for name in ["x", "y", "z", b.name] { _ = receive(name) }
    replies = simulate(only: [], () => tasks.map(names, name => send(name, "rejoin {a.token}")))
    expect replies.count(reply => reply.ends_with(taken_over)) == 2
    expect receive(b.name) == "{a.title} is back.\n"

    _ = send(b.name, "wait")
    keeper = replies.find_where(reply => not reply.ends_with(taken_over)) else panic("nobody")
    expect send(names[keeper], "wait").contains("12:02   ")
  })
}

test "a player who's seated can't take another seat, or their own" with scenarios {
  with_server(() => {
    [a, b] = gather(2) else panic("not two")
    for token in [a.token, b.token, "wrong"] {
      expect send(a.name, "rejoin {token}") == "You've joined already.\n"
    }

    expect receive(b.name) == ""
  })
}

test "a seat is given up by quitting, and by being away when she passes" with scenarios {
  with_server(() => {
    [a, b, c] = gather(3) else panic("not three")
    expect send(b.name, "quit") == "You shake out your brush and go home.\n"
    expect rejoin("new", b.token) == no_seat
    close(c.name)
    _ = receive(a.name)
    while not send(a.name, "wait").contains("She reads") {}

    for token in [b.token, c.token, "ABCDEF234567", "", "{a.token} {a.token}", a.token[..11]] {
      expect send("new", "rejoin {token}") == no_seat
    }

    welcome = send("new", "join")
    expect welcome.contains("Here: {a.title}, ")
    expect not [a, b, c].any(friend => friend.token == token_in(welcome))
    expect not receive(a.name).contains("rejoin")
  })
}

test "a place is free again once everyone has dropped out of its verse" with scenarios {
  with_server(() => {
    [first, second] = gather(2).map(friend => friend.name) else panic("not two")
    close(first)
    expect receive(second).contains("is cut off.\nYour turn")
    close(second)
    wait(1s)
    expect send("c", "join").contains("Here: Heron. Waiting for a friend.")
  })
}

test "when the last player goes, the kept seats go too, and aren't those of the next friends"
    with scenarios {
  with_server(() => {
    [a, b] = gather(2) else panic("not two")
    close(a.name)
    _ = receive(b.name)
    if each(true, false) { close(b.name) } else { _ = send(b.name, "quit") }
    wait(1s)
    for name in ["c", "d"] { _ = send(name, "join") }
    expect send("c", "start").contains("Turns go")
    for friend in [a, b] { expect rejoin("new", friend.token) == no_seat }
  })
}

test "a cut-off player is told of rejoin, and once she has passed, to join their friends"
    with scenarios {
  with_server(() => {
    stranger = token_in(send("stranger", "join pond"))
    _ = send("stranger", "quit")
    [heron, carp] = meet(2, "willow") else panic("not two")
    _ = deal([heron, carp])
    close(carp.name)
    for name in ["new", heron.name] { _ = receive(name) }
    expect send("new", "join willow")
      == "They're in the middle of a verse there. Try another place, as in: join pond.\n{or_rejoin}"

    var seen = ""
    while not seen.contains("She reads") { seen = send(heron.name, "wait") }
    for token in [carp.token, "ABCDEF234567", stranger] {
      expect send("new", "rejoin {token}") == no_seat
    }

    expect not send("new", "join willow").contains("SHE IS HERE")
    expect send("new", "look")
      == "{seen.cut_text("Here: ").0}Here: Heron, Carp. Type start when you're ready.\n"
  })
}

test "a player whose seat is gone can join their friends once she has passed" with scenarios {
  with_server(() => {
    [heron, carp] = meet(2, "willow") else panic("not two")
    _ = deal([heron, carp])
    _ = send(carp.name, "quit")
    expect rejoin("new", carp.token) == no_seat
    expect send("new", "join willow")
      == "They're in the middle of a verse there. Try another place, as in: join pond.\n{or_rejoin}"

    _ = play_out([heron], [])
    welcome = send("new", "join willow")
    expect welcome.starts_with("You are Carp.\n") and token_in(welcome) != carp.token
  })
}

test "a fifth visitor is told of rejoin, too" with scenarios {
  with_server(() => {
    friends = meet(4, "willow")
    if each(false, true) { _ = deal(friends) }
    _ = receive("new")
    expect send("new", "join willow")
      == "Four are there already. Try another place, as in: join pond.\n{or_rejoin}"
  })
}

test "however a player is cut off, doing as they're told brings them back to their friends"
    with scenarios {
  (count, how, has_she_passed, tries_join) =
    (each(2, 4), each("unnoticed", "drop", "doze"), each(false, true), each(false, true))
  with_server(() => {
    friends = deal(meet(count, "willow"))
    (partner, player) = (friends[2 % count], friends[1])
    _ = send(friends[0].name, "wait")
    _ = receive(player.name)
    match how {
      "drop" => close(player.name)
      "doze" => _ = time_of_doze(player.name)
      else => _ = send(player.name, "wait")  // The line goes dead after this.
    }

    for name in ["new", partner.name] { _ = receive(name) }
    if has_she_passed {
      expect send(partner.name, "brush {drops_at("12:00", partner.opening)}").contains("She reads")
    }

    var reply = send("new", if tries_join { "join willow" } else { "rejoin {player.token}" })
    if not reply.starts_with("You are ") { reply = send("new", line_advised(reply, player.token)) }

    // Where there's room, a join takes a new seat beside one that's still connected.
    is_new_seat = count == 2 and how == "unnoticed" and has_she_passed and tries_join
    expect reply.starts_with("You are {if is_new_seat { "Cricket" } else { player.title }}.\n")
    expect reply.contains(partner.title) and not reply.contains("Waiting for a friend")
  })
}
