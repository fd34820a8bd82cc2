// The rules that a player is shown.
import server/scenarios { close, wait }
import ../main { with_server }
import ./helpers { gather, lose, no_seat, receive, rejoin, send }

test "the rules are shown on arrival, and again for help" with scenarios {
  with_server(() => {
    expect receive("a").contains("On your turn:")
    expect send("a", "help").contains("On your turn:")
    for line in ["wait", "hello", "brush"] { expect send("a", line).starts_with("Type join") }
    _ = send("a", "join")
    expect send("a", "help").contains("On your turn:")
    for topic in [
      "reckoning",
      "start afternoon",
      "need 3 hot 12:20",
      "look shows the last ending",
      "the verse and the afternoon are lost",
    ] {
      expect send("a", "help").contains(topic)
    }

    expect send("a", "wait").starts_with("There's no verse yet.")
  })
}

test "the help warns of each way in which a seat is lost" with scenarios {
  way = each("you quit", "between verses", "away when she passes", "nobody is left connected")
  with_server(() => {
    [a, b] = gather(2) else panic("not two")
    match way {
      "you quit" => _ = send(b.name, "quit")
      "between verses" => {
        _ = lose([a, b])
        close(b.name)
      }
      "away when she passes" => {
        close(b.name)
        _ = receive(a.name)
        _ = lose([a])
      }
      else => wait(11m)
    }

    expect rejoin("new", b.token) == no_seat
    expect send("new", "help").cut_text("You lose your seat").1?.contains(way) == some(true)
  })
}
