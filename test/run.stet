// Plays the built server over real sockets: 120 circles of two to four at once, each of which pools
// its secrets and has to win a single verse and then a whole afternoon, using only what its players
// were sent. Before each move, the player with the brush comes back on a new connection, and before
// each word they ask the server to do the sum. Afterwards they look at the ending again. Each place
// has a name of the greatest length, which its friends spell differently.
//
// It's run with the program's path in PROGRAM and a free port in PORT.
import exec
import net
import settings
import tasks
import unix
import ./reading {
  KnownStone, Secrets, drops_to_spare, pool_secrets, token_in, token_offer, verse_in,
}

const circle_count = 120

// Reads until the text ends a line that has one of `endings`.
fn read_until(client: net.Conn, endings: [Str]) -> Text {
  var text = ""
  while not endings.any(ending => text.ends_with("{ending}\n")) {
    text.add((client.next() else panic("the server hung up after: {text}")).utf8_lossy())
  }

  text
}

fn read_screen(client: net.Conn) -> Text {
  read_until(client, ["has the brush.", "or wait.", "you're ready.", "a friend."])
}

table rate(heat: Str) -> Int {
  "cool" => 1
  "warm" => 2
  "hot"  => 4
  else   => 0
}

fn play(port: net.Port, place: Int, player_count: Int) {
  var clients = List<net.Conn>(), tokens = List<Text>()
  for joined in 0..player_count {
    clients.push(net.connect("127.0.0.1", port))
    letters = ["İ", "ı", "I", "i"][joined].repeat(508)
    clients[joined].add("join {place.zero_pad(3)}{letters}\n".bytes)
    for client in clients {
      news = read_screen(client)
      if news.contains(token_offer) { tokens.push(token_in(news)) }
    }
  }

  _ = win_verse(port, edit clients, tokens, "start")
  var score = 0
  for stage in 1..=5 {
    ending =
      win_verse(port, edit clients, tokens, if stage == 1 { "start afternoon" } else { "start" })
    score += drops_to_spare(ending)
    standing = if stage < 5 { "stage {stage + 1} of 5, misses 0 of 3" } else { "won 5, missed 0" }
    if not ending.contains("{standing}, score {score}.\n") { panic("the score is wrong: {ending}") }
  }
}

// Returns the ending, which everyone has to be sent alike.
fn win_verse(port: net.Port, edit clients: List<net.Conn>, tokens: [Text], start: Str) -> Text {
  clients[0].add("{start}\n".bytes)
  var screens = clients.map(client => read_screen(client))
  words = verse_in(screens[0])
  Secrets { stones, arrival, .. } = pool_secrets(screens)

  for minute in 0..arrival {
    next = words.size - (arrival - minute)
    mover = screens.find_where(screen => screen.contains("Your turn")) else panic("nobody's turn")
    new_line = net.connect("127.0.0.1", port)
    new_line.add("rejoin {tokens[mover]}\n".bytes)
    _ = read_screen(new_line)
    _ = read_until(clients[mover], ["You've come back on another line."])
    clients[mover] = new_line

    line = if next < 0 {
      "wait\n"
    } else {
      KnownStone { word, heat, .. } = stones[next]
      drops = word.size + rate(heat) * (arrival - minute)
      clients[mover].add("need {next + 1} {heat} 12:{arrival.zero_pad(2)}\n".bytes)
      answer = read_until(clients[mover], ["."])
      if answer != "{word} needs {drops} drops now.\n" { panic("a wrong sum: {answer}") }
      "brush {drops}\n"
    }

    clients[mover].add(line.bytes)
    screens = clients.map(client => read_screen(client))
  }

  for screen in screens {
    if not screen.contains("She reads: \"{words.join(" ")}\"") or not screen.contains("You win.") {
      panic("a perfect game was lost: {screen}")
    }

    if screen != screens[0] { panic("the endings differ: {screens}") }
  }

  for client in clients {
    client.add("look\n".bytes)
    again = read_screen(client)
    if again != screens[0] { panic("the ending has changed: {again}") }
  }

  screens[0]
}

fn main() {
  program = Env.get("PROGRAM") else panic("PROGRAM isn't set")
  port = settings.port("PORT") else panic("PORT isn't set")
  command = exec.any_program(program, ["--listen", "127.0.0.1:{port}"])
  :started(server) = exec.start(command, exec.Start { output: :pipe, error: :inherit })
    else panic("the server didn't start")
  if Exec.stream(server, :output)?.next() is none { panic("the server didn't start") }

  _ = tasks.map_index(circle_count, i => play(port, i, 2 + i % 3))

  // On Windows, :term is a kill.
  stopped = exec.stop(server, :term, 10s)
  if stopped is not :exited(0) and Process.system() is not :windows {
    panic("the server didn't stop cleanly")
  }
}
