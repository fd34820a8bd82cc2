// A scene runs the real main on a simulated network and clock. Those here start and stop the
// server, and src/scenes has a file for each other subject.
import server/scenarios { checkpoint, run_command, send_sigterm }
import ./scenes/helpers { receive, send }

// `turn_limit` is in seconds. Without one, the server goes by its default.
pub fn with_server(turn_limit: Int? = none, scenario: fn()) {
  var settings: List<Text> = ["--listen", "127.0.0.1:8090"]
  if turn_limit is some(seconds) { settings += ["--turn-limit", "{seconds}"] }
  scenarios.run(main, settings: settings, scenario)
}

test "a shutdown says goodbye, and doesn't wait for a player" with scenarios {
  with_server(() => {
    _ = send("a", "join")
    since = checkpoint()
    send_sigterm()
    expect since.exit_codes() == [0]
    expect checkpoint().at - since.at < 1000
    expect receive("a") == "The park is closing.\n"
  })
}

test "a turn limit is a whole number of seconds, from 1 to 86,400" with scenarios {
  scenarios.run(main, autostart: false, () => {
    for limit in ["0", "86401", "soon", "-1", "1.5", "2s", ""] {
      expect run_command("--listen 127.0.0.1:8090 --turn-limit '{limit}'").exit_code == 2
    }
  })

  for limit in [1, 86_400] {
    with_server(turn_limit: limit, () => { expect send("a", "help").contains("time limit") })
  }
}
