// park --listen HOST:PORT [--turn-limit SECONDS]
//
// Serves Before the First Word Dries to players with a plain line-by-line client, such as nc.

import cli
import net
import tasks
import server/listener
import ./park { Shared }
import ./talk

type TurnLimit = Int where 1 <= it <= 86_400

data Options {
  listen: net.Address,          // where players connect
  turn_limit: TurnLimit = 300,  // how long a player may keep the brush without moving
}

Options is cli.Cli { turn_limit as "--turn-limit SECONDS" }

// The exit code is 2 for a bad option, and 1 for any other failure.
fn main() {
  Options { listen: address, turn_limit } = cli.read<Options>("park")
  with Shared = park.new() {
    has_listened = listener.serve(
      address.host,
      address.port,
      talk.options,
      port => Console.line("listening on {address.line_with_port(port)}"),
      connection => talk.handle_connection(edit connection),
      talk.send_goodbye,
      background: () => park.keep_time(Duration.from_seconds(turn_limit)),
    )
    if not has_listened { tasks.quit(1) }
  }
}
