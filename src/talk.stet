// Handles one connection: it finds the player a seat, and then carries lines both ways.
import net
import tasks
import server/listener
import ./command
import ./park { Seat }
import ./screen

const max_line_size = 1024

pub const options: listener.Options = listener.Options {
  idle_timeout: 10m,  // Long enough to read the rules before joining.
  shutdown_timeout: 4s,
  memory_per_connection: 96 << 10,  // This allows for a full outbox.
  limits: tasks.Limits { cpu: :per_slice(10s), memory: 2 << 20 },
}

pub fn handle_connection(edit connection: listener.Connection) {
  connection.send(screen.welcome)
  seat = find_seat(edit connection) else return

  // A player may wait a long time for friends. TCP keepalive drops a dead connection.
  connection.idle_timeout = forever
  stay_seated(edit connection, seat)
}

// Returns none if the visitor quits without joining a circle.
fn find_seat(edit connection: listener.Connection) -> Seat? {
  loop {
    connection.mark_idle()
    line = connection.read_line(max_line_size)
    heard = command.parse(line) catch mistake {
      connection.send(
        if mistake is :bad_place { screen.advice(mistake) } else { screen.how_to_join }
      )
      continue
    }

    match heard {
      :join(place) => return park.join(place) catch refusal {
        connection.send(screen.join_refusal(refusal))
        continue
      }
      :rejoin(token) => return park.rejoin(token) catch _ {
        connection.send(screen.no_seat)
        continue
      }
      :quit => return none
      :help => connection.send(screen.visitor_help)
      else => connection.send(screen.how_to_join)
    }
  }
}

fn stay_seated(edit connection: listener.Connection, seat: Seat) {
  loop {
    outbox = seat.take_outbox()
    connection.send(outbox.text)
    if outbox.is_last { return }

    connection.mark_idle()
    line =
      connection.read_line_or(max_line_size, seat.changed(), () => seat.has_output()) else continue

    seat.say(line)
  }
}

// The listener calls this whenever a connection ends, unless handle_connection returned normally.
pub fn send_goodbye(socket: net.Conn, reason: listener.EndReason) {
  goodbye = match reason {
    :full => screen.park_full
    :draining => screen.park_closing
    :idle => screen.doze
    :too_long => screen.line_too_long
    :stopped(_) | :closed | :aborted => return
  }

  _ = Net.write(socket, goodbye)
}
