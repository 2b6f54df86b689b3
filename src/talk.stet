// The start and the end of every connection.
import net
import server/listener
import ./admission
import ./employer
import ./protocol
import ./seeker

pub const options: listener.Options = listener.Options {
  ..admission.connection_costs,
  read_timeout: 60s,  // Otherwise a seeker, who may idle forever, could take forever over a line.
  shutdown_timeout: 4s,
}

pub fn handle_connection(edit connection: listener.Connection, policy: employer.Policy) {
  loop {
    connection.mark_idle()
    line = connection.read_line(protocol.max_line_size)
    match protocol.split_command(line) {
      some(("subscribe", text)) => {
        profile = protocol.parse_profile(text) catch e {
          connection.send("error {e.reason}\n")
          continue
        }

        return seeker.serve(edit connection, profile)
      }
      some(("employer", token)) => return employer.serve(edit connection, token, policy)

      // The client may be speaking another protocol, so its later lines mustn't run as commands.
      some(_) => return connection.send("bye unknown command\n")
      none => return connection.send("bye not printable text\n")
    }
  }
}

// The listener calls this whenever a connection ends, unless handle_connection returned normally.
pub fn send_goodbye(socket: net.Conn, reason: listener.EndReason) {
  why = match reason {
    :full => "server full"
    :draining => "shutting down"
    :idle => "idle too long"
    :too_long => "line too long"
    :stopped(_) | :closed | :aborted => return
  }

  _ = Net.write(socket, "bye {why}\n")
}
