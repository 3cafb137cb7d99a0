// Handles one connection.
import net
import server/listener
import server/state_machine
import ./desk { Engine }
import ./protocol
import ./users { Users }

const sign_in_timeout = 30s

pub const options: listener.Options = listener.Options {
  idle_timeout: 30m,
  request_read_timeout: 30s,
  shutdown_timeout: 4s,
  files_per_connection: 0,
}

pub fn handle_connection(
  edit connection: listener.Connection,
  known: Users,
  caveat_term: Duration,
) {
  connection.mark_idle()  // A shutdown doesn't wait for a connection that is between requests.
  connection.idle_timeout = sign_in_timeout
  hello = connection.read_line(protocol.max_line_size)
  user = known.sign_in(connection.socket, protocol.parse_hello(hello)) catch reason {
    return connection.send(protocol.reply(:refused(reason)))
  }

  connection.idle_timeout = options.idle_timeout
  connection.send(protocol.welcome(user))
  loop {
    connection.mark_idle()
    line = connection.read_line(protocol.max_line_size)
    now = Clock.now()
    request = protocol.parse(line, user, now, caveat_term) catch reason {
      connection.send(protocol.reply(:refused(reason)))
      continue
    }

    connection.flush()
    outcomes = state_machine.call_all(Engine, [:execute(:expire(now)), request])
    connection.send(protocol.reply(outcomes[1]))
  }
}

pub fn send_goodbye(socket: net.Conn, reason: listener.EndReason) {
  match reason {
    :full => _ = Net.write(socket, "ERR try_later\n")
    :too_long => _ = Net.write(socket, "ERR too_long\n")
    :draining | :idle | :stopped(_) | :closed | :aborted => {}
  }
}
