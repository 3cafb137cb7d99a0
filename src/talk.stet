// Handles one connection.
import net
import server/listener
import server/state_machine
import ./desk { Engine }
import ./protocol

pub const options: listener.Options = listener.Options {
  idle_timeout: 30m,
  request_read_timeout: 30s,
  shutdown_timeout: 4s,
  files_per_connection: 0,
}

pub fn handle_connection(edit connection: listener.Connection) {
  loop {
    connection.mark_idle()  // A shutdown doesn't wait for a connection that is between requests.
    line = connection.read_line(protocol.max_line_size)
    request = protocol.parse(line, Clock.now()) catch reason {
      connection.send(protocol.reply(:refused(reason)))

      // The client may be speaking another protocol, so its later lines mustn't run as commands.
      if reason is :unknown_command { return }
      continue
    }

    connection.flush()
    for outcome in state_machine.call_all(Engine, [request]) {
      connection.send(protocol.reply(outcome))
    }
  }
}

pub fn send_goodbye(socket: net.Conn, reason: listener.EndReason) {
  match reason {
    :full => _ = Net.write(socket, "ERR try_later\n")
    :too_long => _ = Net.write(socket, "ERR too_long\n")
    :draining | :idle | :stopped(_) | :closed | :aborted => {}
  }
}
