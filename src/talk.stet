// Handles one connection. It signs the client in, hands each request to the tray as it arrives, and
// sends the replies as they come back.
import net
import server/listener
import ./protocol
import ./tray { Content, Seat, Tray }
import ./users { User, Users }

const sign_in_timeout = 30s

// No more is read from a client that has this many requests waiting, which bounds its memory.
const max_unanswered = 100

pub const options: listener.Options = listener.Options {
  idle_timeout: 30m,
  request_read_timeout: 30s,
  shutdown_timeout: 4s,
  files_per_connection: 0,
  memory_per_connection: 2 << 20,  // Enough for its requests and `tray.max_unsent`.
}

pub fn handle_connection(
  edit connection: listener.Connection,
  known: Users,
  caveat_term: Duration,
) {
  // **Who may do what.** A request is handed in only after a sign-in, and only if that user may
  // send it.
  claim before Seat.hand_in(_, _, content) {
    any Users.sign_in(_, _, _) returned user {
      if content is :request(request) { protocol.may_send(user, request) }
    }
  }

  // It carries the time that the clock last showed, and the registry's term for caveats.
  claim before Seat.hand_in(_, arrived, content) {
    last Clock.now returned arrived
      and if content is :request(request) { protocol.is_stamped(request, arrived, caveat_term) }
  }

  // **Connections.** Each counts once, against the user who signed in, before they're welcomed.
  claim Tray.add_seat.calls.size <= 1
  claim before protocol.welcome(user) { Tray.add_seat(user.name) returned some(_) }
  claim before Tray.add_seat(name) {
    any Users.sign_in(_, _, _) returned user { user.name == name }
  }

  connection.mark_idle()  // A shutdown doesn't wait for a connection that is between requests.
  connection.idle_timeout = sign_in_timeout
  hello = connection.read_line(protocol.max_line_size)
  user = known.sign_in(connection.socket, protocol.parse_hello(hello)) catch reason {
    return connection.send(protocol.reply(:refused(reason)))
  }

  var seat = tray.take_seat(user.name) catch reason {
    return connection.send(protocol.reply(:refused(reason)))
  }

  connection.idle_timeout = options.idle_timeout
  connection.send(protocol.welcome(user))

  serve_requests(edit connection, edit seat, user, caveat_term) catch reason {
    // A client that has gone keeps its seat until its requests are done. Otherwise it could get
    // round `max_unanswered` by hanging up and calling again.
    seat.discard_replies()
    fail reason
  }
}

fn serve_requests(
  edit connection: listener.Connection,
  edit seat: Seat,
  user: User,
  caveat_term: Duration,
) {
  read_requests(edit connection, edit seat, user, caveat_term) catch reason {
    // A client that has finished sending may still be waiting for its replies.
    if reason is not :aborted {
      wait_for_replies(edit connection, edit seat, leaving: 0)
      connection.flush()
      connection.mark_idle()
    }

    fail reason
  }
}

fn read_requests(
  edit connection: listener.Connection,
  edit seat: Seat,
  user: User,
  caveat_term: Duration,
) {
  loop {
    // A shutdown can only end the connection cleanly while no reply is owed.
    leaving = if listener.is_draining() { 0 } else { max_unanswered - 1 }
    wait_for_replies(edit connection, edit seat, leaving)
    if seat.unanswered == 0 { connection.mark_idle() }

    line = connection.read_line_or(
      protocol.max_line_size,
      seat.on_reply(),
      () => seat.has_replies(),
    ) else continue

    // Nothing waits between here and the tray, so the order of the times is the order of the slips.
    now = Clock.now()
    content = Content.request(protocol.parse(line, user, now, caveat_term)) catch reason {
      Content.refused(reason)
    }

    seat.hand_in(now, content)
  }
}

// Sends the replies that are ready, and waits for more until at most `leaving` are still owed.
fn wait_for_replies(edit connection: listener.Connection, edit seat: Seat, leaving: Int) {
  loop {
    while seat.take_reply() is some(reply) { connection.send(reply) }

    if seat.unanswered <= leaving { return }
    connection.flush()
    if not seat.wait_for_reply() { fail listener.EndReason.aborted }
  }
}

pub fn send_goodbye(socket: net.Conn, reason: listener.EndReason) {
  match reason {
    :full => _ = Net.write(socket, "ERR try_later\n")
    :too_long => _ = Net.write(socket, "ERR too_long\n")
    :draining | :idle | :stopped(_) | :closed | :aborted => {}
  }
}
