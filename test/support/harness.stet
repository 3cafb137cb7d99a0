// Starts the built desk and talks to it, for the scripts in test/ and slow/. Each of them runs in
// an empty folder, with PROGRAM set to the built desk and PORT to a free port.
import exec
import io
import net
import settings
import tasks

pub fn check(holds: Bool, rule: Str) {
  if not holds { panic("this didn't hold: {rule}") }
}

// ## The server

fn port() -> net.Port { settings.port("PORT") else panic("PORT isn't set") }

pub fn save_users() {
  io.save(
    "users",
    "ann 1 token-for-tests-ann\nbob 1 token-for-tests-bob\neve 2 token-for-tests-eve\n",
  )
}

pub fn desk_command(flags: Str) -> exec.Command {
  program = Env.get("PROGRAM") else panic("PROGRAM isn't set")
  exec.any_program(program, "--listen 127.0.0.1:{port()} {flags}".words().map(word => word))
}

// The checks under load have up to this many clients, which all sign in as one user.
pub const client_count = 50

pub fn start_server(folder: Str, memory: Setting, per_user: Int = client_count) -> exec.Child {
  command = desk_command("--users users --data {folder} --connections-per-user {per_user}")
  start = exec.Start {
    output: :pipe,
    error: :inherit,
    settings: [exec.EnvVar { name: "STET_MEMORY", value: memory }],
  }

  :started(server) = exec.start(command, start) else panic("the server didn't start")
  if Exec.stream(server, :output)?.next() is none { panic("the server didn't listen") }
  server
}

pub fn stop_server(server: exec.Child) {
  check(exec.stop(server, :term, 30s) is :exited(0), "a shutdown is clean")
}

// ## Clients

pub fn connect() -> net.Conn { net.connect("127.0.0.1", port()) }

// Signs in, sends all the requests without waiting and closes its sending side. Returns the
// replies' lines, which it starts to read after `pause`. The server mustn't cut it off.
pub fn exchange(user: Str, requests: [Text], pause: Duration = 0s) -> List<Text> {
  exchanged = try_exchange(user, requests, pause)
  check(exchanged.has_ended_cleanly, "{user} isn't cut off")
  exchanged.replies
}

// `replies` has the whole lines that came after the welcome.
pub data Exchanged { replies: List<Text>, has_ended_cleanly: Bool }

// The same, for when the server may die or cut the client off. `on_progress` is told how many lines
// of replies have come so far.
pub fn try_exchange(
  user: Str,
  requests: [Text],
  pause: Duration = 0s,
  on_progress: concurrent fn(Int) = ignore_progress,
) -> Exchanged {
  socket = connect()
  (is_all_sent, (received, is_all_read)) = tasks.all(
    () => send_all(socket, "HELLO token-for-tests-{user}\n{requests.join("\n")}\n"),
    () => {
      if pause > 0s { _ = tasks.sleep(pause) }
      read_all(socket, line_count => on_progress(line_count - 1))
    },
  )
  lines = received.cut_last('\n').0.lines()
  Exchanged {
    replies: lines.last_items(max(lines.size - 1, 0)).map(line => line),
    has_ended_cleanly: is_all_sent and is_all_read and received.ends_with("\n"),
  }
}

pub fn ignore_progress(_reply_count: Int) {}

// Returns false if the connection broke first.
fn send_all(socket: net.Conn, text: Str) -> Bool {
  socket.add(text.bytes) catch _ { return false }
  Net.shutdown(socket)
  true
}

// Returns what came, and false if the connection broke before the server closed it.
fn read_all(socket: net.Conn, on_lines: fn(Int)) -> (Text, Bool) {
  var bytes = List<u8>(), line_count = 0
  loop {
    next = socket.next() catch _ { return (bytes.utf8_lossy(), false) }
    more = next else return (bytes.utf8_lossy(), true)
    bytes.extend(more)
    line_count += more.count(byte => byte == '\n')
    on_lines(line_count)
  }
}
