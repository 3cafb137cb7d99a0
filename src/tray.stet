// The in-tray, where requests wait for the engine in the order that they arrived.
//
// A connection that called the engine itself would read nothing until the disk had answered, and
// meanwhile someone else could overtake its next lodgement. So it leaves each request here and
// reads on, and one task, the clerk, takes them to the engine and brings back the replies.
import tasks
import server/config
import server/state_machine
import ./desk { Engine }
import ./protocol { Outcome, Request }
import ./refusal { Refusal }

const slip_added = tasks.Notify.new()
const reply_added = tasks.Notify.new()

// The engine builds all of a trip's results before any is sent, and a query's can be large.
const max_queries_per_trip = 16

// A query is refused while this many bytes of replies are waiting for its client. The first is
// enough for 100 full pages, and the second for one trip's.
const max_unsent = 1_536 << 10
const max_unsent_when_memory_is_short = 256 << 10

// A line that's refused goes through the tray too, so that its reply keeps its turn.
pub type Content = request(Request) | refused(Refusal)

data Slip { seat_id: Int, arrived: Moment, content: Content }

fn Slip.is_query(self) -> Bool { @content is :request(:look_up(_)) }

pub shared port Tray = InTray {
  add_seat,
  remove_seat,
  add_slip,
  has_slips,
  take_slips,
  add_reply,
  has_replies,
  unsent_bytes,
  take_reply,
}

// The replies that one connection has yet to send, and their total size.
type Outbox { replies: Deque<Text> = Deque(), bytes: Size = 0 }

// What the tray keeps for one Seat. It counts the requests itself, since a connection that's
// stopped for lack of memory can't wait for them.
type SeatState {
  user: Text,
  outbox: Outbox = Outbox {},
  waiting: Size = 0,  // Its requests that haven't been carried out yet.
  has_ended: Bool = false,
}

pub type ConnectionLimit = Int where it >= 1, "has to be at least 1"

pub type InTray {
  connections_per_user: ConnectionLimit,
  slips: Deque<Slip> = Deque(),
  seats: Map<Int, SeatState> = Map(),
  last_id: Int = 0,
}
  // **Connections.** No user has more seats than the limit.
  claim every user: Text { seats_of(@seats, user) <= @connections_per_user }
  claim every method { @connections_per_user == old @connections_per_user }

  // A connection that has ended has a seat only while it has requests waiting.
  claim every _, seat in @seats { not seat.has_ended or seat.waiting > 0 }

  // One that hasn't ended keeps its seat, and no id is used twice.
  claim every method except [remove_seat] {
    every id, before in old @seats {
      before.has_ended
        or (@seats.get(id) is some(after) and after.user == before.user and not after.has_ended)
    }
  }
  claim every id, _ in @seats { id <= @last_id }

spec fn seats_of(seats: Map<Int, SeatState>, user: Text) -> Int {
  seats.values().count(seat => seat.user == user)
}

pub fn new(connections_per_user: ConnectionLimit) -> InTray { InTray { connections_per_user } }

fn InTray.add_seat(edit self, user: Text) -> Int? {
  // Only the user's own seats can keep them out, and nobody's is taken from them.
  claim (result is none) == (seats_of(old @seats, user) >= @connections_per_user)
  claim every name: Text {
    seats_of(@seats, name)
      == seats_of(old @seats, name) + if result is not none and name == user { 1 } else { 0 }
  }

  if @seats.count((_, seat) => seat.user == user) >= @connections_per_user { return none }
  @last_id += 1
  @seats[@last_id] = SeatState { user }
  @last_id
}

fn InTray.remove_seat(edit self, id: Int) {
  claim if @seats.get(id) is some(seat) { seat.has_ended }
  claim every other, seat in old @seats { other == id or @seats.get(other) == seat }

  edit seat = @seats.get(id) else return
  seat.has_ended = true
  seat.outbox = Outbox {}
  if seat.waiting == 0 { _ = @seats.swap_remove(id) }
}

fn InTray.add_slip(edit self, take slip: Slip) {
  @seats[slip.seat_id].waiting += 1
  @slips.push_back(slip)
  slip_added.wake_all()
}

fn InTray.has_slips(self) -> Bool { not @slips.is_empty() }

// Takes the slips for one trip to the engine.
fn InTray.take_slips(edit self) -> List<Slip> {
  claim result.count(slip => slip.is_query()) <= max_queries_per_trip

  // They're the oldest ones, in order, and there's at least one if any is waiting.
  claim result + @slips.items() == old @slips.items()
  claim result.is_empty() == old @slips.is_empty()

  var trip = List<Slip>(), queries = 0
  while queries < max_queries_per_trip {
    invariant queries == trip.count(slip => slip.is_query())

    slip = @slips.pop_front() else break
    if slip.is_query() { queries += 1 }
    trip.push(slip)
  }

  trip
}

fn InTray.add_reply(edit self, id: Int, take reply: Text) {
  edit seat = @seats[id]
  seat.waiting -= 1
  if seat.has_ended {
    if seat.waiting == 0 { _ = @seats.swap_remove(id) }
    return
  }

  reply.shrink_to_fit()
  seat.outbox.bytes += reply.size
  seat.outbox.replies.push_back(reply)
  reply_added.derive(id).wake_all()
}

fn InTray.has_replies(self, id: Int) -> Bool { not @seats[id].outbox.replies.is_empty() }

fn InTray.unsent_bytes(self, id: Int) -> Size { @seats[id].outbox.bytes }

fn InTray.take_reply(edit self, id: Int) -> Text? {
  edit outbox = @seats[id].outbox
  reply = try outbox.replies.pop_front()
  outbox.bytes -= reply.size
  reply
}

// ## A connection's side

// One of the connections that a user is allowed. Its requests are carried out even if it leaves
// first.
pub unique type Seat { id: Int, pub readonly unanswered: Size = 0 } cleanup Tray.remove_seat(id)

pub fn take_seat(user: Text) -> Seat fails Refusal {
  id = Tray.add_seat(user) else fail Refusal.too_many_connections
  Seat { id }
}

pub fn Seat.hand_in(edit self, arrived: Moment, take content: Content) {
  @unanswered += 1
  Tray.add_slip(Slip { seat_id: @id, arrived, content })
}

pub fn Seat.on_reply(self) -> tasks.Notify { reply_added.derive(@id) }

pub fn Seat.has_replies(self) -> Bool { Tray.has_replies(@id) }

// Replies are taken one at a time, so that the rest still count while a slow client is sent this
// one.
pub fn Seat.take_reply(edit self) -> Text? {
  reply = try Tray.take_reply(@id)
  @unanswered -= 1
  reply
}

// Returns false if the task is canceled first.
pub fn Seat.wait_for_reply(self) -> Bool { @on_reply().wait_until(forever, () => @has_replies()) }

// Waits until every request has been carried out, or the task is canceled.
pub fn Seat.discard_replies(edit self) {
  while @unanswered > 0 and @wait_for_reply() { _ = @take_reply() }
}

// ## The clerk

// Runs until it's canceled. The slips in a trip share one write to the disk.
pub fn run_clerk() {
  while slip_added.wait_until(forever, () => Tray.has_slips()) {
    slips = Tray.take_slips()
    outcomes = state_machine.call_all(Engine, slips.flat_map(slip => slip.calls()))
    var calls_done = 0
    for slip in slips {
      calls_done += slip.calls().size
      outcome: Outcome = match slip.content {
        // Only a query can be refused once it has been run, since it did nothing.
        :request(:look_up(_)) if is_far_behind(slip.seat_id) => :refused(:try_later)
        :request(_) => outcomes[calls_done - 1]
        :refused(reason) => :refused(reason)
      }

      Tray.add_reply(slip.seat_id, protocol.reply(outcome))
    }
  }
}

fn is_far_behind(seat_id: Int) -> Bool {
  limit = if config.has_memory_for_growth() { max_unsent } else { max_unsent_when_memory_is_short }
  Tray.unsent_bytes(seat_id) >= limit
}

// The engine's calls for a slip, of which the last gives its reply. If an `:expire` can't be saved,
// the query still reports what is saved.
fn Slip.calls(self) -> List<Request> {
  // The clerk adds nothing of its own but an expiry, as of the moment that the slip arrived.
  claim every call in result {
    @content == :request(call) or call == :execute(:expire(@arrived))
  }

  match @content {
    :request(:execute(command)) => [:execute(command)]
    :request(:look_up(query)) => [:execute(:expire(@arrived)), :look_up(query)]
    :refused(_) => []
  }
}
