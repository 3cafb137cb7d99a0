// The in-tray, where requests wait for the engine in the order that they arrived.
//
// A connection that called the engine itself would read nothing until the disk had answered, and
// meanwhile someone else could overtake its next lodgement. So it leaves each request here and
// reads on, and one task, the clerk, takes them to the engine and brings back the replies.
import tasks
import server/state_machine
import ./desk { Engine }
import ./protocol { Outcome, Request }
import ./refusal { Refusal }

const slip_added = tasks.Notify.new()
const reply_added = tasks.Notify.new()

// The engine builds all of a trip's results before any is sent, and a query's can be large.
const max_queries_per_trip = 16

// A line that's refused goes through the tray too, so that its reply keeps its turn.
pub type Content = request(Request) | refused(Refusal)

data Slip { seat_id: Int, arrived: Moment, content: Content }

fn Slip.is_query(self) -> Bool { @content is :request(:look_up(_)) }

pub shared port Tray = InTray {
  add_seat,
  remove_seat,
  add_slip,
  has_slips,
  take_slips,
  add_reply,
  has_replies,
  take_replies,
}

pub type InTray { slips: List<Slip> = [], replies: Map<Int, List<Text>> = Map(), last_id: Int = 0 }

pub fn new() -> InTray { InTray {} }

fn InTray.add_seat(edit self) -> Int {
  @last_id += 1
  @replies[@last_id] = []
  @last_id
}

fn InTray.remove_seat(edit self, id: Int) { _ = @replies.swap_remove(id) }

fn InTray.add_slip(edit self, take slip: Slip) {
  @slips.push(slip)
  slip_added.wake_all()
}

fn InTray.has_slips(self) -> Bool { not @slips.is_empty() }

fn InTray.take_slips(edit self) -> List<Slip> {
  claim result.count(slip => slip.is_query()) <= max_queries_per_trip

  replace(edit @slips, [])
}

fn InTray.add_reply(edit self, id: Int, take reply: Text) {
  edit replies = @replies.get(id) else return  // The client has gone.
  replies.push(reply)
  reply_added.derive(id).wake_all()
}

fn InTray.has_replies(self, id: Int) -> Bool { not @replies[id].is_empty() }

fn InTray.take_replies(edit self, id: Int) -> List<Text> { replace(edit @replies[id], []) }

// ## A connection's side

// One connection's place at the desk. Its requests are carried out even if it leaves first.
pub unique type Seat { id: Int, pub readonly unanswered: Size = 0 } cleanup Tray.remove_seat(id)

pub fn take_seat() -> Seat { Seat { id: Tray.add_seat() } }

pub fn Seat.hand_in(edit self, arrived: Moment, take content: Content) {
  @unanswered += 1
  Tray.add_slip(Slip { seat_id: @id, arrived, content })
}

pub fn Seat.on_reply(self) -> tasks.Notify { reply_added.derive(@id) }

pub fn Seat.has_replies(self) -> Bool { Tray.has_replies(@id) }

pub fn Seat.take_replies(edit self) -> List<Text> {
  replies = Tray.take_replies(@id)
  @unanswered -= replies.size
  replies
}

// ## The clerk

// Runs until it's canceled. All the slips that are waiting share one write to the disk.
pub fn run_clerk() {
  while slip_added.wait_until(forever, () => Tray.has_slips()) {
    slips = Tray.take_slips()
    outcomes = state_machine.call_all(Engine, slips.flat_map(slip => slip.calls()))
    var calls_done = 0
    for slip in slips {
      calls_done += slip.calls().size
      outcome: Outcome = match slip.content {
        :request(_) => outcomes[calls_done - 1]
        :refused(reason) => :refused(reason)
      }

      Tray.add_reply(slip.seat_id, protocol.reply(outcome))
    }
  }
}

// The engine's calls for a slip, of which the last gives its reply. If an `:expire` can't be saved,
// the query still reports what is saved.
fn Slip.calls(self) -> List<Request> {
  // The clerk adds nothing of its own but an expiry, as of the moment that the slip arrived.
  claim every call in result {
    @content == :request(call) or call == :execute(:expire(@arrived))
  }

  match @content {
    :request(:execute(command)) => [:execute(command)]
    :request(:look_up(query)) => [:execute(:expire(@arrived)), :look_up(query)]
    :refused(_) => []
  }
}
