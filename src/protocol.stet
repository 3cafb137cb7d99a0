// Turns a line into a request, and its outcome into a reply. README.md describes the protocol.
import time
import server/state_machine
import ./desk { Answer, Command, Query, Summary, View }
import ./lodgement {
  Act, Action, Application, Dealing, DealingKind, Dealings, Kind, Lodgement, Number, Parcel,
  Reference, Remarks, Settlement, Status,
}
import ./refusal { Refusal }
import ./users { User }

pub const max_line_size = 2_048

pub type Request = state_machine.Call<Command, Query>
pub type Outcome = state_machine.Reply<Answer, Refusal, View>

// ## Requests

// Reads a connection's first line, and returns its token.
pub fn parse_hello(line: [u8]) -> Str fails Refusal {
  token = line.utf8()?.strip_prefix("HELLO ") else fail Refusal.sign_in_first
  token.trim()
}

// Reads a line that arrived from `user` at the time `now`, and checks that their role may send it.
pub fn parse(line: [u8], user: User, now: Moment, caveat_term: Duration) -> Request fails Refusal {
  claim if succeeds {
    may_send(user, result) and is_stamped(result, now, caveat_term)
  }

  (verb, rest) = line.cut(' ')
  var words = Words { rest: (rest else []).utf8() else fail Refusal.bad_arguments }
  request: Request? = match verb.utf8() else "" {
    "LODGE" =>
      words.application(user).map(application => :execute(:lodge(application, now, caveat_term)))
    "SETTLE" => words.settlement(user).map(settlement => :execute(:settle(settlement, now)))
    "QUEUE" => words.queue_query().map(query => :look_up(query))
    "OPEN" => words.after().map(after => :look_up(:open(user, after)))
    "SHOW" => words.number().map(number => :look_up(:show(number, user)))
    "AHEAD" => words.ahead_query(user).map(query => :look_up(query))
    "FIX" => words.act(user, now, (edit tail) => :fix(try tail.remarks()))
    "CORRECT" => words.act(user, now, (edit tail) => :correct(try tail.parcel()))
    "WITHDRAW" => words.act(user, now, _ => :withdraw)
    "REGISTER" => words.registration(user, now)
    "REQUISITION" => words.act(user, now, (edit tail) => tail.requisition())
    "REJECT" => words.act(user, now, (edit tail) => :reject(try tail.remarks()))
    else => fail Refusal.unknown_command
  }

  if not words.rest.is_blank() { fail Refusal.bad_arguments }
  parsed = request else fail Refusal.bad_arguments
  if parsed is :execute(command) and command.role() != user.role { fail Refusal.not_allowed }
  parsed
}

// Only examiners decide on dealings, only conveyancers lodge, fix, correct and withdraw, and nobody
// acts or asks in another's name. This doesn't call `Command.role`, or a slip there would change it
// too.
pub spec fn may_send(user: User, request: Request) -> Bool {
  match request {
    :execute(:lodge(application, _, _)) =>
      user.role is :conveyancer and application.lodger == user.name
    :execute(:settle(settlement, _)) => user.role is :conveyancer and settlement.lodger == user.name
    :execute(:register(_, act, _)) => user.role is :examiner and act.user == user.name
    :execute(:act(_, act)) => act.user == user.name and match act.action {
      :register | :reject(_) | :requisition(_, _) => user.role is :examiner
      :fix(_) | :correct(_) | :withdraw => user.role is :conveyancer
      :expire => false
    }
    :execute(:expire(_)) => false
    :look_up(:open(asker, _) | :show(_, asker) | :ahead(_, asker, _)) => asker == user
    :look_up(:queue(_, _)) => true
  }
}

// A command carries the desk's own time and caveat term, whatever the client wrote.
pub spec fn is_stamped(request: Request, now: Moment, caveat_term: Duration) -> Bool {
  match request {
    :execute(:lodge(_, at, term)) => at == now and term == caveat_term
    :execute(:act(_, act)) => act.at == now
    :execute(:register(_, act, _)) => act.at == now
    :execute(:settle(_, at) | :expire(at)) => at == now
    :look_up(_) => true
  }
}

// The part of a line that hasn't been read yet.
type Words { rest: Str }

// Returns an empty word at the end of the line.
fn Words.next(edit self) -> Text {
  (word, rest) = @rest.trim_start().cut(' ')
  @rest = rest else ""
  word
}

fn Words.number(edit self) -> Number? { Number.of(try @next().parse_digits(10)) }

fn Words.parcel(edit self) -> Parcel? { Parcel.of(@next().upper_ascii()) }

// Takes the rest of the line.
fn Words.remarks(edit self) -> Remarks? { Remarks.of(replace(edit @rest, "").trim()) }

// Reads the number that a listing starts after, which may be left out.
fn Words.after(edit self) -> Int? {
  if @rest.is_blank() { 0 } else { @next().parse_digits(10) }
}

fn Words.application(edit self, lodger: User) -> Application? {
  reference = try Reference.of(@next())
  parcel = try @parcel()
  kind = try Kind.from_name(@next())
  Application { lodger: lodger.name, reference, parcel, kind, details: try @remarks() }
}

// Takes the rest of the line.
fn Words.settlement(edit self, lodger: User) -> Settlement? {
  reference = try Reference.of(@next())
  var dealings = List<Dealing>()
  for part in replace(edit @rest, "").split('|') {
    var words = Words { rest: part }
    dealings.push(try words.dealing())
  }

  Settlement { lodger: lodger.name, reference, dealings: try Dealings.of(dealings) }
}

fn Words.dealing(edit self) -> Dealing? {
  parcel = try @parcel()
  kind = try DealingKind.of(try Kind.from_name(@next()))
  Dealing { parcel, kind, details: try @remarks() }
}

fn Words.requisition(edit self) -> Action? {
  deadline = try time.parse(@next())
  :requisition(deadline, try @remarks())
}

// Takes the rest of the line.
fn Words.registration(edit self, examiner: User, now: Moment) -> Request? {
  number = try @number()
  var examined = List<Parcel>()
  while not @rest.is_blank() { examined.push(try @parcel()) }

  :execute(:register(number, Act { at: now, user: examiner.name, action: :register }, examined))
}

fn Words.queue_query(edit self) -> Query? {
  parcel = try @parcel()
  :queue(parcel, try @after())
}

fn Words.ahead_query(edit self, asker: User) -> Query? {
  number = try @number()
  :ahead(number, asker, try @after())
}

// Reads a lodgement's number, and then what's to be done to it.
fn Words.act(
  edit self,
  user: User,
  now: Moment,
  read_action: fn(edit Words) -> Action?,
) -> Request? {
  number = try @number()
  action = try read_action(edit self)
  :execute(:act(number, Act { at: now, user: user.name, action }))
}

// ## Replies

pub fn welcome(user: User) -> Text { "OK {user.name} {user.role.name}\n" }

pub fn reply(outcome: Outcome) -> Text {
  match outcome {
    :answered(:lodged(number)) => "OK {number}\n"
    :answered(:settled(span)) => "OK {span.first} {span.last}\n"
    :answered(:done) => "OK\n"
    :looked_up(:listing(summaries)) => counted(summaries.map(summary => summary_line(summary)))
    :looked_up(:record(summary, entry)) => counted([summary_line(summary)] + history_lines(entry))
    :refused(reason) | :looked_up(:refused(reason)) => "ERR {reason.name}\n"
    :failed(failure) => if failure.had_no_effect() { "ERR try_later\n" } else { "ERR uncertain\n" }
  }
}

fn counted(lines: [Text]) -> Text {
  var text = "OK {lines.size}\n"
  for line in lines { text.add("{line}\n") }

  text
}

fn summary_line(summary: Summary) -> Text {
  Summary { number, parcel, kind, lodger, status } = summary
  "{number} {parcel} {kind.name} {lodger} {describe_status(status)}"
}

fn describe_status(status: Status) -> Text {
  match status {
    :pending => "pending"
    :requisitioned(deadline) => "requisitioned {time.format(deadline)}"
    :registered => "registered"
    :rejected => "rejected"
    :standing(until) => "standing {time.format(until)}"
    :withdrawn => "withdrawn"
    :lapsed => "lapsed"
  }
}

fn history_lines(entry: Lodgement) -> List<Text> {
  Application { lodger, reference, details, .. } = entry.application
  lodged_at = time.format(entry.lodged_at)
  var lines: List<Text> = ["{lodged_at} {lodger} lodged {reference} {details}"]
  if entry.settlement is some(span) {
    lines.push("{lodged_at} {lodger} settlement {span.first} {span.last}")
  }

  var parcel = entry.application.parcel
  for act in entry.history {
    lines.push("{time.format(act.at)} {act.user} {describe_action(act.action, parcel)}")
    if act.action is :correct(new_parcel) { parcel = new_parcel }
  }

  lines
}

// `parcel` is the one that the lodgement was on until then.
fn describe_action(action: Action, parcel: Parcel) -> Text {
  match action {
    :register => "registered"
    :reject(reason) => "rejected {reason}"
    :requisition(deadline, defect) => "requisitioned {time.format(deadline)} {defect}"
    :fix(remedy) => "fixed {remedy}"
    :correct(new_parcel) => "corrected {parcel} {new_parcel}"
    :withdraw => "withdrew"
    :expire => "expired"
  }
}
