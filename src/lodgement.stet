// One dealing that has been lodged, and what may be done to it. register.stet has the rules that
// depend on other lodgements.
import bytes { Bytes }
import ./refusal { Refusal }

pub const max_word_size = 64
pub const max_remarks_size = 1_000

// The first lodgement is number 1.
pub type Number = Int where it >= 1

// Only upper case is allowed, so that one parcel can't have two queues.
pub type Parcel = Text where is_word(it) and it == it.upper_ascii()

// A lodger's own name for a lodgement, which makes it safe to send again.
pub type Reference = Text where is_word(it)

// Free text. Other people's terminals show it, so it has no control characters.
pub type Remarks = Text where is_remarks(it)

fn is_word(text: Str) -> Bool {
  1 <= text.size <= max_word_size
    and text.bytes.all(byte => byte.is_letter() or byte.is_digit() or byte is '-' | '/' | '.' | '_')
}

fn is_remarks(text: Str) -> Bool {
  not text.is_blank()
    and text.size <= max_remarks_size
    and not text.chars.any(char => char.is_unsafe_to_print())
}

pub type Kind = transfer | mortgage | discharge | lease | other

// What a conveyancer hands in.
pub data Application {
  lodger: Text,
  reference: Reference,
  parcel: Parcel,
  kind: Kind,
  details: Remarks,
}

pub type Status = pending | registered | rejected

// An open lodgement has a place in its parcel's queue, and holds up the dealings behind it.
pub fn Status.is_open(self) -> Bool {
  match self {
    :pending => true
    :registered | :rejected => false
  }
}

pub type Action = register | reject(reason: Remarks)

// Who did what to a lodgement, and when.
pub data Act { at: Moment, user: Text, action: Action }

pub type Lodgement {
  pub readonly application: Application,
  pub readonly lodged_at: Moment,
  pub readonly status: Status,
  pub readonly history: List<Act> = [],
}

pub Lodgement is Bytes

pub fn Lodgement.new(application: Application, lodged_at: Moment) -> Lodgement {
  Lodgement { application, lodged_at, status: :pending }
}

// Returns the status that an act would lead to, or fails if it isn't allowed.
pub fn Lodgement.status_after(self, act: Act) -> Status fails Refusal {
  if not @status.is_open() { fail Refusal.closed }
  match act.action {
    :register => :registered
    :reject(_) => :rejected
  }
}

pub fn Lodgement.apply(edit self, act: Act) fails Refusal {
  @status = @status_after(act)
  @history.push(act)
}
