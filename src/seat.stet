// A waiter's place in a hotel: its secret code, who holds it, and what they have yet to be sent.
import clock
import sha256

const code_size = 12
const code_radix = 36             // the digits and the lower-case letters
const max_outbox_size = 64 << 10  // A player who falls further behind than this is disconnected.

// What a player has yet to be sent. If `is_last` is set, their connection ends after that.
pub data Outbox { text: Text = "", is_last: Bool = false }

fn Outbox.add(edit self, lines: Str) {
  if @is_last { return }
  @is_last = @text.size + lines.size > max_outbox_size
  @text.add(if @is_last { "Goodbye: you fell too far behind." } else { lines })
  @text.add("\n")
}

// Stands for one connection. No two ever have the same number.
pub type Holder = distinct Int

pub type Seat {
  code: Text?,  // private, so that it can only leave through this seat's own outbox
  pub readonly holder: Holder?,  // none for a robot, and while a person is away
  outbox: Outbox = Outbox {},
}
  claim every method { @code == old @code }

  // No connection ever holds a robot's seat.
  claim @code is not none or @holder is none

pub fn Seat.new(holder: Holder) -> Seat {
  Seat { code: clock.random_id(code_radix.pow(code_size)).to_radix(code_radix, code_size), holder }
}

// It has no code, so no connection can ever take it.
pub fn Seat.for_robot() -> Seat { Seat { code: none, holder: none } }

pub fn Seat.is_robot(self) -> Bool { @code is none }

// Returns false if the code is wrong. Mail that the last holder wasn't sent is dropped.
pub fn Seat.take_back(edit self, code: Str, holder: Holder) -> Bool {
  claim result == (old self).has_code(code)

  own_code = @code else return false
  if not sha256.constant_time_eq(code, own_code) { return false }
  @holder = holder
  @outbox = Outbox {}
  true
}

pub fn Seat.vacate(edit self) {
  @holder = none
  @outbox = Outbox {}
}

pub fn Seat.tell(edit self, lines: Str) {
  if @holder is not none { @outbox.add(lines) }
}

pub fn Seat.tell_code(edit self, introduction: Str) {
  code = @code else panic("only a person joins")
  @tell("{introduction} {code}")
}

pub fn Seat.has_mail(self) -> Bool { not @outbox.text.is_empty() }

pub fn Seat.take_mail(edit self) -> Outbox { replace(edit @outbox, Outbox {}) }

// The rest of this file defines the terms that the claims use.

pub spec fn Seat.has_code(self, code: Str) -> Bool { @code == code }

// Whether it has the same code as `before`, and hasn't gone to another connection.
pub spec fn Seat.is_kept(self, before: Seat) -> Bool {
  @code == before.code and (@holder is none or @holder == before.holder)
}

// This is `tell` in a form that claims can call.
pub fn Seat.after(self, lines: Str) -> Seat {
  var seat = copy self
  seat.tell(lines)
  seat
}

// This is what `take_back` or `vacate` makes of a seat.
pub spec fn Seat.held_by(self, holder: Holder?) -> Seat {
  Seat { code: @code, holder: if @code is none { none } else { holder } }
}
