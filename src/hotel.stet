// One hotel: the waiters who play together, and what each of them has yet to be told.
import ./name { Name }

const max_waiters = 4
const max_outbox_size = 64 << 10  // A player who falls further behind than this is disconnected.

// What a player has yet to be sent. If `is_last` is set, their connection ends after that.
pub data Outbox { text: Text = "", is_last: Bool = false }

fn Outbox.add(edit self, lines: Str) {
  if @is_last { return }
  @is_last = @text.size + lines.size > max_outbox_size
  @text.add(if @is_last { "Goodbye: you fell too far behind." } else { lines })
  @text.add("\n")
}

pub table Refusal | advice: Str {
  name_taken      | "somebody in that hotel has that name."
  hotel_full      | "that hotel has four waiters. Pick another with join NAME HOTEL."
}

pub Refusal is Shown {
  fn text(self) -> Text { @advice }
}

pub type Hotel {
  name: Name,
  outboxes: Map<Name, Outbox> = Map(),  // one for each waiter who is here, in order of arrival
}

pub fn Hotel.new(name: Name) -> Hotel { Hotel { name } }

pub fn Hotel.is_empty(self) -> Bool { @outboxes.is_empty() }

pub fn Hotel.has_mail(self, waiter: Name) -> Bool { not @outboxes[waiter].text.is_empty() }

pub fn Hotel.take_mail(edit self, waiter: Name) -> Outbox {
  replace(edit @outboxes[waiter], Outbox {})
}

pub fn Hotel.tell(edit self, waiter: Name, lines: Str) { @outboxes[waiter].add(lines) }

fn Hotel.tell_everyone(edit self, lines: Str) {
  for waiter in @outboxes.keys() { @tell(waiter, lines) }
}

pub fn Hotel.join(edit self, waiter: Name) {
  if @outboxes.has(waiter) { fail Refusal.name_taken }
  if @outboxes.size >= max_waiters { fail Refusal.hotel_full }
  @outboxes[waiter] = Outbox {}
  @tell_everyone("{waiter} joins the staff of hotel {@name}: {@outboxes.keys().join(", ")}.")
}

pub fn Hotel.leave(edit self, waiter: Name) {
  @outboxes.retain((name, _) => name != waiter)
  @tell_everyone("{waiter} has left.")
}
