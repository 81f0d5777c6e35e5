// Makes `join`, `rejoin`, `hire` and `fire` wait their turn. pace.stet says how often turns come.
//
// A command is tried on a draft of the state, and then asks for a turn. If there's none, it fails
// with NotYet, which drops the draft, and its connection waits and tries it again. So it's judged
// when its turn comes, and one that's refused neither waits nor uses a turn.
import shared_state { KeyQueue, Table, Visitor }
import tasks
import server/listener { Connection, EndReason, WaitResult }
import ./hand { PlanError }
import ./hotel { Refusal }
import ./name { Name }
import ./pace { Pace, StaffChange }
import ./state { Member, Shared }

const much_input = 32 << 10  // half of what the listener reads ahead during a wait
const retry_time = 100ms     // how often a command that's next asks whether its turn has come
const shortest_pause = 400us
const longest_pause = 1s

const queue_moved = tasks.Notify.new()
const never_woken = tasks.Notify.new()

// A change that wants a turn. `waiter` is whoever typed it.
pub data Request { hotel: Name, waiter: Name, change: StaffChange }

// A command fails with this if it would have been accepted, but has to wait its turn.
pub data NotYet { request: Request }

// Newcomers wait in one queue for the hotel. Each seat has another, which only its code gets into.
data QueueKey { hotel: Name, seat: Name? }

fn Request.queue(self) -> QueueKey {
  QueueKey { hotel: @hotel, seat: if @change is :join { none } else { @waiter } }
}

pub type TicketNumber = distinct Int

pub type Turns {
  paces: Table<Name, Pace> = Table(),  // for each hotel that has a person in it
  queues: Table<QueueKey, KeyQueue<TicketNumber>> = Table(),  // only those that aren't empty
  ticket_count: Int = 0,
}

pub fn Turns.new() -> Turns { Turns {} }

pub fn Turns.visit_tables(edit self, edit visitor: Visitor) {
  @paces.visit(edit visitor)
  @queues.visit_with_rows(edit visitor, KeyQueue.visit)
}

// With no ticket, it's only a request's turn if its queue is empty.
fn Turns.is_turn(self, request: Request, ticket: TicketNumber?, now: MonotonicTime) -> Bool {
  if @queues.get(request.queue())?.first() != ticket { return false }
  pace = @paces.get(request.hotel) else return true
  pace.allows(request.change, request.waiter, now)
}

// Call this after making the change, so that a refusal comes first.
pub fn Turns.use_turn(edit self, request: Request, ticket: TicketNumber? = none) {
  now = Clock.monotonic()
  if not @is_turn(request, ticket, now) { fail NotYet { request } }
  @paces.get_or_insert(request.hotel, Pace()).record(request.change, request.waiter, now)
}

pub fn Turns.forget_pace(edit self, hotel: Name) { @paces.remove(hotel) }

// A place in a queue, which is given up when this is dropped.
unique type Ticket { request: Request, number: TicketNumber } cleanup leave_queue(request, number)

fn Ticket.new(request: Request) -> Ticket {
  number = shared_state.change(Shared, (state, _) => {
    state.turns.ticket_count += 1
    last = TicketNumber(state.turns.ticket_count)
    state.turns.queues.get_or_insert(request.queue(), KeyQueue()).push_back(last)
    last
  })

  Ticket { request, number }
}

fn leave_queue(request: Request, number: TicketNumber) {
  shared_state.change(Shared, (state, tx) => {
    edit queue = state.turns.queues.get_to_edit(request.queue()) else return
    queue.remove(number)
    first = queue.first() else return state.turns.queues.remove(request.queue())
    tx.wake_all(queue_moved.derive(Int(first)))
  })
}

// This is woken when the ticket becomes the first in its queue.
fn Ticket.signal(self) -> tasks.Notify { queue_moved.derive(Int(@number)) }

fn Ticket.is_first(self) -> Bool {
  shared_state.read(Shared, state => state.turns.queues.at(@request.queue()).first() == @number)
}

fn Ticket.is_called(self) -> Bool {
  now = Clock.monotonic()
  shared_state.read(Shared, state => state.turns.is_turn(@request, @number, now))
}

// Carries out a `join` or a `rejoin`. Many connections may want the same turn, so one that has to
// wait takes a ticket, and they're served in order of arrival.
pub fn wait_in_queue(
  edit connection: Connection,
  attempt: fn(TicketNumber?) -> Member fails Refusal | NotYet,
) -> Member {
  ticket = { return attempt(none) } catch NotYet(not_yet) { Ticket(not_yet.request) }
  loop {
    wait_until_called(edit connection, ticket)
    { return attempt(ticket.number) } catch NotYet {}
  }
}

// Carries out a move, which may be a `hire` or a `fire`. Those take no ticket, so any `rejoin` in
// the seat's queue goes first, and can take the seat from a connection that's flooding. Only the
// seat's own flood makes this wait, and not for long, so its mail can wait too.
pub fn wait_behind_queue(
  edit connection: Connection,
  attempt: fn() fails Refusal | PlanError | NotYet,
) {
  loop {
    { return attempt() } catch NotYet {}
    prepare_to_wait(edit connection)
    _ = connection.wait_for(never_woken, retry_time, () => false)
  }
}

fn wait_until_called(edit connection: Connection, ticket: Ticket) {
  var pause = shortest_pause, probe = Probe {}
  while not ticket.is_called() {
    probe.send_if_needed(edit connection)
    prepare_to_wait(edit connection)
    was_first = ticket.is_first()
    ending = connection.wait_for(ticket.signal(), pause, () => ticket.is_first() != was_first)
    probe.notice(connection, ending)
    pause = next_pause(pause, was_first, ending)
  }
}

// Each pause ends with a look for the ticket's turn, and perhaps a probe. They're short as a client
// joins the queue and as it reaches the front, and then grow, so that a long queue costs little.
fn next_pause(pause: Duration, was_first: Bool, ending: WaitResult) -> Duration {
  if ending is :condition_met { return shortest_pause }
  min(pause * 4, if was_first { retry_time } else { longest_pause })
}

// Clients that have hung up mustn't clog the queue or fill the server. But a script that has only
// closed its sending side looks the same, and a close can't be seen behind a lot of unread input.
// Only writing can tell, so such a client is sent blank lines. If it has gone, that fails.
type Probe { may_have_gone: Bool = false }

fn Probe.notice(edit self, connection: Connection, ending: WaitResult) {
  if ending is :peer_closed or connection.buffered_size() > much_input { @may_have_gone = true }
}

fn Probe.send_if_needed(self, edit connection: Connection) {
  if @may_have_gone { connection.send("\n") }
}

// A read sends the replies so far and notices a shutdown, but other waits do neither.
fn prepare_to_wait(edit connection: Connection) {
  connection.mark_idle()
  connection.flush()
  if listener.is_draining() { fail EndReason.draining }
}
