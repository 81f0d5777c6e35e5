// Handles one connection: it reads the player's lines, and sends replies and the hotel's news.
import net
import tasks
import server/listener { Connection, EndReason }
import ./command { Move }
import ./help
import ./hotel { Refusal, silence_limit }
import ./state { Member, NotYet, Ticket, TicketNumber }

const max_line_size = 256
const much_input = 32 << 10  // half of what the listener reads ahead during a wait
const retry_time = 100ms     // how often a command that's next asks whether its turn has come
const shortest_pause = 400us

pub const options: listener.Options = listener.Options {
  idle_timeout: silence_limit,
  shutdown_timeout: 4s,
  files_per_connection: 0,
  memory_per_connection: 96 << 10,  // Most of this is for a full outbox.
  limits: tasks.Limits { cpu: :per_slice(10s), memory: 2 << 20 },
}

pub fn handle_connection(edit connection: Connection) {
  connection.send("{help.greeting}\n")
  member = wait_for_join(edit connection) else return
  serve_member(edit connection, take member)
}

// Returns none if the player quits instead.
fn wait_for_join(edit connection: Connection) -> Member? {
  loop {
    connection.mark_idle()
    line = connection.read_line(max_line_size).utf8_lossy()
    if line.is_blank() { continue }
    reply = {
      match command.parse(line) {
        :join(waiter, hotel) =>
          return get_seat(edit connection, ticket => state.join(hotel, waiter, ticket))
        :rejoin(waiter, hotel, code) =>
          return get_seat(edit connection, ticket => state.rejoin(hotel, waiter, code, ticket))
        :play(_) => "Sorry: type join NAME first."
        :help => help.commands
        :rules => help.rules
        :quit => break
      }
    } catch e {
      if e is EndReason(reason) { fail reason }
      "Sorry: {e}"
    }

    connection.send("{reply}\n")
  }

  connection.send("Goodbye.\n")
  none
}

// Joins or rejoins, first waiting in line if it has to.
fn get_seat(
  edit connection: Connection,
  attempt: fn(TicketNumber?) -> Member fails Refusal | NotYet,
) -> Member {
  ticket = { return attempt(none) } catch NotYet(request) { Ticket(request) }
  loop {
    wait_until_called(edit connection, ticket)
    { return attempt(ticket.number) } catch NotYet {}
  }
}

// Clients that have hung up mustn't clog the line or fill the server. But a script that has only
// closed its sending side looks the same, and a close can't be seen behind a lot of unread input.
// Only writing can tell, so such a client is sent blank lines. They come quickly as it joins the
// line and as it reaches the front, and otherwise slowly, so that a long line costs little.
fn wait_until_called(edit connection: Connection, ticket: Ticket) {
  var pause = shortest_pause, may_have_gone = false
  while not ticket.is_called() {
    if may_have_gone { connection.send("\n") }
    prepare_to_wait(edit connection)
    is_first = ticket.is_first()
    ending = connection.wait_for(ticket.signal(), pause, () => ticket.is_first() != is_first)
    if ending is :peer_closed or connection.buffered_size() > much_input { may_have_gone = true }
    longest_pause = if is_first { retry_time } else { 1s }
    pause = if ending is :condition_met { shortest_pause } else { min(pause * 4, longest_pause) }
  }
}

// Only the waiter's own flood makes this wait, and not for long, so their mail can wait too.
fn play_in_turn(edit connection: Connection, member: Member, move: Move) {
  loop {
    { return member.play(move) } catch NotYet {}
    prepare_to_wait(edit connection)
    _ = connection.wait_for(member.mail_signal(), retry_time, () => false)
  }
}

// A read sends the replies so far and notices a shutdown, but other waits do neither.
fn prepare_to_wait(edit connection: Connection) {
  connection.mark_idle()
  connection.flush()
  if listener.is_draining() { fail EndReason.draining }
}

fn serve_member(edit connection: Connection, take member: Member) {
  loop {
    outbox = member.take_mail()
    connection.send(outbox.text)
    if outbox.is_last { return }

    // The listener counts silence from the last input, so its limit is off while the hotel allows
    // more than that.
    may_be_silent = member.may_be_silent()
    connection.idle_timeout = if may_be_silent { forever } else { silence_limit }
    connection.mark_idle()
    bytes = connection.read_line_or(max_line_size, member.mail_signal(), () => {
      member.has_mail() or member.may_be_silent() != may_be_silent
    }) else continue

    line = bytes.utf8_lossy()
    if line.is_blank() { continue }
    {
      match command.parse(line) {
        :join(_, _) | :rejoin(_, _, _) => member.tell("Sorry: you've already joined.")
        :play(move) => play_in_turn(edit connection, member, move)
        :help => member.tell(help.commands)
        :rules => member.tell(help.rules)
        :quit => break
      }
    } catch e {
      if e is EndReason(reason) { fail reason }
      member.tell("Sorry: {e}")
    }
  }

  // The waiter leaves first, so that a failure to send this doesn't count as being cut off.
  member.tell("Goodbye.")
  connection.send(member.leave())
}

// The listener calls this whenever a connection ends, unless handle_connection returned normally.
pub fn send_goodbye(socket: net.Conn, reason: EndReason) {
  why = match reason {
    :full => "the server is full"
    :draining => "the server is shutting down"
    :idle => "you were silent for too long"
    :too_long => "that line was too long"
    :stopped(_) | :closed | :aborted => return
  }

  _ = Net.write(socket, "Goodbye: {why}.\n")
}
