// Handles one connection: it reads the player's lines, and sends replies and the hotel's news.
import net
import tasks
import server/listener { Connection, EndReason }
import ./command
import ./help
import ./hotel { silence_limit }
import ./state { Member }
import ./turns

const max_line_size = 256

pub const options: listener.Options = listener.Options {
  idle_timeout: silence_limit,
  shutdown_timeout: 4s,
  files_per_connection: 0,
  memory_per_connection: 96 << 10,  // Most of this is for a full outbox.
  limits: tasks.Limits { cpu: :per_slice(10s), memory: 2 << 20 },
}

pub fn handle_connection(edit connection: Connection) {
  connection.send("{help.greeting}\n")
  member = wait_for_join(edit connection) else return
  serve_member(edit connection, take member)
}

// Returns none if the player quits instead.
fn wait_for_join(edit connection: Connection) -> Member? {
  loop {
    connection.mark_idle()
    line = connection.read_line(max_line_size).utf8_lossy()
    if line.is_blank() { continue }
    reply = {
      match command.parse(line) {
        :join(waiter, hotel) =>
          return turns.wait_in_queue(edit connection, ticket => state.join(hotel, waiter, ticket))
        :rejoin(waiter, hotel, code) => return turns.wait_in_queue(
          edit connection,
          ticket => state.rejoin(hotel, waiter, code, ticket),
        )
        :play(_) => "Sorry: type join NAME first."
        :help => help.commands
        :rules => help.rules
        :quit => break
      }
    } catch e {
      if e is EndReason(reason) { fail reason }
      "Sorry: {e}"
    }

    connection.send("{reply}\n")
  }

  connection.send("Goodbye.\n")
  none
}

fn serve_member(edit connection: Connection, take member: Member) {
  loop {
    outbox = member.take_mail()
    connection.send(outbox.text)
    if outbox.is_last { return }

    // The listener counts silence from the last input, so its limit is off while the hotel allows
    // more than that.
    may_be_silent = member.may_be_silent()
    connection.idle_timeout = if may_be_silent { forever } else { silence_limit }
    connection.mark_idle()
    bytes = connection.read_line_or(max_line_size, member.mail_signal(), () => {
      member.has_mail() or member.may_be_silent() != may_be_silent
    }) else continue

    line = bytes.utf8_lossy()
    if line.is_blank() { continue }
    {
      match command.parse(line) {
        :join(_, _) | :rejoin(_, _, _) => member.tell("Sorry: you've already joined.")
        :play(move) => turns.wait_behind_queue(edit connection, () => member.play(move))
        :help => member.tell(help.commands)
        :rules => member.tell(help.rules)
        :quit => break
      }
    } catch e {
      if e is EndReason(reason) { fail reason }
      member.tell("Sorry: {e}")
    }
  }

  // The waiter leaves first, so that a failure to send this doesn't count as being cut off.
  member.tell("Goodbye.")
  connection.send(member.leave())
}

// The listener calls this whenever a connection ends, unless handle_connection returned normally.
pub fn send_goodbye(socket: net.Conn, reason: EndReason) {
  why = match reason {
    :full => "the server is full"
    :draining => "the server is shutting down"
    :idle => "you were silent for too long"
    :too_long => "that line was too long"
    :stopped(_) | :closed | :aborted => return
  }

  _ = Net.write(socket, "Goodbye: {why}.\n")
}
