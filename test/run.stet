// Runs the built server, for what a simulation can't show: real sockets and many players.
//
// This starts in an empty folder, with the program's path in PROGRAM and a free port in PORT.
import exec
import net
import settings
import unix

const hotel_count = 100
const waiters_per_hotel = 4

// Reads until `marker` has arrived, and returns all that was read.
fn read_through(client: net.Conn, marker: Str) -> Text {
  var bytes = List<u8>()
  while not bytes.contains(marker) {
    bytes.extend(client.next() else panic("the connection closed before {marker}"))
  }

  bytes.utf8_lossy()
}

fn main() {
  program = Env.get("PROGRAM") else panic("PROGRAM isn't set")
  port = settings.port("PORT") else panic("PORT isn't set")
  command = exec.any_program(program, ["--listen", "127.0.0.1:{port}"])
  :started(server) = exec.start(command, exec.Start { output: :pipe, error: :inherit })
    else panic("the server didn't start")
  if Exec.stream(server, :output)?.next() is none { panic("the server didn't start") }

  var clients = List<net.Conn>()
  for _ in 0..hotel_count * waiters_per_hotel { clients.push(net.connect("127.0.0.1", port)) }
  for i, client in clients { client.add("join w{i} h{i / waiters_per_hotel}\n".bytes) }
  for i, client in clients { _ = read_through(client, "w{i} joins") }

  // On Windows, :term is a kill.
  stopped = exec.stop(server, :term, 10s)
  if stopped is not :exited(0) and Process.system() is not :windows {
    panic("the server didn't stop cleanly")
  }
}
