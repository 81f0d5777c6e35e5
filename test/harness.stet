// What the scripts share: starting the built server, and reading what it sends.
//
// Each script starts in an empty folder, with the program's path in PROGRAM and a free port in
// PORT.
import exec
import net
import settings
import unix

pub type Server { pub readonly port: net.Port, process: exec.Child }

// Returns once the server is listening.
pub fn start_server() -> Server {
  program = Env.get("PROGRAM") else panic("PROGRAM isn't set")
  port = settings.port("PORT") else panic("PORT isn't set")
  command = exec.any_program(program, ["--listen", "127.0.0.1:{port}"])
  :started(process) = exec.start(command, exec.Start { output: :pipe, error: :inherit })
    else panic("the server didn't start")
  if Exec.stream(process, :output)?.next() is none { panic("the server didn't start") }
  Server { port, process }
}

// Returns whether it stopped cleanly.
pub fn Server.stop(self) -> Bool {
  // On Windows, :term is a kill.
  exec.stop(@process, :term, 10s) is :exited(0) or Process.system() is :windows
}

pub fn connect(port: net.Port) -> net.Conn { net.connect("127.0.0.1", port) }

// Reads until one of the markers has arrived, and returns all that was read.
pub fn read_through(client: net.Conn, markers: [Str]) -> Text {
  var bytes = List<u8>()
  loop {
    searched = bytes.size
    bytes.extend(client.next() else panic("the connection closed before {markers}"))
    if markers.any(marker => bytes[max(searched - marker.size, 0)..].contains(marker)) {
      return bytes.utf8_lossy()
    }
  }
}

// As long as a name can be, which makes the most news.
pub fn long_name(number: Int) -> Text { "waiter-{number.zero_pad(9)}" }

// The line that takes a seat back, from what its waiter was sent on joining.
pub fn read_rejoin(screen: Str) -> Text {
  rest = screen.cut_text("connect again and type: ").1 else panic("no code in {screen}")
  rest.cut('\n').0
}

pub fn last_line(screen: Str, prefix: Str) -> Text {
  screen.lines().last_where(line => line.starts_with(prefix)) else panic("no {prefix} in {screen}")
}

pub fn read_numbers(line: Str) -> List<Int> {
  line.words().filter_map(word => word.trim_chars(ascii_set(",.")).to_int())
}

// The minutes on the last bell cards that were shown, none of which has been played.
pub fn read_cards(screen: Str) -> List<Int> { read_numbers(last_line(screen, "Your bell cards:")) }
