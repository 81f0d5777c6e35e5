// Which commands wait their turn, and what becomes of them while they do.
import net
import server/scenarios { checkpoint, close, send_sigterm, wait, write_bytes, write_bytes_until }
import ../main { with_server }
import ./helpers/client { is_prompt, listen, receive, send }
import ./helpers/crowd { hires_and_fires, long_hotel }
import ./helpers/messages {
  hotel_busy, name_taken, no_such_robot, not_joined, replaced, shutting_down,
}
import ./helpers/player { join, join_all }

// 60 strangers, from p0 to p59, each ask to join and quit. Most of them have to wait.
fn queue_strangers(hotel: Str, gap: Duration = 0s) {
  for i in 0..60 { _ = write_bytes("p{i}", "join p{i} {hotel}\nquit\n", gap) }
}

// Sends the lines as a script would, closing just the sending side. Returns all that then arrives.
fn run_as_script(lines: Str) -> Text {
  client = net.connect("127.0.0.1", scenarios.port)
  client.add("{lines}\n".bytes)
  Net.shutdown(client)
  var bytes = List<u8>()
  while client.next() is some(more) { bytes.extend(more) }
  bytes.utf8_lossy()
}

test "ordinary comings and goings don't wait, and nor do 20 quick games" with scenarios {
  players = ["ann", "bob", "cy", "di"]
  with_server(() => {
    var rejoins = List<Text>()
    for player in players {
      began = Clock.monotonic()
      rejoins.push(join(player, long_hotel).rejoin)
      expect Clock.monotonic() - began < 150ms  // It takes 100 ms to see that a reply has ended.
      if player == "ann" {
        expect is_prompt("ann", "hire x\nhire y\nhire z\nfire x\nfire y\nfire z", "fires z.")
      }
    }

    for i, player in players {
      expect is_prompt("{player}2", rejoins[i], "{player} is back.")
    }

    for _ in 0..20 {
      expect is_prompt("ann2", "start", "ann starts the game.")
      for _ in 0..4 {
        for player in players { expect is_prompt("{player}2", "pass", "{player} is ready.") }
      }
    }
  })
}

test "commands that wait are all carried out, in order, and the news still comes" with scenarios {
  with_server(() => {
    for name in ["ann", "bob"] { join(name, long_hotel) }
    _ = write_bytes("bob", "{hires_and_fires("x", 30)}fire x\nhire y\n", 0s)
    wait(2s)
    join("cy", long_hotel, patience: 2s)
    screen = listen("bob", Clock.monotonic() + 10s)
    expect screen.count("bob fires x.\n") == 30 and screen.count("Sorry") == 1
    expect screen.cut_text("cy joins").1 is some(rest) and rest.contains("bob fires x.")
    expect screen.cut_text(no_such_robot).1 is some(last) and last.starts_with("bob hires y ")
  })
}

test "newcomers who have to wait get in in order of arrival" with scenarios {
  with_server(() => {
    join("ann", long_hotel)
    queue_strangers(long_hotel, gap: 5ms)
    news = listen("ann", Clock.monotonic() + 10s)
    expect news.lines().filter(line => line.ends_with(" has left.")).join(" ")
      == List.filled_by(60, i => "p{i} has left.").join(" ")
  })
}

test "a waiter can take their seat back from a connection that's still flooding" with scenarios {
  with_server(() => {
    rejoin = join("ann", long_hotel).rejoin
    _ = write_bytes("ann", hires_and_fires("x", 500), 1s)
    expect write_bytes_until("ann2", "{rejoin}\n", 400ms, _ => false).bytes().contains("is back.")
    expect receive("ann").ends_with(replaced) and receive("ann2") == ""
  })
}

test "a shutdown says goodbye to those who are waiting their turn" with scenarios {
  with_server(() => {
    join("ann", long_hotel)
    _ = write_bytes("ann", hires_and_fires("x", 500), 0s)
    queue_strangers(long_hotel)
    wait(500ms)
    since = checkpoint()
    send_sigterm()
    expect since.exit_codes() == [0] and checkpoint().at - since.at < 2000
    for waiter in ["ann", "p59"] { expect receive(waiter).ends_with(shutting_down) }
  })
}

test "a join is refused at once if it can be, and is otherwise judged when its turn comes"
    with scenarios {
  with_server(() => {
    join_all(["ann", "bob"])
    for connection in ["cy", "other"] { _ = receive(connection) }
    queue_strangers("grand")
    _ = write_bytes("cy", "join cy\nlook\n", 5ms)
    expect is_prompt("other", "join ann", name_taken)
    expect receive("cy") == ""
    _ = send("ann", "start")
    expect listen("cy", Clock.monotonic() + 2s) == hotel_busy + not_joined
  })
}

test "a newcomer who hangs up loses their place, and a script that's still reading keeps its own"
    with scenarios {
  with_server(() => {
    join_all(["ann"])
    queue_strangers("grand")
    _ = write_bytes("di", "join di\n", 5ms)
    close("di")
    screen = run_as_script("join cy\nquit")
    expect screen.contains("\n\n\ncy joins the staff of hotel grand: ann, cy.\n")
    expect screen.ends_with("Goodbye.\n")

    news = receive("ann")
    expect news.ends_with("cy has left.\n") and not news.contains("di")
    expect not news.lines().any(line => line.is_blank())
  })
}

test "a script whose hirings and firings wait is sent no blank lines" with scenarios {
  with_server(() => {
    screen = run_as_script("join ann\n{hires_and_fires("x", 20)}quit")
    expect screen.count("ann fires x.\n") == 20 and screen.ends_with("Goodbye.\n")
    expect not screen.lines().any(line => line.is_blank())
  })
}
