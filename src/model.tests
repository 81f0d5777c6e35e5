// A plain model of who has a seat and which round it is, written from README.md and NOTES.md. It
// does each deed on the server too, and checks what the waiters then see.
import server/scenarios { close, wait }
import ./client { connect, no_seat, read_code, read_mark, receive, replaced, send, sit_out_round }

pub const planning_seconds = 60

pub type Waiter = ann | bob | cy

pub type Deed =
  | joins
  | rejoins
  | tries_code_of(Waiter)
  | drops
  | quits
  | starts
  | loads
  | passes
  | stalls

data Seat {
  connection: Text?,  // none while they're away
  is_ready: Bool = false,
  plan: Text = "",  // their cards and load, if they've been shown them in this round
}

pub type Model {
  seats: Map<Text, Seat> = Map(),
  codes: Map<Text, Text> = Map(),  // the last that each name was given, even if it has left
  connection_count: Int = 0,
  dealt: List<Text> = [],  // empty between games
  round: Int = 0,
  round_count: Int = 0,
  began: MonotonicTime,
}

pub fn Model.new() -> Model { Model { began: Clock.monotonic() } }

pub fn Model.act(edit self, waiter: Waiter, deed: Deed) {
  name = waiter.name
  match (deed, copy @seats.get(name)?.connection) {
    (:joins, _) => @join(name)
    (:rejoins, _) => @rejoin(name, name)
    (:tries_code_of(other), _) => @rejoin(name, other.name)
    (:drops, some(connection)) => {
      close(connection)
      wait(100ms)
      @seats[name].connection = none
      if @dealt.is_empty() { @seats.swap_remove(name) }
    }
    (:quits, some(connection)) => {
      expect send(connection, "quit") == "Goodbye.\n"
      @seats.swap_remove(name)
    }
    (:starts, some(connection)) if @dealt.is_empty() => {
      @expect_no_other_code(name, send(connection, "start"))
      @round_count = if @seats.size == 2 { 4 } else { 3 }
      @deal(1)
    }
    (:loads | :passes, some(connection)) if not @dealt.is_empty() => {
      reply = send(connection, if deed is :loads { "load cake" } else { "pass" })
      @expect_no_other_code(name, reply)
      @seats[name].plan = reply.lines()[..2].join("\n")
      if deed is :passes { @seats[name].is_ready = true }
    }
    (:stalls, some(connection)) if @dealt.size > 1 => {
      sit_out_round(connection)
      expect 59s < Clock.monotonic() - @began < 61500ms
      @deal(@round + 1)
      wait(5s)
    }
    else => {}
  }

  is_awaited = @seats.any((_, seat) => seat.connection is not none and not seat.is_ready)
  if not @dealt.is_empty() and not is_awaited { @deal(@round + 1) }
  for seated in @seats.keys() { @expect_screen(seated) }
}

fn Model.connect(edit self, line: Str) -> (Text, Text) {
  @connection_count += 1
  connection = "c{@connection_count}"
  (connection, connect(connection, line))
}

fn Model.join(edit self, name: Str) {
  (connection, reply) = @connect("join {name}")
  is_accepted = @dealt.size <= 1 and not @seats.has(name)
  expect reply.starts_with(if is_accepted { "{name} joins" } else { "Sorry" })
  @expect_no_other_code(if is_accepted { name } else { "a stranger" }, reply)
  if not is_accepted { return }
  @dealt = []
  @seats[name] = Seat { connection }
  @codes[name] = read_code(reply)
}

fn Model.rejoin(edit self, name: Str, code_owner: Str) {
  code = @codes.get(code_owner) else return
  (connection, reply) = @connect("rejoin {name} grand {code}")
  if name != code_owner or not @seats.has(name) {
    expect reply == no_seat
    return
  }

  expect reply.starts_with("{name} is back.\n") and not reply.contains("Trip log")
  @expect_no_other_code(name, reply)
  if replace(edit @seats[name].connection, connection) is some(before) {
    expect receive(before) == replaced
    close(before)
  }
}

fn Model.deal(edit self, round: Int) {
  @round = round
  @began = Clock.monotonic()
  @dealt = @seats.keys()
  for name in @seats.keys() { @seats[name] = Seat { connection: @seats[name].connection } }
  if round > @round_count or @seats.all((_, seat) => seat.connection is none) {
    @dealt = []
    @seats.retain((_, seat) => seat.connection is not none)
  }
}

fn Model.expect_no_other_code(self, name: Str, screen: Str) {
  expect @codes.all((owner, code) => owner == name or not screen.contains(code))
}

fn Model.expect_screen(edit self, name: Str) {
  connection = @seats[name].connection else return
  screen = send(connection, "look")
  @expect_no_other_code(name, screen)
  expect screen.contains("Sorry: no game is running.") == @dealt.is_empty()
  if @dealt.is_empty() { return }

  lines = screen.lines()
  expect lines[lines.size - @dealt.size - 6] == "== Round {@round} of {@round_count} =="
  plan = lines.last_items(3)[..2].join("\n")
  expect @seats[name].plan.is_empty() or plan == @seats[name].plan
  @seats[name].plan = plan
  for player in @dealt {
    expect read_mark(player, screen) == match @seats.get(player) {
      none => "left"
      some(seat) if seat.connection is none => "away"
      some(seat) => if seat.is_ready { "ready" } else { "0" }
    }
  }
}
