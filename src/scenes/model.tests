// A plain model of who has a seat and which round it is, written from README.md and NOTES.md. It
// does each deed on the server too, and checks what the waiters then see.
import sim
import server/scenarios { close, wait }
import ../main { with_planning_time }
import ./helpers/client { connect, receive, send }
import ./helpers/messages {
  already_started, name_taken, no_room_to_hire, no_such_robot, no_such_seat, not_started, replaced,
}
import ./helpers/player { sit_out_round }
import ./helpers/screen { read_code, read_mark }

const planning_seconds = 60

type Waiter = ann | bob | cy

type Robot = otto | pia | cy  // A person may want that last name too.

type Deed =
  | joins
  | rejoins
  | tries_code_of(Waiter)
  | drops
  | quits
  | hires(Robot)
  | fires(Robot)
  | starts
  | loads
  | previews
  | passes
  | stalls

data Seat {
  connection: Text?,  // none while they're away
  is_ready: Bool = false,
  plan: Text = "",  // their cards and load, if they've been shown them in this round
}

type Model {
  seats: Map<Text, Seat> = Map(),  // the people
  robots: List<Text> = [],         // in the order that they were hired
  codes: Map<Text, Text> = Map(),  // the last that each name was given, even if it has left
  connection_count: Int = 0,
  dealt: List<Text> = [],  // the people in this round, or empty between games
  round: Int = 0,
  round_count: Int = 0,
  began: MonotonicTime,
}

fn Model.new() -> Model { Model { began: Clock.monotonic() } }

fn Model.act(edit self, waiter: Waiter, deed: Deed) {
  name = waiter.name
  match (deed, copy @seats.get(name)?.connection) {
    (:joins, _) => @join(name)
    (:rejoins, _) => @rejoin(name, name)
    (:tries_code_of(other), _) => @rejoin(name, other.name)
    (:drops, some(connection)) => {
      close(connection)
      wait(100ms)
      @seats[name].connection = none
      if @dealt.is_empty() { @seats.swap_remove(name) }
    }
    (:quits, some(connection)) => {
      expect send(connection, "quit") == "Goodbye.\n"
      @seats.swap_remove(name)
    }
    (:hires(robot), some(connection)) => @hire(name, connection, robot.name)
    (:fires(robot), some(connection)) => @fire(name, connection, robot.name)
    (:starts, some(connection)) if @dealt.is_empty() => {
      @expect_no_other_code(name, send(connection, "start"))
      @round_count = if @waiter_count() is 2 | 4 { 4 } else { 3 }
      @deal(1)
    }
    (:loads | :passes, some(connection)) if not @dealt.is_empty() => {
      reply = send(connection, if deed is :loads { "load ice" } else { "pass" })
      @expect_no_other_code(name, reply)
      @seats[name].plan = reply.lines()[..2].join("\n")
      if deed is :passes { @seats[name].is_ready = true }
    }
    (:previews, some(connection)) => @expect_preview(name, send(connection, "preview"))
    (:stalls, some(connection)) if @dealt.size > 1 => {
      sit_out_round(connection)
      expect 59s < Clock.monotonic() - @began < 61500ms
      @deal(@round + 1)
      wait(5s)
    }
    else => {}
  }

  is_awaited = @seats.any((_, seat) => seat.connection is not none and not seat.is_ready)
  if not @dealt.is_empty() and not is_awaited { @deal(@round + 1) }
  if @seats.is_empty() { @robots = [] }
  for seated in @seats.keys() { @expect_screen(seated) }
}

fn Model.waiter_count(self) -> Int { @seats.size + @robots.size }

fn Model.has_waiter(self, name: Str) -> Bool { @seats.has(name) or @robots.has(name) }

fn Model.expect_staff(self, reply: Str) {
  listed = reply.lines()[0].cut_text("grand: ").1 else panic("no staff in {reply}")
  staff = listed.trim_suffix(".").split_text(", ").list()
  expect staff.filter(waiter => waiter.ends_with(" (robot)")).join(" ")
    == @robots.map(robot => "{robot} (robot)").join(" ")
  expect staff.size == @waiter_count() and @seats.all((name, _) => staff.has(name))
}

fn Model.hire(edit self, name: Str, connection: Str, robot: Str) {
  reply = send(connection, "hire {robot}")
  if not @dealt.is_empty() {
    expect reply == already_started
  } else if @has_waiter(robot) {
    expect reply == name_taken
  } else if @waiter_count() == 4 {
    expect reply == no_room_to_hire
  } else {
    expect reply.starts_with("{name} hires {robot} for ")
    @robots.push(robot)
    @expect_staff(reply)
  }
}

fn Model.fire(edit self, name: Str, connection: Str, robot: Str) {
  reply = send(connection, "fire {robot}")
  if not @dealt.is_empty() {
    expect reply == already_started
  } else if not @robots.has(robot) {
    expect reply == no_such_robot
  } else {
    expect reply == "{name} fires {robot}.\n"
    @robots.retain(other => other != robot)
  }
}

fn Model.connect(edit self, line: Str) -> (Text, Text) {
  @connection_count += 1
  connection = "c{@connection_count}"
  (connection, connect(connection, line))
}

fn Model.join(edit self, name: Str) {
  (connection, reply) = @connect("join {name}")
  is_accepted = @dealt.size <= 1 and not @has_waiter(name)
  expect reply.starts_with(if is_accepted { "{name} joins" } else { "Sorry" })
  @expect_no_other_code(if is_accepted { name } else { "a stranger" }, reply)
  if not is_accepted { return }
  @dealt = []
  if @waiter_count() == 4 { _ = @robots.pop() }
  @seats[name] = Seat { connection }
  @expect_staff(reply)
  @codes[name] = read_code(reply)
}

fn Model.rejoin(edit self, name: Str, code_owner: Str) {
  code = @codes.get(code_owner) else return
  (connection, reply) = @connect("rejoin {name} grand {code}")
  if name != code_owner or not @seats.has(name) {
    expect reply == no_such_seat
    return
  }

  expect reply.starts_with("{name} is back.\n") and not reply.contains("Trip log")
  @expect_no_other_code(name, reply)
  if replace(edit @seats[name].connection, connection) is some(before) {
    expect receive(before) == replaced
    close(before)
  }
}

fn Model.deal(edit self, round: Int) {
  @round = round
  @began = Clock.monotonic()
  @dealt = @seats.keys()
  for name in @seats.keys() { @seats[name] = Seat { connection: @seats[name].connection } }
  if round > @round_count or @seats.all((_, seat) => seat.connection is none) {
    @dealt = []
    @seats.retain((_, seat) => seat.connection is not none)
  }
}

fn Model.expect_no_other_code(self, name: Str, screen: Str) {
  expect @codes.all((owner, code) => owner == name or not screen.contains(code))
}

// These people never ring, and nobody else's bells count in a preview.
fn Model.expect_preview(self, name: Str, reply: Str) {
  if @dealt.is_empty() {
    expect reply == not_started
    return
  }

  load = if @seats[name].plan.starts_with("Your load: ice") { "{name}'s ice" } else { "nothing" }
  expect reply.lines().filter(line => not line.starts_with("Still in the kitchen: ")) == [
    "== Preview of round {@round} ==",
    "Loaded, front first: {load}.",
    "The lift delivers nothing.",
    "Still in the lift: {load}.",
    if @dealt.size + @robots.size > 1 {
      "If everybody else passed, your tips would be: 0 coins."
    } else {
      "Your tips would be: 0 coins."
    },
  ]
}

fn Model.expect_screen(edit self, name: Str) {
  connection = @seats[name].connection else return
  screen = send(connection, "look")
  @expect_no_other_code(name, screen)
  expect screen.contains(not_started) == @dealt.is_empty()
  if @dealt.is_empty() { return }

  lines = screen.lines()
  expect lines[lines.size - @dealt.size - @robots.size - 6]
    == "== Round {@round} of {@round_count} =="
  plan = lines.last_items(3)[..2].join("\n")
  expect @seats[name].plan.is_empty() or plan == @seats[name].plan
  @seats[name].plan = plan
  expect screen.ends_with(" seconds.\n") == (@dealt.size > 1)
  for robot in @robots { expect read_mark(robot, screen) == "robot" }
  for player in @dealt {
    // These people never ring, so only a robot's bells can earn them anything.
    mark = read_mark(player, screen)
    tips = if @robots.is_empty() { 0 } else { mark.to_int() else 0 }
    expect mark == match @seats.get(player) {
      none => "left"
      some(seat) if seat.connection is none => "away"
      some(seat) => if seat.is_ready { "ready" } else { "{tips}" }
    }
  }
}

type Deeds = List<(Waiter, Deed)> where it.size <= 40

test "however waiters come and go, the seats, plans and deadlines follow the model" (deeds: Deeds)
    with scenarios {
  with_planning_time(planning_seconds, () => {
    var hotel = Model()
    for waiter in Waiter.all[..1 + Sim.below(3)] { hotel.act(waiter, :joins) }
    hotel.act(:ann, :starts)
    for (waiter, deed) in deeds { hotel.act(waiter, deed) }
  })
}

test "however people and robots come and go, the staff and the rounds follow the model" (
  deeds: Deeds,
) with scenarios {
  with_planning_time(planning_seconds, () => {
    var hotel = Model()
    hotel.act(:ann, :joins)
    for robot in Robot.all[..1 + Sim.below(3)] { hotel.act(:ann, :hires(robot)) }
    for waiter in Waiter.all[1..1 + Sim.below(3)] { hotel.act(waiter, :joins) }
    if Sim.below(2) == 0 { hotel.act(:ann, :starts) }
    for (waiter, deed) in deeds { hotel.act(waiter, deed) }
  })
}
