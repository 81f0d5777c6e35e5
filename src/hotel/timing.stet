// The hotel's three timing rules. Each has a field of Hotel, which nothing else changes.
//
// - The deadline (`countdown`): a round for two or more people runs out after the planning time.
// - Late moves (`ready_from`): once a round has run out, it's briefly too soon to be ready.
// - Silence (`quiet_until`): nobody is disconnected for it in a round that has a deadline, or for
//   30 minutes after such a round ends or any round is dealt.
part of hotel

const reminder_time = 30s  // This long before the lift leaves, the unready are reminded.

// After a round runs out, a `ready` or a `pass` that comes this soon was probably meant for it.
const late_move_time = 5s

// People read the rules, wait for friends and think, even in mid-line.
pub const silence_limit = 30m

data Countdown { ends: MonotonicTime, needs_reminder: Bool }

// As a round is dealt, this starts the 30 minutes of silence again, and sets any deadline.
fn Hotel.start_timers(edit self, now: MonotonicTime) {
  @quiet_until = now + silence_limit

  // A person who is alone holds nobody up but robots, and can take their time.
  if @is_busy() {
    ends = now + @planning_time
    @countdown = Countdown { ends, needs_reminder: @planning_time > reminder_time }
  }
}

// However a round ends, this clears its deadline. If it had one, the 30 minutes start again.
fn Hotel.stop_timers(edit self) {
  claim @countdown is none

  if @countdown.take() is not none { @quiet_until = Clock.monotonic() + silence_limit }
}

// This is none if there's no deadline.
fn Hotel.time_left(self, now: MonotonicTime) -> Duration? {
  @countdown.map(countdown => countdown.ends - now)
}

pub fn Hotel.is_too_soon(self, now: MonotonicTime) -> Bool {
  @ready_from is some(moment) and now < moment
}

// Whether its waiters are kept, however long ago they last typed.
pub fn Hotel.allows_silence(self, now: MonotonicTime) -> Bool {
  @countdown is not none or (@quiet_until is some(moment) and now < moment)
}

// Whether `tick` has anything to do.
pub fn Hotel.is_due(self, now: MonotonicTime) -> Bool {
  claim if is_overdue(self, now) { result }

  countdown = @countdown else return false
  now >= countdown.ends or (countdown.needs_reminder and now >= countdown.ends - reminder_time)
}

pub fn Hotel.tick(edit self, now: MonotonicTime) {
  claim (Hotel.run_lift called) == is_overdue(old self, now)
  claim before Hotel.run_lift(hotel) { hotel.game == old @game }
  claim Hotel.run_lift called or (@game == old @game and @ready_from == old @ready_from)

  // It's too soon to be ready for exactly 5 seconds after a round runs out, even a game's last.
  claim if is_overdue(old self, now) {
    every later: MonotonicTime { @is_too_soon(later) == (later < now + 5s) }
  }

  if not @is_due(now) { return }
  edit countdown = @countdown else panic("a hotel that's due has a countdown")
  if now >= countdown.ends {
    @tell_everyone("Time is up. The lift leaves with the plans as they stand.")
    @run_lift()
    @ready_from = now + late_move_time
    return
  }

  countdown.needs_reminder = false
  reminder = "Hurry! {view.describe_departure(countdown.ends - now)}"
  game = @game else panic("a countdown only runs in a game")
  @tell_each(game.unready(), reminder)
}
