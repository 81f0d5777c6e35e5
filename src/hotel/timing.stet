// The hotel's timing rules.
part of hotel

const reminder_time = 30s  // This long before the lift leaves, the unready are reminded.

// After a round runs out, a `ready` or a `pass` that comes this soon was probably meant for it.
const looking_time = 5s

// People read the rules, wait for friends and think, even in mid-line.
pub const silence_limit = 30m

data Countdown { ends: MonotonicTime, needs_reminder: Bool }

// Whether `tick` has anything to do.
pub fn Hotel.is_due(self, now: MonotonicTime) -> Bool {
  claim if is_overdue(self, now) { result }

  countdown = @countdown else return false
  now >= countdown.ends or (countdown.needs_reminder and now >= countdown.ends - reminder_time)
}

pub fn Hotel.tick(edit self, now: MonotonicTime) {
  claim (Hotel.run_lift called) == is_overdue(old self, now)
  claim before Hotel.run_lift(hotel) { hotel.game == old @game }
  claim Hotel.run_lift called or (@game == old @game and @ready_from == old @ready_from)

  // It's too soon to be ready for exactly 5 seconds after a round runs out, even a game's last.
  claim if is_overdue(old self, now) {
    every later: MonotonicTime { @is_too_soon(later) == (later < now + 5s) }
  }

  if not @is_due(now) { return }
  edit countdown = @countdown else panic("a hotel that's due has a countdown")
  if now >= countdown.ends {
    @tell_everyone("Time is up. The lift leaves with the plans as they stand.")
    @run_lift()
    @ready_from = now + looking_time
    return
  }

  countdown.needs_reminder = false
  reminder = "Hurry! {view.describe_departure(countdown.ends - now)}"
  game = @game else panic("a countdown only runs in a game")
  @tell_each(game.unready(), reminder)
}

pub fn Hotel.is_too_soon(self, now: MonotonicTime) -> Bool {
  @ready_from is some(moment) and now < moment
}

// Whether its waiters are kept, however long ago they last typed.
pub fn Hotel.allows_silence(self, now: MonotonicTime) -> Bool {
  @countdown is not none or (@quiet_until is some(moment) and now < moment)
}
