// How fast a hotel's staff may change, so that the news of it can't bury a waiter on a slow link.
//
// Each seat has a pace of its own for `rejoin`, `hire` and `fire`, which nobody else can use up.
// That alone isn't enough, since every `join` makes a new seat. So a `join` waits while the hotel's
// news of all four kinds is too far ahead of `news_per_second`.
//
// In 10 seconds, that allows 34 KB at that rate, 8.4 KB ahead of it up to the last `join`, and then
// up to 7 KB if three seats spend all their turns at once. The limit is 50 KB. Slower rates would
// let one connection hold up a `join` for longer than its limit of 2 seconds.
import ./name { Name }

const burst = 20  // After a quiet spell, this many changes needn't wait.
const seat_interval = 200ms
const news_per_second = 3400

// The most bytes that each can bring another waiter, which is the sum of these messages when every
// name has 16 letters and the hotel is full. Going never waits, so a `join` or a `rejoin` pays for
// that in advance.
//
// - join: "Your game for one is over", "Tips so far", "makes room for" and "joins the staff", and
//   then "was cut off" and "has left".
// - rejoin: "is back", and then "was cut off".
// - hire: "hires", with the staff.
// - fire: "fires".
//
// In pace.tests, "no change brings more news than it pays for" measures each sum on a real hotel,
// so it fails if one of those messages changes its length.
pub table StaffChange | news_size: Int {
  join                | 65 + 97 + 50 + 148 + 30 + 27
  rejoin              | 26 + 30
  hire                | 164
  fire                | 41
}

fn StaffChange.news_time(self) -> Duration { 1s * @news_size / news_per_second }

// Each time is when all the changes so far would be over, had they come at the steady rate.
pub type Pace {
  news_ends: MonotonicTime = MonotonicTime.distant_past(),
  seat_ends: Map<Name, MonotonicTime> = Map(),  // Times that have passed are dropped.
}

pub fn Pace.new() -> Pace { Pace {} }

pub fn Pace.allows(self, change: StaffChange, waiter: Name, now: MonotonicTime) -> Bool {
  if change is :join { return @news_ends <= now + change.news_time() * (burst - 1) }
  ends = @seat_ends.get(waiter) else return true
  ends <= now + seat_interval * (burst - 1)
}

pub fn Pace.record(edit self, change: StaffChange, waiter: Name, now: MonotonicTime) {
  // Nothing that one waiter does makes another's `rejoin`, `hire` or `fire` wait.
  claim every other: Name, own: StaffChange, later: MonotonicTime {
    if other != waiter and own is not :join and later >= now {
      @allows(own, other, later) == (old self).allows(own, other, later)
    }
  }

  @news_ends = max(@news_ends, now) + change.news_time()
  @seat_ends.retain((_, ends) => ends > now)
  if change is :join {
    @seat_ends.swap_remove(waiter)  // Somebody else may have just had that name.
  } else {
    @seat_ends.get_or_insert(waiter, now) += seat_interval
  }
}
