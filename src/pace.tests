import ./hotel { Hotel }
import ./seat { Holder }

const start = MonotonicTime.distant_past() + 1h

type Waiter = ann | bob | cy
type Changes = List<(Waiter, StaffChange)> where it.size <= 100

fn flooded(changes: [(Waiter, StaffChange)]) -> Pace {
  var pace = Pace()
  for (waiter, change) in changes {
    for _ in 0..burst {
      if pace.allows(change, waiter.name, start) { pace.record(change, waiter.name, start) }
    }
  }

  pace
}

test "after a quiet minute, the first 20 changes don't wait" (
  before: Changes,
  after: [(Waiter, StaffChange); 20],
) {
  var pace = flooded(before)
  for (waiter, change) in after {
    expect pace.allows(change, waiter.name, start + 1m)
    pace.record(change, waiter.name, start + 1m)
  }
}

test "20 changes of one kind don't wait, but the next does" {
  change = each(StaffChange.all)
  var pace = Pace()
  for _ in 0..20 {
    expect pace.allows(change, "ann", start)
    pace.record(change, "ann", start)
  }

  expect not pace.allows(change, "ann", start) and pace.allows(change, "ann", start + 200ms)
}

test "a newcomer has all their turns, whoever had the name before" (before: Changes) {
  var pace = flooded(before)
  pace.record(:join, "ann", start)
  for _ in 0..20 {
    expect pace.allows(:rejoin, "ann", start)
    pace.record(:rejoin, "ann", start)
  }
}

// Three rivals make all the news that they can. Until `last_join`, newcomers take their seats.
test "the greediest rivals make at most 50 KB of news in 10 seconds" {
  (last_join, saves_turns) = (start + 500ms * each(0..=20), each(false, true))
  rivals: List<Name> = ["bob", "cy", "di"]
  var pace = Pace(), total = 0, robots = 0, joins = 0
  for ms in 0..=10_000 {
    now = start + 1ms * ms
    while now <= last_join and pace.allows(:join, "new", now) {
      pace.record(:join, rivals[joins % 3], now)
      total += StaffChange.join.news_size
      joins += 1
    }

    if saves_turns and now < last_join { continue }
    for rival in rivals {
      while pace.allows(:hire, rival, now) {
        change: StaffChange = if robots < 3 { :hire } else { :fire }
        pace.record(change, rival, now)
        total += change.news_size
        robots += if change is :hire { 1 } else { -1 }
      }
    }
  }

  expect total <= 50_000
}

fn long_name(letter: Str) -> Name { letter.repeat(16) }

test "no change brings more news than it pays for" {
  (ann, bob) = (long_name("a"), long_name("b"))
  var hotel = Hotel(long_name("h"), 3m)
  hotel.join(ann, Holder(0))
  for robot in ["x", "y", "z"] { hotel.play(ann, :hire(long_name(robot)), start) }
  _ = hotel.take_mail(ann)
  hotel.play(ann, :fire(long_name("z")), start)
  expect hotel.take_mail(ann).text.size == StaffChange.fire.news_size
  hotel.play(ann, :hire(long_name("z")), start)
  expect hotel.take_mail(ann).text.size == StaffChange.hire.news_size

  hotel.play(ann, :start, start)
  _ = hotel.take_mail(ann)
  hotel.join(bob, Holder(1))
  joining = hotel.take_mail(ann).text.size + 4  // Each of the totals may have another digit.
  code = hotel.take_mail(bob).text.lines()[1].words().last() else panic("no code")

  hotel.play(ann, :start, start)
  _ = hotel.take_mail(ann)
  hotel.cut_off(bob)
  cutting_off = hotel.take_mail(ann).text.size
  hotel.rejoin(bob, code, Holder(2), start)
  expect hotel.take_mail(ann).text.size + cutting_off == StaffChange.rejoin.news_size
  hotel.leave(bob)
  expect joining + cutting_off + hotel.take_mail(ann).text.size == StaffChange.join.news_size
}
