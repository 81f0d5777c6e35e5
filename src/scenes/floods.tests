// What other people's floods can't do to ann: bury her in news, or hold up her own commands.
import tasks
import server/scenarios { wait, write_bytes_until }
import ../main { with_planning_time, with_server }
import ./helpers/client { is_prompt, listen, send }
import ./helpers/crowd {
  Errand, expect_little_news, hang_up, hires_and_fires, keep_asking, keep_visiting, long_hotel,
  long_name, visit,
}
import ./helpers/messages { hotel_full, no_such_seat }
import ./helpers/player { join }

test "a rival who keeps rejoining is let in each time, and brings ann little news" with scenarios {
  crowd_size = each(1, 20, 100)
  with_server(() => {
    join("ann", long_hotel)
    rejoin = join(long_name(0), long_hotel).rejoin
    _ = send("ann", "start")
    end = Clock.monotonic() + 5s
    (news, replies) = tasks.all(
      () => listen("ann", end),
      () => keep_asking("rival", crowd_size, _ => rejoin, " seconds.\n", end),
    )
    expect news.size <= 50_000
    expect replies.all(reply => reply.contains("{long_name(0)} is back.\n== Round 1 of 4 =="))
  })
}

test "a flood of rejoins makes none of ann's moves wait, nor her deadline, nor another hotel"
    with scenarios {
  (crowd_size, is_her_seat) = each((1, false), (20, false), (20, true))
  with_planning_time(10, () => {
    rejoin = join("ann", long_hotel).rejoin
    rivals_line = join(long_name(0), long_hotel).rejoin
    line = if is_her_seat { "rejoin ann {long_hotel} 000000000000" } else { rivals_line }
    answer = if is_her_seat { no_such_seat } else { " is back." }
    started = Clock.monotonic()
    _ = send("ann", "start")
    _ = tasks.all(
      () => {
        wait(2s)
        expect is_prompt("ann", "load ice", "Your load: ice")
        for i in 0..20 { expect is_prompt("ann{i}", rejoin, "Your load: ice") }
        expect is_prompt("cy", "join cy ritz\n{hires_and_fires("x", 9)}start", "== Round 1")
        expect is_prompt("ann19", "look", "== Round 1")
        expect listen("ann19", started + 11500ms).contains("Time is up.")
        wait(5s)
        expect is_prompt("ann19", "load ice\nready\npass", "Your load: nothing")
        expect is_prompt("ann19", "quit", "Goodbye.")
      },
      () => keep_asking("rival", crowd_size, _ => line, answer, started + 18s),
    )
  })
}

test "hiring and firing in a flood doesn't cost ann her seat, or keep cy out" with scenarios {
  with_server(() => {
    for name in ["ann", "bob"] { join(name, long_hotel) }
    end = Clock.monotonic() + 5s
    _ = tasks.all(
      () => expect listen("ann", end).size <= 50_000,
      () => write_bytes_until("bob", hires_and_fires("x", 5000), 5s, _ => false),
      () => {
        wait(1s)
        join("cy", long_hotel, patience: 2s)
        expect Clock.monotonic() < end - 2s
      },
    )
    expect is_prompt("ann", "start", "== Round 1")
  })
}

test "strangers who keep joining and quitting bring ann little news, and don't cost her the seat"
    with scenarios {
  crowd_size = each(20, 200)
  with_server(() => {
    join("ann", long_hotel)
    end = Clock.monotonic() + 5s
    (news, replies) = tasks.all(
      () => listen("ann", end),
      () => keep_asking(
        "stranger",
        crowd_size,
        i => "join {long_name(i)} {long_hotel}\nquit",
        "Goodbye.",
        end,
      ),
    )
    expect news.size <= 50_000
    expect replies.all(reply => reply.contains(" joins the staff ") or reply.contains(hotel_full))
    expect is_prompt("ann", "start", "== Round 1")
  })
}

test "whatever others keep doing, ann is sent little enough for a slow link" with scenarios {
  errands = [each(Errand.nothing, :hires, :starts), each(Errand.all)]
  own_lines = each("", "start\npass\n")
  with_planning_time(1, () => {
    join("ann", long_hotel)
    end = Clock.monotonic() + 11s
    _ = tasks.all(() => expect_little_news(own_lines, end), () => keep_visiting(errands, end))
  })
}

test "others' floods don't make ann's own hiring wait, or what she types after it" with scenarios {
  with_server(() => {
    join("ann", long_hotel)
    _ = tasks.all(
      () => {
        wait(5s)
        expect is_prompt("ann", "{hires_and_fires("x", 10)}quit", "Goodbye.")
      },
      () => keep_visiting([:rejoins], Clock.monotonic() + 6s),
    )
  })
}

test "a flood on one connection at a time holds up a join for 2 seconds at most" with scenarios {
  (errand, arrival) = (each(Errand.nothing, :hires, :rejoins), 5s + 250ms * each(0..4))
  hangs_up = each(false, true)
  with_server(() => {
    join("ann", long_hotel)
    end = Clock.monotonic() + 9s
    _ = tasks.all(
      () => {
        wait(arrival)
        reply = write_bytes_until("cy", "join cy {long_hotel}\n", 2s, _ => false)
        expect reply.bytes().contains("cy joins")
      },
      () => while Clock.monotonic() < end {
        if hangs_up { hang_up(long_name(0)) }
        visit(long_name(0), [errand], quits: true)
      },
    )
  })
}
