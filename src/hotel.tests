import tasks
import ./dessert { Dessert }
import ./helpers { plan_at_random }
import ./lift { Bell, Floor }

fn Hotel.play_now(edit self, waiter: Name, move: Move) { @play(waiter, move, Clock.monotonic()) }

// Lets the deadline pass, and then the seconds in which nobody can be ready.
fn Hotel.run_out_of_time(edit self) {
  _ = tasks.sleep(3m)
  @tick(Clock.monotonic())
  _ = tasks.sleep(5s)
}

fn Hotel.has_person(self, waiter: Name) -> Bool { @holder_of(waiter) is not none }

fn started(waiters: [Name]) -> Hotel {
  var hotel = Hotel("grand", 3m)
  for waiter in waiters { hotel.join(waiter, Holder(0)) }
  hotel.play_now(waiters[0], :start)
  for waiter in waiters { _ = hotel.take_mail(waiter) }
  hotel
}

type Card = Int where 0 <= it < 3
type Secret = load(List<Dessert>) | ring(Card, Floor) | clear | look | preview

test "what bob sees doesn't depend on ann's plan" (secrets: List<Secret>) {
  var quiet = started(["ann", "bob"])
  var busy = copy quiet
  cards = (quiet.game else panic("it has started")).hand_of("ann").cards
  for secret in secrets {
    move: Move = match secret {
      :load(desserts) => :plan(:load(desserts))
      :ring(card, floor) => :plan(:ring(Bell { floor, minute: cards[card].minute }))
      :clear => :plan(:clear)
      :look => :look
      :preview => :preview
    }

    busy.play_now("ann", move) catch e { expect "{e}" == "you have only one of each dessert." }
  }

  busy.play_now("ann", :plan(:load([:cake])))
  busy.play_now("ann", :ready)
  quiet.play_now("ann", :pass)

  for move in [Move.look, :preview] {
    busy.play_now("bob", move)
    quiet.play_now("bob", move)
  }

  expect busy.take_mail("bob") == quiet.take_mail("bob")
}

test "a waiter who never reads their mail is cut off" {
  var hotel = started(["ann"])
  for _ in 0..1000 { hotel.play_now("ann", :look) }
  outbox = hotel.take_mail("ann")
  expect outbox.is_last and outbox.text.ends_with("\nGoodbye: you fell too far behind.\n")
  expect outbox.text.size <= (64 << 10) + 40
}

type Waiter = ann | bob | cy | di
type Visit = plays(Waiter, Move) | plans(Waiter, seed: Int) | comes_or_goes(Waiter) | time_is_up

fn visited(waiter_count: Int, visits: [Visit]) -> Hotel {
  var hotel = started(Waiter.all[..waiter_count].map(waiter => Name(waiter.name)))
  for visit in visits {
    match visit {
      :plays(waiter, move) => if hotel.has_person(waiter.name) {
        hotel.play_now(waiter.name, move) catch _ {}  // Many moves are rightly refused.
      }
      :plans(waiter, seed) => if hotel.has_person(waiter.name) and edit hotel.game is some(game) {
        var rng = random.new(seed)
        plan_at_random(edit game, waiter.name, edit rng)
      }
      :comes_or_goes(waiter) => if hotel.has_person(waiter.name) {
        hotel.leave(waiter.name)
      } else {
        hotel.join(waiter.name, Holder(0)) catch refusal {
          expect (refusal is :hotel_busy and hotel.game is not none)
            or (refusal is :name_taken and hotel.robots().has(waiter.name))
        }
      }
      :time_is_up => hotel.run_out_of_time()
    }
  }

  hotel
}

// The proofs don't cover a panic, and one at the end of a round would hold the game up for good.
test "whatever has happened in a hotel, one waiter and the clock can finish the game" (
  visits: List<Visit>,
) {
  var hotel = visited(each(1..=4), visits)
  for _ in 0..4 {
    if hotel.game is none { break }
    match hotel.seats.keys().filter(name => not hotel.seats[name].is_robot()) {
      [alone] => hotel.play_now(alone, :pass)
      else => hotel.run_out_of_time()
    }
  }

  expect hotel.game is none
}

test "whatever has happened in a hotel, the clock alone lets a newcomer in if there's room" (
  visits: List<Visit>,
) {
  var hotel = visited(each(1..=4), visits)
  for _ in 0..4 { hotel.run_out_of_time() }
  if Waiter.all.all(waiter => hotel.has_person(waiter.name)) {
    expect hotel.join("eve", Holder(0)) fails :hotel_full
  } else {
    // A robot may have been given any name, but there are only four seats.
    newcomer = ["eve", "fay", "gus", "hal", "ida"].first_where(name => not hotel.seats.has(name))
      else panic("one of five names is free")
    hotel.join(newcomer, Holder(0))
    hotel.play_now(newcomer, :start)
    hotel.play_now(newcomer, :pass)
  }
}
