// Deals a round: the guests, who are public, and each waiter's bell cards, which are secret.
import random { Rng }
import ./name { Name }
import ./dessert { Dessert, Order }
import ./hand { Hand }
import ./lift { Floor, Minute, top_floor }

pub const max_waiters = 4

// Each of a waiter's cards comes from a different part of the round, so that no hand is all early
// or all late.
table Period | first: Minute | last: Minute {
  early      | 1             | 4
  middle     | 5             | 8
  late       | 9             | 12
}

// With three cards each, a crowd would keep the lift climbing until it was empty. It would seldom
// reverse, and late cards wouldn't matter.
fn card_periods(waiter_count: Int) -> List<Period> {
  if waiter_count <= 2 { [:early, :middle, :late] } else { [:early, :late] }
}

// The minutes on one waiter's cards, earliest first.
pub fn draw_minutes(waiter_count: Int, edit rng: Rng) -> List<Minute> {
  claim result.all_distinct(minute => minute)

  card_periods(waiter_count).map(period => rng.between(period.first, period.last))
}

// A dish that gets off at a floor has just one guest to go to.
pub type Guests = List<Order>
  where every i, a in it {
    every j, b in it { i == j or a.floor != b.floor }
  }

pub data Deal {
  guests: Guests,
  hands: List<Hand>,  // in the order that the waiters load the lift
}

// Every waiter's guests order the same desserts, so all have the same tips to win.
pub fn deal(waiters: [Name], edit rng: Rng) -> Deal {
  require 1 <= waiters.size <= max_waiters

  claim result.hands.map(hand => hand.waiter) == waiters

  guests_each = min(Dessert.all.size, top_floor / waiters.size)
  menu = Dessert.all[..guests_each]
  var free_floors: List<Floor> = List.filled_by(top_floor, i => i + 1)
  rng.shuffle(edit free_floors)

  var hands = List<Hand>()
  for waiter in waiters {
    var orders = List<Order>()
    for dessert in menu {
      floor = free_floors.pop() else panic("there's a floor for every guest")
      orders.push(Order { waiter, dessert, floor })
    }

    hands.push(Hand(waiter, orders, draw_minutes(waiters.size, edit rng)))
  }

  Deal { guests: hands.flat_map(hand => hand.orders), hands }
}
