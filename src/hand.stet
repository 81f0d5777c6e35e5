// What one waiter holds in a round, and the secret plan that they make with it.
import ./name { Name }
import ./dessert { Dessert, Order }
import ./lift { Bell, Floor, Minute }

// A bell card's minute is dealt. Its floor is chosen by the waiter, or none if it isn't played.
pub data Card { minute: Minute, floor: Floor? = none }

pub table PlanError | advice: Str {
  not_ordered       | "none of your guests ordered that."
  loaded_twice      | "you have only one of each dessert."
  no_such_card      | "you have no bell card for that minute."
}

pub PlanError is Shown {
  fn text(self) -> Text { @advice }
}

pub type Hand {
  pub readonly waiter: Name,
  pub readonly orders: List<Order>,
  pub readonly cards: List<Card>,
  pub readonly dishes: List<Order> = [],  // what the waiter wants loaded, frontmost first
}
  // A waiter loads only what their own guests ordered, and nothing twice.
  claim every dish in @dishes {
    @orders.has(dish) and @dishes.count(other => other == dish) == 1
  }

  // So three turns of loading reach every dish.
  claim @dishes.size <= 3

  // A minute is enough to say which card is meant, and a dessert to say which order.
  claim @cards.all_distinct(card => card.minute) and @orders.all_distinct(order => order.dessert)

pub fn Hand.new(waiter: Name, orders: [Order], minutes: [Minute]) -> Hand {
  proved require minutes.all_distinct(minute => minute), orders.all_distinct(order => order.dessert)

  Hand { waiter, orders, cards: minutes.map(minute => Card { minute }) }
}

// Replaces the dishes to load.
pub fn Hand.load(edit self, desserts: [Dessert]) {
  claim succeeds == every at, dessert in desserts {
    @orders.any(order => order.dessert == dessert) and not desserts[..at].has(dessert)
  }

  claim if succeeds { @dishes.map(dish => dish.dessert) == desserts }
  claim identical(self, if fails { old self } else { Hand { ..old self, dishes: @dishes } })

  var dishes = List<Order>()
  for dessert in desserts {
    dish = @orders.first_where(order => order.dessert == dessert) else fail PlanError.not_ordered
    if dishes.has(dish) { fail PlanError.loaded_twice }
    dishes.push(dish)
  }

  @dishes = dishes
}

// Plays the card for this minute, or moves it if it's been played.
pub fn Hand.ring(edit self, bell: Bell) {
  claim succeeds == (old @cards).any(card => card.minute == bell.minute)
  claim if succeeds { @cards.has(Card { minute: bell.minute, floor: bell.floor }) }
  claim @cards.map(card => card.minute) == (old @cards).map(card => card.minute)
  claim every at, card in old @cards { card.minute == bell.minute or @cards[at] == card }
  claim identical(self, if fails { old self } else { Hand { ..old self, cards: @cards } })

  at = @cards.find_where(card => card.minute == bell.minute) else fail PlanError.no_such_card
  @cards[at].floor = bell.floor
}

pub fn Hand.clear(edit self) {
  claim @dishes.is_empty() and @cards == (old @cards).map(card => Card { minute: card.minute })
  claim @waiter == old @waiter and @orders == old @orders

  @dishes.clear()
  for edit card in @cards { card.floor = none }
}

pub fn Hand.bells(self) -> List<Bell> {
  // Every card that's played rings, and nothing else does.
  claim every card in @cards {
    if card.floor is some(floor) { result.has(Bell { floor, minute: card.minute }) }
  }

  claim every bell in result { @cards.has(Card { minute: bell.minute, floor: bell.floor }) }

  @cards.filter_map(card => Bell { floor: try card.floor, minute: card.minute })
}

pub fn Hand.has_plan(self) -> Bool {
  claim result == (@dishes.size > 0 or any card in @cards { card.floor is not none })

  not @dishes.is_empty() or not @bells().is_empty()
}
