// The menu, and what the journey does to each dessert.
import ./name { Name }
import ./lift { Floor, Minute }

pub const ice_keeps_until = 10
pub const souffle_keeps_until = 15

// The more delicate a dessert is, the more coins it earns from the guest who ordered it.
pub table Dessert | tip: Int {
  ice             | 5
  souffle         | 4
  cake            | 3
}

pub type Condition = good | melted | sunk

// A guest's order. No two guests share a floor, so this also identifies the dish that's made for
// it.
pub data Order { waiter: Name, dessert: Dessert, floor: Floor }

// `is_jolted` says that the lift has reversed with the dessert aboard.
pub fn Dessert.condition(self, minute: Minute, is_jolted: Bool) -> Condition {
  claim (result is :melted) == (self is :ice and minute > 10)
  claim (result is :sunk) == (self is :souffle and (is_jolted or minute > 15))

  match self {
    :ice => if minute > ice_keeps_until { :melted } else { :good }
    :souffle => if is_jolted or minute > souffle_keeps_until { :sunk } else { :good }
    :cake => :good
  }
}
