// Reads the lines that players type.
import unicode
import ./dessert { Dessert }
import ./game { PlanChange }
import ./lift { Bell, Floor, Minute }
import ./name { Name }

const default_hotel: Name = "grand"

pub type Command =
  | join(waiter: Name, hotel: Name)
  | rejoin(waiter: Text, hotel: Text, code: Text)
  | play(Move)
  | help
  | rules
  | quit

// What a waiter can do once they're in a hotel.
pub type Move = hire(Name) | fire(Name) | start | look | preview | plan(PlanChange) | ready | pass

pub table Mistake | advice: Str {
  unknown_command | "that isn't a command. Type help for a list."
  bad_join        | "type join NAME, or join NAME HOTEL."
  bad_rejoin      | "type rejoin NAME HOTEL CODE, as you were told when you joined."
  bad_hire        | "type hire NAME, with a name for your robot."
  bad_fire        | "type fire NAME, with the name of a robot."
  bad_name        | "a name has 1 to 16 letters (a to z), digits, - or _."
  bad_load        | "type load and your desserts, front first, as in load ice cake."
  bad_ring        | "type ring FLOOR at MINUTE, with a floor from 1 to 9 and the minute on a card of yours."
}

pub Mistake is Shown {
  fn text(self) -> Text { @advice }
}

fn parse_name(word: Str) -> Name { Name.of(word) else fail Mistake.bad_name }

fn parse_dessert(word: Str) -> Dessert {
  Dessert.from_name(unicode.name_key(word).replace("é", "e")) else fail Mistake.bad_load
}

fn parse_bell(floor: Str, minute: Str) -> Bell? {
  Bell { floor: try Floor.of(try floor.to_int()), minute: try Minute.of(try minute.to_int()) }
}

pub fn parse(line: Str) -> Command {
  lower_case = line.lower_ascii()
  words = lower_case.words().list()
  match words {
    ["join", waiter] => :join(parse_name(waiter), default_hotel)
    ["join", waiter, hotel] => :join(parse_name(waiter), parse_name(hotel))
    ["join", ..] => fail Mistake.bad_join
    ["rejoin", waiter, hotel, code] => :rejoin(waiter, hotel, code)
    ["rejoin", ..] => fail Mistake.bad_rejoin
    ["hire", robot] => :play(:hire(parse_name(robot)))
    ["hire", ..] => fail Mistake.bad_hire
    ["fire", robot] => :play(:fire(parse_name(robot)))
    ["fire", ..] => fail Mistake.bad_fire
    ["start"] => :play(:start)
    ["look"] => :play(:look)
    ["preview"] => :play(:preview)
    ["load"] => fail Mistake.bad_load
    ["load", ..] => :play(:plan(:load(words[1..].map(word => parse_dessert(word)))))
    ["ring", floor, "at", minute] => {
      :play(:plan(:ring(parse_bell(floor, minute) else fail Mistake.bad_ring)))
    }
    ["ring", ..] => fail Mistake.bad_ring
    ["clear"] => :play(:plan(:clear))
    ["ready"] => :play(:ready)
    ["pass"] => :play(:pass)
    ["help"] => :help
    ["rules"] => :rules
    ["quit"] => :quit
    else => fail Mistake.unknown_command
  }
}
