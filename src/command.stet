// Reads the lines that players type.
import ./name { Name }

const default_hotel: Name = "grand"

pub type Command = join(waiter: Name, hotel: Name) | quit

pub table Mistake | advice: Str {
  unknown_command | "that isn't a command."
  bad_join        | "type join NAME, or join NAME HOTEL."
  bad_name        | "a name has 1 to 16 letters (a to z), digits, - or _."
}

pub Mistake is Shown {
  fn text(self) -> Text { @advice }
}

fn parse_name(word: Str) -> Name { Name.of(word) else fail Mistake.bad_name }

pub fn parse(line: Str) -> Command {
  lower_case = line.lower_ascii()
  match lower_case.words().list() {
    ["join", waiter] => :join(parse_name(waiter), default_hotel)
    ["join", waiter, hotel] => :join(parse_name(waiter), parse_name(hotel))
    ["join", ..] => fail Mistake.bad_join
    ["quit"] => :quit
    else => fail Mistake.unknown_command
  }
}
