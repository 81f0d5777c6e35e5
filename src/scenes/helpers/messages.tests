// The refusals, goodbyes and other lines that several scenes expect. They're written out here, and
// not taken from the server's code, so that a slip there fails a test.

pub const no_command = "Sorry: that isn't a command. Type help for a list.\n"
pub const not_joined = "Sorry: type join NAME first.\n"
pub const already_joined = "Sorry: you've already joined.\n"
pub const bad_name = "Sorry: a name has 1 to 16 letters (a to z), digits, - or _.\n"
pub const name_taken = "Sorry: somebody in that hotel has that name.\n"
pub const hotel_full = "Sorry: that hotel has four waiters. Pick another with join NAME HOTEL.\n"

pub const hotel_busy =
  "Sorry: that hotel is in the middle of a game. Pick another with join NAME HOTEL.\n"

pub const no_such_seat = "Sorry: no seat matches that.\n"
pub const no_room_to_hire = "Sorry: this hotel already has four waiters.\n"
pub const no_such_robot = "Sorry: no robot here has that name.\n"
pub const already_started = "Sorry: the game has already started.\n"
pub const not_started = "Sorry: no game is running. Type start when everybody is here.\n"

pub const empty_plan =
  "Sorry: your plan for this round is empty. Use load and ring, or type pass.\n"

pub const too_soon = "Sorry: a new round has just begun. Look at it first.\n"

pub const replaced = "Goodbye: you rejoined from somewhere else.\n"
pub const too_long = "Goodbye: that line was too long.\n"
pub const too_silent = "Goodbye: you were silent for too long.\n"
pub const shutting_down = "Goodbye: the server is shutting down.\n"

pub const no_deadline = "The lift leaves when you type ready.\n"
