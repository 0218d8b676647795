// What tests type.
import ./cast { Guest }
import ./hands { Hands }

pub const up = "\x1b[A"
pub const down = "\x1b[B"
pub const right = "\x1b[C"
pub const left = "\x1b[D"
pub const escape = "\x1b"

// Each of these opens the desk and sends every owner to their bag: on the trainee's first day, on
// the clerk's, and on the sample day.
pub const trainee_home = "s25314\r"
pub const clerk_home = "s54132\r"
pub const sample_home = "s41352\r"

// Returns the keys that would send each owner to their bag, if the day had ended like this.
pub fn room_keys(evening: Hands) -> Text {
  Guest.all.map(owner => "{evening.holder_of(owner.own_bag).room - 100}").join("")
}

const repertoire: List<Text> = [
  " ",
  " ",
  up,
  up,
  right,
  left,
  "a",
  "b",
  "c",
  "d",
  "e",
  "x",
  "\r",
  "\ry",
  "\ry",
  "h",
  "h\ry",
  "?",
  escape,
  escape,
  "s",
  "3",
  "s12345\r",
  "h\r",
  down,
  "u",
  "p",
  "qn",
]

// Turns a generated number into something that a player might type. That may be a hint, which on a
// manager's day in pencil is slow when it isn't optimized. So a test that may play such a day
// raises its time limit, which Stet only allows in the test's own block.
pub fn typing(choice: u8) -> Text { repertoire[choice % repertoire.size] }
