// Games in pencil, played by their keys. Most are on the trainee's first day.
import ./app { App }
import ./cast { Guest }
import ./chart_reader
import ./player { Player }
import ./puzzle { Puzzle }
import ./words

const send_home = "s25314\r"

// Starts the trainee's first day in pencil, and hears all of it.
fn first_day() -> Player {
  var player = Player { app: App(Puzzle.generate(:trainee, 1), in_pencil: true) }
  _ = player.press("     ")
  player
}

fn Player.screen(edit self, typed: Str = "") -> Text { @press(typed).text() }

// Moves the cursor to this cell by the arrows, and types there.
fn Player.at(edit self, title: Str, guest: Guest, typed: Str = "") -> Text {
  heard = @app.knowledge().heard
  moment =
    heard.find_where(scene => words.setting(scene.place).title == title) else panic("no {title}")
  across = (Int(guest) - Int(@app.guest)).floor_mod(Guest.all.size)
  @screen("\x1b[A".repeat(heard.size) + "\x1b[B".repeat(moment) + "\x1b[C".repeat(across) + typed)
}

// Returns the letters under each guest's name, in the first row that has this label.
fn row(screen: Str, label: Str) -> Text {
  rows = screen.lines()
  header = rows.first_where(text => text.contains("Cleo")) else panic("no names in {screen}")
  found = rows.first_where(text => text.contains(label)) else panic("no {label} in {screen}")
  Guest.all
    .map(guest => chart_reader.cell(header, found, guest).replace("─", "").replace("”", ""))
    .map(cell => "{cell.trim_chars(ascii_set(" []"))}")
    .join(" ")
}

fn counts_endings(screen: Str) -> Bool {
  ["possibilit", "ending", "ended in", "settle", "guess"].any(word => screen.contains(word))
}

const unmarked_evening = "ACDE ABCDE AC ACDE ABCDE"

test "the ledger and the desk apply no clue, and nothing counts the endings" {
  var player = first_day()
  evening = player.screen()
  expect evening.contains("Trainee, day 1, in pencil") and not counts_endings(evening)
  expect row(evening, "Evening") == unmarked_evening
  shuttle = player.at("Shuttle", :cleo)
  expect row(shuttle, "Shuttle") == "AC B AC D E" and shuttle.contains("(has C)")
  desk = player.screen("s")
  expect desk.contains("in pencil") and row(desk, "Could have") == unmarked_evening
}

test "a crossing shows at its mix-up, and u undoes each change" {
  var player = first_day()
  one = player.at("Lunch", :cleo, "a")
  expect row(one, "Shuttle") == "AC ┼ aC │ │" and row(one, "Evening") == "ACDE ABCDE C ACDE ABCDE"
  both = player.at("Shuttle", :ada, "c")
  expect row(both, "Evening") == "ADE ABDE C ADE ABDE" and both.contains("x to remove all")
  expect row(player.screen("s"), "Could have") == "ADE ABDE C ADE ABDE"
  _ = player.screen("\x1b")
  cleared = player.screen("x")
  expect row(cleared, "Shuttle") == "AC B AC D E" and row(cleared, "Evening") == unmarked_evening
  expect player.screen("u") == both
  expect row(player.screen("u"), "Shuttle") == "AC B aC D E"
  expect row(player.at("Lunch", :cleo, "A"), "Evening") == unmarked_evening
  expect player.screen("uuu").contains("no change to your crossings to undo")
}

test "a crossing is accepted whether right or wrong, and a refusal says why" {
  var player = first_day()
  expect player.at("Pool", :ben, "b").contains("Ben has had no mix-up by then")
  expect player.at("Shuttle", :cleo, "e").contains("Cleo's cell has no E")
  emptied = player.screen("ac")
  expect row(emptied, "Shuttle") == "AC B ac? D E"
  expect row(emptied, "Evening") == "ACDE ABCDE ? ACDE ABCDE"
}

test "u never takes back a scene, a question or a hint" {
  var player = first_day()
  _ = player.screen("h")
  _ = player.at("Breakfast", :dev, "a\ry")
  before = player.app
  _ = player.screen("uuu")
  expect player.app.knowledge() == before.knowledge() and player.app.hints == before.hints
  expect before.hints.size == 1 and before.knowledge().questions_left == 0
  expect row(player.screen(), "Evening") == unmarked_evening
}

test "the next day has no crossings, and none to undo" {
  var player = first_day()
  expect player.screen("b{send_home}nu").contains("no change to your crossings to undo")
  expect row(player.screen("     "), "Evening") == "ACD BCDE ACD BCDE BCDE"
}

test "the key line has the keys for crossing out, and none for pins" {
  var player = Player { app: App(Puzzle.generate(:trainee, 1), in_pencil: true) }
  rest = "a-e cross out  u undo  Enter ask  h hint  s send  ? help  q quit"
  expect player.screen().contains("Space next  {rest}")
  expect player.screen("     ").contains("←↑↓→ move  {rest}")
}

test "a question lists everyone in the mix-up, and its answer crosses nothing out" {
  var player = first_day()
  refused = player.at("Spa", :ben, "\r")
  expect refused.contains("The clues already show who put down") and refused.contains("1 question")
  expect player.at("Breakfast", :dev, "\r").contains("It was Ada, Dev or Eva.")
  answered = player.screen("y")
  expect answered.contains("The waiter: “Dev left with the bag that Eva put down.”")
  expect row(answered, "Evening") == unmarked_evening and not counts_endings(answered)
  expect player.screen(send_home).count("★") == 3
  expect row(player.screen("n     "), "Evening") == "ACD BCDE ACD BCDE BCDE"
  expect player.screen().contains("Trainee, day 2, in pencil")
}

test "p switches pencil at the welcome screen, which shows the choice" {
  var player = Player { app: App.at_welcome(1, in_pencil: false) }
  expect player.screen().contains("Pencil    off") and not player.screen().contains("in pencil")
  expect player.screen("p").contains("Pencil    on")
    and player.screen().contains("day 1, in pencil")
  var by_option = first_day()
  expect player.screen("1     ") == by_option.screen()
}

test "switching pencil on and off again gives the usual game" {
  var player = Player { app: App.at_welcome(1, in_pencil: false) }
  screen = player.screen("pp1     ")
  expect screen.contains("2 possibilities, 1 question") and not screen.contains("pencil")
  expect row(screen, "Evening") == "D AE C AE B"
}

test "the choice can't change during a day, and lasts through n and l" {
  in_pencil = each(false, true)
  var player = Player { app: App(Puzzle.generate(:trainee, 1), in_pencil) }
  for typed in ["p     p", "?p\x1b", "sp", "25314\rp", "n", "     s12345\rl", "2"] {
    expect player.screen(typed).contains("in pencil") == in_pencil
  }

  expect player.screen().contains("Clerk, day 3")
}
