// Plays the longest level in the built program, PROGRAM, on a terminal of its own. It follows the
// hints, and then sends the owners by what it reads on the screen. The day is random, and a
// failure prints the screen, which has its number. Then it does the same in pencil, against the
// clock, and with the fewest and the most questions that can be chosen.
import exec
import net
import tasks
import extra/tui

// Plays the program's output on `screen`, which is a terminal emulator, until that shows one of
// `texts`. Returns all that it then shows.
fn wait_for_any(terminal: net.Conn, edit screen: tui.Pane, texts: [Str]) -> Text {
  while not texts.any(text => screen.frame(0).text().contains(text)) {
    output = tasks.limit_waits(10s, () => terminal.next()) catch _ { none }
    _ = screen.push(output else panic("it didn't show {texts}, but {screen.frame(0).text()}"))
  }

  screen.frame(0).text()
}

fn wait_for(terminal: net.Conn, edit screen: tui.Pane, text: Str) {
  _ = wait_for_any(terminal, edit screen, [text])
}

// Returns the key for the room that has each bag, from the row that shows who has which.
fn room_keys(desk: Str) -> Text {
  row = desk.lines().first_where(line => line.contains("Could have")) else panic("no row in {desk}")
  held = row.replace("Could have", "").replace(" ", "")
  "ABCDE".bytes
    .map(bag => "{1 + (held.find(bag) else panic("a bag is missing from {held}"))}")
    .join("")
}

// Starts the game, plays it until one ending is left, and then sends the owners. In the first
// `hasty_scenes`, it asks a question without waiting for a hint.
fn win(in_pencil: Bool, arguments: [Text] = [], hasty_scenes: Size = 0) {
  program = Env.get("PROGRAM") else panic("PROGRAM isn't set")
  options = exec.Start {
    input: :terminal,
    output: :terminal,
    rows: 24,
    columns: 80,
    input_permit: exec.any_input(),
  }

  command = exec.any_program(program, arguments)
  :started(child) = exec.start(command, options) else panic("it didn't start")
  terminal = Exec.stream(child, :input) else panic("it has no terminal")
  var screen = tui.Pane.new(80, 24, 0)
  wait_for(terminal, edit screen, "Choose your shift")
  if in_pencil { terminal.add("p".bytes) }
  terminal.add("3{" \ry".repeat(hasty_scenes)}{" ".repeat(9 - hasty_scenes)}".bytes)
  wait_for(terminal, edit screen, "That's the whole day.")
  if in_pencil {
    follow_pencil_hints(terminal, edit screen)
  } else {
    terminal.add("{"h\ry".repeat(3)}h".bytes)
  }

  wait_for(terminal, edit screen, "Only one ending is left.")
  terminal.add("s".bytes)
  wait_for(terminal, edit screen, "send them all")
  terminal.add("{room_keys(screen.frame(0).text())}\r".bytes)
  wait_for(terminal, edit screen, "Five bags home, with")
  terminal.add("q".bytes)

  // Read to the end, since it can't end while the terminal's buffer is full.
  while tasks.limit_waits(10s, () => terminal.next()) is not none {}
  if not exec.wait_for_end(child) is :exited(0) { panic("it didn't end cleanly") }
}

// Crosses out each bag that a hint names, and asks each question that one points to.
fn follow_pencil_hints(terminal: net.Conn, edit screen: tui.Pane) {
  loop {
    loop {
      asked_at = Clock.monotonic()
      terminal.add("h".bytes)
      hint = wait_for_any(terminal, edit screen, ["That follows from", "Your ledger is right."])
      if Clock.monotonic() - asked_at >= 1s { panic("this hint took a second or more: {hint}") }
      rest = hint.cut_text("can't have ").1 else break
      terminal.add(rest.bytes[..1])
      wait_for(terminal, edit screen, "Press a letter again")
    }

    if not wait_for_any(terminal, edit screen, ["Try asking", "Only one"]).contains("Try asking") {
      return
    }

    terminal.add("\ry".bytes)
    wait_for(terminal, edit screen, "Cross out what the clues rule out")
  }
}

fn main() {
  win(in_pencil: false)
  win(in_pencil: true)
  win(in_pencil: false, arguments: ["--questions", "1"])
  win(in_pencil: true, arguments: ["--questions", "9"], hasty_scenes: 6)
}
