// Plays README.md's examples by the keys that it gives, and looks there for what the screen shows.
import ./keys { right, trainee_home, up }
import ./player { start_day }
import ./screen_reader { line_with }

const readme: [u8] = embed "../README.md"

// README.md indents a screen's lines by four spaces.
fn is_in_readme(lines: [Str]) -> Bool {
  readme.contains(lines.map(line => "\n    {line.trim_end()}").join("") + "\n")
}

test "the first day runs as README.md shows" {
  var player = start_day(:trainee, 1)
  expect is_in_readme(player.screen("     ").lines()[1..9])
  expect is_in_readme(player.screen("{up.repeat(3)}{right.repeat(2)}\r").lines()[20..22])
  answered = player.screen("y")
  expect answered.contains("“Dev left with the bag that Eva put down.”")
  expect is_in_readme([line_with(answered, "Evening")])
  verdict = player.screen(trainee_home)
  expect is_in_readme(verdict.lines()[10..15]) and is_in_readme([line_with(verdict, "★★★")])
}

test "the day in pencil runs as README.md shows" {
  var player = start_day(:trainee, 1, in_pencil: true)
  expect is_in_readme(player.screen(" {right}{right}a ").lines()[1..5])
}
