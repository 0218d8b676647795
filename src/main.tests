// These tests run the real main on a fake terminal. Time is simulated, so waiting takes no time.
import sockets { FakeSignals }
import system { FakeEnv, FakeLog, FakeStdin, FakeStdout }
import unix { FakeTerminal }
import extra/tui

with Env = FakeEnv.new(),
  Log = FakeLog.new(),
  Signals = FakeSignals.new(),
  Stdin = FakeStdin { input: [], stays_open: true },
  Stdout, Console = FakeStdout.new(),
  Terminal = FakeTerminal.new()

test "q quits, and the terminal is put back" {
  // If the q were lost, the program would rightly keep running.
  run_as_written()
  Stdin.after(1s, "1")
  Stdin.after(2s, "q")
  expect main() == 0 and Terminal.mode is :normal
  expect Stdout.out.contains("goggles")
}

test "giving up a day is a success, and the terminal is put back" {
  run_as_written()
  Env.arguments = ["--pencil", "--level", "trainee", "--day", "1"]
  Stdin.after(1s, " cq")
  Stdin.after(2s, "y")
  expect main() == 0 and Terminal.mode is :normal
  expect last_screen().contains("Give up this day?")
}

test "Ctrl-C never asks, and doesn't wait for an answer" {
  run_as_written()
  Stdin.after(1s, each("1 ", "1 q"))
  Stdin.after(2s, "\x03")
  expect main() == 130
}

test "Ctrl-C isn't a success" {
  run_as_written()
  Stdin.after(1s, "\x03")
  expect main() == 130
}

test "the terminal is put back after SIGTERM" {
  run_as_written()  // If the signal were lost, the program would rightly keep running.
  Signals.after(1s, :term)
  _ = main()
  expect Terminal.mode is :normal and Signals.exit_signal == :term
}

test "it says so if there's no terminal" {
  Terminal.attached = false
  expect main() == 1 and Log.lines.any(line => line.contains("can't use the terminal"))
}

test "a day and a level can be named on the command line" {
  run_as_written()
  Env.arguments = ["--day", "999999", "--level", "manager"]
  Stdin.after(1s, "q")
  expect main() == 0 and Stdout.out.contains("Manager, day 999999")
}

test "a day that's named is played at the level that she then chooses" {
  run_as_written()
  (key, title) = each(("1", "Trainee"), ("2", "Clerk"), ("3", "Manager"))
  Env.arguments = ["--day", "42"]
  Stdin.after(1s, key)
  Stdin.after(2s, "q")
  expect main() == 0 and Stdout.out.contains("{title}, day 42")
}

test "pencil can be chosen on the command line, with or without a level" {
  run_as_written()
  Env.arguments = each(["--pencil", "--day=42"], ["--pencil", "--day=42", "--level=trainee"])
  Stdin.after(1s, "1")
  Stdin.after(2s, "q")
  expect main() == 0 and Stdout.out.contains("Trainee, day 42, in pencil")
}

test "a day or a level that doesn't exist is refused" {
  run_as_written()
  Env.arguments = [each("--day=0", "--day=1000000", "--level=owner")]
  expect main() == 2
}

// Returns what the terminal showed just before the game left it.
fn last_screen() -> Text {
  var pane = tui.Pane.new(80, 24, 0)
  _ = pane.push(Stdout.out.cut_bytes("\x1b[?1049l").0)
  pane.frame(0).text()
}

test "the number of questions can be chosen, with or without a level, a day and pencil" {
  run_as_written()
  others: List<Text> =
    each([], ["--day", "1"], ["--level", "clerk"], ["--pencil", "--level", "clerk", "--day", "1"])
  Env.arguments = others + ["--questions", "9"]
  Stdin.after(1s, "q")
  expect main() == 0 and last_screen().contains("9 questions")
}

test "a number of questions that isn't from 1 to 9 is refused before the game starts" {
  run_as_written()
  Env.arguments =
    "--questions {each("0", "10", "two", "", "-1", "1.5")}".words().map(word => copy word)
  expect main() == 2 and Log.lines.any(line => line.contains("--questions"))
  expect Stdout.out.is_empty()
}

test "the help explains how to choose the number of questions" {
  run_as_written()
  Env.arguments = ["--help"]
  _ = cli.read<Options>("bluebags", prints_help: false) catch e {
    expect e.help.any(line => "{line}".contains("--questions N  get N questions a day"))
    return
  }

  panic("it gave no help")
}
