// Reads the instructions.
import ./keys { escape }
import ./player { hear_day, sample_screen }
import ./puzzle { Level }
import ./screen_reader { prose }

test "the instructions fit on the page, and return to the game as it was" {
  expect sample_screen("?").contains("h points to a good") and not sample_screen("?").contains("…")
  expect sample_screen("    c?{escape}") == sample_screen("    c")
}

test "the instructions explain pencil play, and fit on the page" {
  var player = hear_day(:trainee, 1, in_pencil: true)
  help = player.screen("?")
  expect help.contains("How to play, in pencil") and help.contains("u to undo")
  expect help.contains("third star.") and help.contains("Esc back")
  expect not help.contains("…") and not help.lower_ascii().contains("pin")
}

test "the instructions say how her questions compare with what's needed, and fit on the page" {
  (level, allowance, sentence) = each(
    (Level.trainee, 9, "You need only 1 question, if you choose well, and any more cost the third"),
    (
      Level.manager,
      4,
      "You need only 3 questions, if you choose well, and any more cost the third",
    ),
    (Level.manager, 3, "You have just enough questions, if you choose well."),
    (Level.manager, 2, "The staff answer some unasked, so you have enough questions"),
  )
  in_pencil = each(false, true)
  var player = hear_day(level, 1, allowance, in_pencil)
  help = player.screen("?")
  text = prose(help)
  expect text.contains(sentence)
    and text.contains("just enough") == (allowance == level.usual_questions)
  ending = if in_pencil { "and costs the third star." } else { "h points to a good question." }
  expect text.ends_with("{ending} Esc back") and not help.contains("…")
}
