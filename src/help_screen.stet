// The page of instructions.
import extra/term_ui as ui
import ./game { Game }
import ./ink
import ./inquiry { Knowledge }

pub fn show(edit game: Game) {
  paragraphs = instructions(game.knowledge(), game.is_in_pencil())
  ink.heading("How to play{ink.pencil_note(game.is_in_pencil())}")
  ui.column(gap: 1, () => {
    for (topic, text) in paragraphs {
      ui.row(() => {
        ui.label(topic, style: ink.blue, width: :fixed(11))
        ui.text(text, width: :fill)
      })
    }
  })

  ui.spacer()
  ink.key_line([("Esc", "back")])
  if ui.is_pressed(:escape) or ui.is_pressed(:char('?')) { game.perform(:go_back) }
}

// Returns each topic with its paragraph.
fn instructions(known: Knowledge, in_pencil: Bool) -> List<(Text, Text)> {
  var topics: List<(Text, Text)> = [
    ("Ledger", about_the_ledger(in_pencil)),
    ("Remarks", about_remarks(in_pencil)),
  ]
  if in_pencil { topics.push(("Pencil", about_pencil)) }
  topics.push(("Questions", about_questions(known, in_pencil)))
  if not in_pencil { topics.push(("Pins", about_pins)) }
  topics.push(("Evening", about_the_evening(in_pencil)))
  topics
}

fn about_the_ledger(in_pencil: Bool) -> Text {
  (cells, outcome) = if in_pencil {
    ("each guest's bags", "so each has all the bags that any of them brought")
  } else {
    ("the bags that each guest could have", "and each picked one up")
  }

  "Each row is a scene, and shows {cells} when it's over. Guests in [brackets] put their bags down together, {outcome}. Nobody else's bag moved."
}

fn about_remarks(in_pencil: Bool) -> Text {
  who_applies_it = if in_pencil {
    ". It's for you to apply it"
  } else {
    ", and the ledger applies it for you"
  }

  "Witnesses always tell the truth. A ” marks a guest that there's a clue about{who_applies_it}, both earlier and later."
}

fn about_questions(known: Knowledge, in_pencil: Bool) -> Text {
  tip = if in_pencil {
    "An answer is a clue, and crosses nothing out."
  } else {
    "Some doubts are over by evening, and some answers settle two scenes at once."
  }

  "Press Enter on a guest in brackets to learn who had put down the bag that they picked up. {how_many_questions(known)} {tip}"
}

fn how_many_questions(known: Knowledge) -> Text {
  (usual, allowed) = (known.level.usual_questions, known.questions_allowed)
  if allowed > usual {
    "You need only {usual.with_noun("question", "questions")}, if you choose well, and any more cost the third star."
  } else if allowed < usual {
    "The staff answer some unasked, so you have enough questions, if you choose well."
  } else {
    "You have just enough questions, if you choose well."
  }
}

const about_pins = "Press a to e to suppose that a guest has that bag. Bags that would be ruled out turn to lower case. Pins are free, so use them to see what an answer would do to the Evening row before you ask. Press the letter again to unpin it, or x to unpin them all."

const about_pencil = "Press a to e to cross that bag out at the guest's last mix-up, where it turns to lower case, or to restore it. Nothing stops a mistake, and a cell with no bag left shows ?. Press x to remove all your crossings, and u to undo a change to them."

fn about_the_evening(in_pencil: Bool) -> Text {
  (when, hint) = if in_pencil {
    (
      "you're sure",
      "a wrong crossing, a bag to cross out or a good question, and costs the third star",
    )
  } else {
    ("one possibility is left", "a good question")
  }

  "When {when}, press s, and send each owner to the room of whoever has their bag. If you're stuck, h points to {hint}."
}
