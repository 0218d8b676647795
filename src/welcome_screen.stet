// The first screen, where the player chooses a level, and the page of instructions.
import extra/term_ui as ui
import ./app { App }
import ./cast { Bag }
import ./ink { accent, line, plain, strong }
import ./inquiry { Knowledge }
import ./puzzle { Level }

const bag_picture = ["   ╭───╮   ", " ▄▄┴▄▄▄┴▄▄ ", " ███▀▀▀███ ", " █████████ ", " ▀▀▀▀▀▀▀▀▀ "]

const premise = """
  Five guests have checked in with identical bags, and all day long they keep putting them down together. By evening the lost property desk is besieged, and you're the one behind it.

  Replay the day, listen to what people noticed, ask the staff a question or two, and send each owner to the room where their bag ended up.
  """

pub fn show(edit app: App) {
  known = app.knowledge()
  ui.label("")
  for row in bag_picture {
    ui.label(row.repeat(Bag.all.size), style: ink.blue, align: :center)
  }

  ui.label("F I V E   I D E N T I C A L   B L U E   B A G S", style: ink.blue, align: :center)
  ui.label("")
  ui.text(premise)
  ui.label("")
  ink.heading("Choose your shift for day {known.number}{ink.pencil_note(app.is_in_pencil())}")
  for i, key in "123".char_list() {
    level = Level.all[i]
    questions = level.questions_with(known.allowance).with_noun("question", "questions")
    line([
      accent("  {key}  "),
      strong(level.title.pad_end(10)),
      plain("{level.meetings} mix-ups, {questions}"),
    ])
    if ui.is_pressed(:char(key)) { app.start(level) }
  }

  ui.label("")
  choice = if app.is_in_pencil() {
    "on: you cross bags out yourself"
  } else {
    "off: the game crosses bags out for you"
  }

  line([accent("  p  "), strong("Pencil".pad_end(10)), plain(choice)])
  if ui.is_pressed(:char('p')) { app.switch_pencil() }

  ui.spacer()
  ink.key_line([("1-3", "start"), ("p", "pencil"), ("q", "quit")])
}

// ALLOWANCE stands for a sentence on how many questions she has.
const instructions = [
  (
    "Ledger",
    "Each row is a scene, and shows the bags that each guest could have when it's over. Guests in [brackets] put their bags down together, and each picked one up. Nobody else's bag moved.",
  ),
  (
    "Remarks",
    "Witnesses always tell the truth. A ” marks a guest that there's a clue about, and the ledger applies it for you, both earlier and later.",
  ),
  (
    "Questions",
    "Press Enter on a guest in brackets to learn who had put down the bag that they picked up. ALLOWANCE Some doubts are over by evening, and some answers settle two scenes at once.",
  ),
  (
    "Pins",
    "Press a to e to suppose that a guest has that bag. Bags that would be ruled out turn to lower case. Pins are free, so use them to see what an answer would do to the Evening row before you ask. Press the letter again to unpin it, or x to unpin them all.",
  ),
  (
    "Evening",
    "When one possibility is left, press s, and send each owner to the room of whoever has their bag. If you're stuck, h points to a good question.",
  ),
]

const pencil_instructions = [
  (
    "Ledger",
    "Each row is a scene, and shows each guest's bags when it's over. Guests in [brackets] put their bags down together, so each has all the bags that any of them brought. Nobody else's bag moved.",
  ),
  (
    "Remarks",
    "Witnesses always tell the truth. A ” marks a guest that there's a clue about. It's for you to apply it, both earlier and later.",
  ),
  (
    "Pencil",
    "Press a to e to cross that bag out at the guest's last mix-up, where it turns to lower case, or to restore it. Nothing stops a mistake, and a cell with no bag left shows ?. Press x to remove all your crossings, and u to undo a change to them.",
  ),
  (
    "Questions",
    "Press Enter on a guest in brackets to learn who had put down the bag that they picked up. ALLOWANCE An answer is a clue, and crosses nothing out.",
  ),
  (
    "Evening",
    "When you're sure, press s, and send each owner to the room of whoever has their bag. If you're stuck, h points to a wrong crossing, a bag to cross out or a good question, and costs the third star.",
  ),
]

fn allowance_sentence(known: Knowledge) -> Text {
  (usual, allowed) = (known.level.questions, known.level.questions_with(known.allowance))
  if allowed > usual {
    "You need only {usual.with_noun("question", "questions")}, if you choose well, and any more cost the third star."
  } else if allowed < usual {
    "The staff answer some unasked, so you have enough questions, if you choose well."
  } else {
    "You have just enough questions, if you choose well."
  }
}

pub fn show_help(edit app: App) {
  sentence = allowance_sentence(app.knowledge())
  ink.heading("How to play{ink.pencil_note(app.is_in_pencil())}")
  ui.column(gap: 1, () => {
    for (topic, text) in if app.is_in_pencil() { pencil_instructions } else { instructions } {
      ui.row(() => {
        ui.label(topic, style: ink.blue, width: :fixed(11))
        ui.text(text.replace("ALLOWANCE", sentence), width: :fill)
      })
    }
  })

  ui.spacer()
  ink.key_line([("Esc", "back")])
  if ui.is_pressed(:escape) or ui.is_pressed(:char('?')) { app.perform(:go_back) }
}
