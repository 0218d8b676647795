// The first screen, where the player chooses a level.
import extra/term_ui as ui
import ./app { App, Setup }
import ./cast { Bag }
import ./ink { accent, line, plain, strong }
import ./puzzle { Level }

const bag_picture = ["   ╭───╮   ", " ▄▄┴▄▄▄┴▄▄ ", " ███▀▀▀███ ", " █████████ ", " ▀▀▀▀▀▀▀▀▀ "]

const premise = """
  Five guests have checked in with identical bags, and all day long they keep putting them down together. By evening the lost property desk is besieged, and you're the one behind it.

  Replay the day, listen to what people noticed, ask the staff a question or two, and send each owner to the room where their bag ended up.
  """

pub fn show(edit app: App, setup: Setup) {
  ui.label("")
  for row in bag_picture {
    ui.label(row.repeat(Bag.all.size), style: ink.blue, align: :center)
  }

  ui.label("F I V E   I D E N T I C A L   B L U E   B A G S", style: ink.blue, align: :center)
  ui.label("")
  ui.text(premise)
  ui.label("")
  ink.heading("Choose your shift for day {setup.number}{ink.pencil_note(setup.in_pencil)}")
  for i, key in "123".char_list() {
    level = Level.all[i]
    questions = level.questions_allowed(setup.allowance).with_noun("question", "questions")
    line([
      accent("  {key}  "),
      strong(level.title.pad_end(10)),
      plain("{level.meetings} mix-ups, {questions}"),
    ])
    if ui.is_pressed(:char(key)) { app.start(level) }
  }

  ui.label("")
  choice = if setup.in_pencil {
    "on: you cross bags out yourself"
  } else {
    "off: the game crosses bags out for you"
  }

  line([accent("  p  "), strong("Pencil".pad_end(10)), plain(choice)])
  if ui.is_pressed(:char('p')) { app.switch_pencil() }

  ui.spacer()
  ink.key_line([("1-3", "start"), ("p", "pencil"), ("q", "quit")])
}
