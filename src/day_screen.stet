// The main screen: the ledger, and below it the scene that the cursor is on.
import extra/term_ui as ui
import ./cast { Bag }
import ./chart { Chart }
import ./day { Scene, Story }
import ./game { Game }
import ./ink { faint, line, plain }
import ./ledger
import ./marks { Marks }
import ./pins
import ./words

pub fn show(edit game: Game) {
  known = game.knowledge()
  shown = Chart {
    scenes: known.heard,
    stories: known.stories,
    marks: game.marks,
    cursor: (game.moment, game.guest),
  }

  possibilities = ledger.ending_count(known.stories).with_noun("possibility", "possibilities")
  questions = known.questions_left.with_noun("question", "questions")
  status = if game.is_in_pencil() { questions } else { "{possibilities}, {questions}" }
  ink.masthead(known, game.is_in_pencil(), status)
  line(chart.guest_names())
  for moment in 0..known.heard.size { line(shown.scene_row(moment)) }
  for place in known.upcoming { line(chart.upcoming_row(place)) }
  line(shown.summary_row(if known.upcoming.is_empty() { "Evening" } else { "So far" }))
  scene_report(known.heard[game.moment])
  ui.spacer()
  notice = if game.notice.is_empty() { reminder(game.marks, known.stories) } else { game.notice }
  ui.text(notice, style: ink.blue)
  line(chart.legend())
  if game.mode is :confirming {
    confirming_keys(edit game)
  } else {
    browsing_keys(edit game, known.upcoming.is_empty())
  }
}

fn reminder(marks: Marks, stories: [Story]) -> Text {
  match marks {
    :pins([]) => ""
    :pins(pinned) => {
      count = ledger.ending_count(pins.matching(stories, pinned))
      "If your pins are right, that leaves {count.with_noun("possibility", "possibilities")}. Press x to unpin."
    }
    :pencil(own) if own.crossings.is_empty() => ""
    :pencil(_) => "Press a letter again to restore its bag, or x to remove all your crossings."
  }
}

fn browsing_keys(edit game: Game, has_heard_all: Bool) {
  next = ("Space", "next")
  move = ("←↑↓→", "move")

  // In pencil the line has room for just one of those.
  ledger_keys: List<(Str, Str)> = if game.is_in_pencil() {
    [if has_heard_all { move } else { next }, ("a-e", "cross out"), ("u", "undo")]
  } else {
    [next, move, ("a-e", "pin")]
  }

  ink.key_line(
    ledger_keys + [("Enter", "ask"), ("h", "hint"), ("s", "send"), ("?", "help"), ("q", "quit")]
  )
  if ui.is_pressed(:char(' ')) or ui.is_pressed(:down) { game.perform(:step_forward) }
  if ui.is_pressed(:up) { game.perform(:step_back) }
  if ui.is_pressed(:left) { game.perform(:previous_guest) }
  if ui.is_pressed(:right) { game.perform(:next_guest) }
  if ui.is_pressed(:enter) { game.perform(:propose_question) }
  if ui.is_pressed(:char('h')) { game.perform(:give_hint) }
  if ui.is_pressed(:char('s')) { game.perform(:open_desk) }
  if ui.is_pressed(:char('?')) { game.perform(:open_help) }
  if ui.is_pressed(:char('u')) { game.perform(:undo_crossing) }
  if ui.is_pressed(:char('x')) { game.perform(:clear_marks) }

  for bag in Bag.all {
    if ui.is_pressed(:char(bag.letter.lower_ascii())) or ui.is_pressed(:char(bag.letter)) {
      game.perform(:toggle_mark(bag))
    }
  }
}

// Enter doesn't confirm, so that a key that's held down can't spend a question.
fn confirming_keys(edit game: Game) {
  ink.key_line([("y", "spend a question"), ("n", "never mind")])
  if ui.is_pressed(:char('y')) { game.perform(:confirm_question) }
  if ui.is_pressed(:char('n')) or ui.is_pressed(:escape) { game.perform(:go_back) }
}

fn scene_report(scene: Scene) {
  setting = words.setting(scene.place)
  ink.heading("{setting.time} {setting.title}")
  ui.label(words.introduction(scene))
  for clue in scene.clues {
    meaning = if words.meaning(clue) is some(text) { " ({text})" } else { "" }
    line([plain(words.quotation(clue, scene.place)), faint(meaning)])
  }
}
