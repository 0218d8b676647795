// What the screen shows, and what each key does.
import extra/term_ui as ui
import ./app { App }
import ./cast { Bag }
import ./chart { Chart }
import ./day { Scene }
import ./ink { accent, faint, line, page_columns, page_rows, plain }
import ./ledger
import ./pins
import ./words

// This runs again after every key, so it changes the state only inside a handler.
pub fn show(edit app: App) {
  ui.with_size((columns, rows) => {
    if columns < page_columns or rows < page_rows {
      ui.text("This game needs a window of {page_columns} by {page_rows}. Enlarge it, or press q.")
      return
    }

    margins = ((columns - page_columns) / 2 + 1, (rows - page_rows) / 2)
    ui.column(height: :fill, padding: margins, () => day_screen(edit app))
  })

  if ui.is_pressed(:char('q')) { ui.quit() }
}

fn day_screen(edit app: App) {
  inquiry = app.inquiry
  shown = Chart {
    scenes: inquiry.heard,
    stories: inquiry.stories(),
    pinned: app.pinned,
    cursor: (app.moment, app.guest),
  }

  possibilities = ledger.ending_count(shown.stories).with_noun("possibility", "possibilities")
  masthead(app, "{possibilities}, {inquiry.questions_left().with_noun("question", "questions")}")
  line(chart.guest_names())
  for moment, scene in inquiry.puzzle.scenes {
    line(
      if moment < inquiry.heard.size {
        shown.scene_row(moment)
      } else {
        chart.upcoming_row(scene.place)
      }
    )
  }

  line(shown.summary_row(if inquiry.has_heard_all() { "Evening" } else { "So far" }))
  scene_report(inquiry.heard[app.moment])
  ui.spacer()
  ui.text(if app.notice.is_empty() { pin_summary(shown) } else { app.notice }, style: ink.blue)
  line(chart.legend())
  match app.mode {
    :browsing => browsing_keys(edit app)
    :confirming => confirming_keys(edit app)
  }
}

fn pin_summary(shown: Chart) -> Text {
  if shown.pinned.is_empty() { return "" }
  count = ledger.ending_count(pins.matching(shown.stories, shown.pinned))
  "If your pins are right, that leaves {count.with_noun("possibility", "possibilities")}."
}

fn browsing_keys(edit app: App) {
  ink.key_line([
    ("Space", "next"),
    ("←↑↓→", "move"),
    ("a-e", "pin"),
    ("x", "unpin"),
    ("Enter", "ask"),
    ("h", "hint"),
    ("q", "quit"),
  ])
  if ui.is_pressed(:char(' ')) or ui.is_pressed(:down) { app.step_forward() }
  if ui.is_pressed(:up) { app.step_back() }
  if ui.is_pressed(:left) { app.step_sideways(-1) }
  if ui.is_pressed(:right) { app.step_sideways(1) }
  if ui.is_pressed(:enter) { app.propose_question() }
  if ui.is_pressed(:char('h')) { app.give_hint() }
  if ui.is_pressed(:char('x')) { app.clear_pins() }
  for bag in Bag.all {
    if ui.is_pressed(:char(bag.letter.lower_ascii())) or ui.is_pressed(:char(bag.letter)) {
      app.toggle_pin(bag)
    }
  }
}

// Enter doesn't confirm, so that a key that's held down can't spend a question.
fn confirming_keys(edit app: App) {
  ink.key_line([("y", "spend a question"), ("n", "never mind")])
  if ui.is_pressed(:char('y')) { app.confirm_question() }
  if ui.is_pressed(:char('n')) or ui.is_pressed(:escape) { app.go_back() }
}

fn masthead(app: App, status: Str) {
  puzzle = app.inquiry.puzzle
  ui.row(() => {
    line([accent("Five Identical Blue Bags"), faint("  {puzzle.level.title}, day {puzzle.number}")])
    ui.spacer()
    ui.label(status)
  })
}

fn scene_report(scene: Scene) {
  setting = words.setting(scene.place)
  ink.heading("{setting.time} {setting.title}")
  ui.label(words.introduction(scene))
  for clue in scene.clues {
    meaning = if words.meaning(clue) is some(text) { " ({text})" } else { "" }
    line([plain(words.quotation(clue, scene.place)), faint(meaning)])
  }
}
