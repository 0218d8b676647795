// Places the page in the window, and chooses which screen it shows.
import extra/term_ui as ui
import ./app { App }
import ./day_screen
import ./desk_screen
import ./game { Game }
import ./help_screen
import ./ink { page_columns, page_rows }
import ./welcome_screen

// This runs again after every key, so it changes the state only inside a handler.
pub fn show(edit app: App) {
  ui.with_size((columns, rows) => {
    if columns < page_columns or rows < page_rows {
      ui.text("This game needs a window of {page_columns} by {page_rows}. Enlarge it, or press q.")
      if ui.is_pressed(:char('q')) { ui.quit() }
      return
    }

    margins = ((columns - page_columns) / 2 + 1, (rows - page_rows) / 2)
    ui.column(height: :fill, padding: margins, () => {
      if edit app is :playing(game) and game.is_asked_to_give_up {
        ask_to_give_up(edit game)
      } else {
        show_screen(edit app)
        if ui.is_pressed(:char('q')) { quit_or_ask(edit app) }
      }
    })
  })
}

fn show_screen(edit app: App) {
  match edit app {
    :welcome(setup) => welcome_screen.show(edit app, copy setup)
    :playing(game) => match game.mode {
      :reading_help => help_screen.show(edit game)
      :browsing | :confirming => day_screen.show(edit game)
      :at_desk => desk_screen.show(edit game)
      :finished(verdict, truth) => {
        desk_screen.show_verdict(game, verdict, truth)
        desk_screen.verdict_keys(edit app)
      }
    }
  }
}

fn quit_or_ask(edit app: App) {
  if edit app is :playing(game) and game.is_under_way() {
    game.perform(:propose_giving_up)
  } else {
    ui.quit()
  }
}

// This takes the whole page, so that its y can't be mistaken for that of an offer.
fn ask_to_give_up(edit game: Game) {
  ui.spacer()
  ui.label("Give up this day?", style: ink.blue, align: :center)
  ui.spacer()
  ink.key_line([("y", "give up and quit"), ("n", "keep playing")])
  if ui.is_pressed(:char('y')) { ui.quit() }
  if ui.is_pressed(:char('n')) or ui.is_pressed(:escape) { game.perform(:keep_playing) }
}
