// Places the page in the window, and chooses which screen it shows.
import extra/term_ui as ui
import ./app { App }
import ./day_screen
import ./desk_screen
import ./ink { page_columns, page_rows }
import ./welcome_screen

// This runs again after every key, so it changes the state only inside a handler.
pub fn show(edit app: App) {
  ui.with_size((columns, rows) => {
    if columns < page_columns or rows < page_rows {
      ui.text("This game needs a window of {page_columns} by {page_rows}. Enlarge it, or press q.")
      return
    }

    margins = ((columns - page_columns) / 2 + 1, (rows - page_rows) / 2)
    ui.column(height: :fill, padding: margins, () => match app.mode {
      :welcome => welcome_screen.show(edit app)
      :reading_help => welcome_screen.show_help(edit app)
      :browsing | :confirming => day_screen.show(edit app)
      :at_desk => desk_screen.show(edit app)
      :finished(verdict, truth) => desk_screen.show_verdict(edit app, verdict, truth)
    })
  })

  if ui.is_pressed(:char('q')) { ui.quit() }
}
