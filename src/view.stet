// What the screen shows, and what each key does.
import extra/term_ui as ui
import ./cast { Guest }

pub fn show() {
  ui.label("Five Identical Blue Bags")
  for guest in Guest.all {
    ui.label("{guest.first_name} packed the {guest.own_bag.contents}.")
  }

  if ui.is_pressed(:char('q'), help: "quit") { ui.quit() }
  ui.key_help()
}
