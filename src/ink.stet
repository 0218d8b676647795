// The game's colors, and pieces of styled text. Color never carries a meaning by itself.
import extra/term_ui as ui
import extra/tui { Run, Style }
import ./cast { Bag }
import ./inquiry { Knowledge }

// The game is laid out for a terminal of this size, and sits in the middle of a larger one.
pub const page_columns = 80
pub const page_rows = 24

pub const blue = Style { color: :numbered(33), bold: true }

pub fn plain(text: Str) -> Run { Run { text } }
pub fn faint(text: Str) -> Run { Run { text, style: Style { dim: true } } }
pub fn strong(text: Str) -> Run { Run { text, style: Style { bold: true } } }
pub fn accent(text: Str) -> Run { Run { text, style: blue } }

table bag_color(bag: Bag) -> tui.Color {
  :alarm_clock  => :red
  :binoculars   => :green
  :castanets    => :yellow
  :goggles      => :cyan
  :encyclopedia => :magenta
}

pub fn letter(bag: Bag) -> Run {
  Run { text: "{bag.letter}", style: Style { color: bag_color(bag), bold: true } }
}

pub fn line(take runs: List<Run>) { ui.styled_text(runs, wraps: false) }

pub fn masthead(known: Knowledge, in_pencil: Bool, status: Str) {
  shift = "{known.level.title}, day {known.number}{pencil_note(in_pencil)}"
  ui.row(() => {
    line([accent("Five Identical Blue Bags"), faint("  {shift}")])
    ui.spacer()
    ui.label(status)
  })
}

// Returns the words that end a heading.
pub fn pencil_note(in_pencil: Bool) -> Str {
  if in_pencil { ", in pencil" } else { "" }
}

pub fn heading(title: Str) {
  line([
    faint("── "),
    strong(title),
    faint(" " + "─".repeat(max(page_columns - 6 - title.char_count(), 0))),
  ])
}

// Lists keys, each with what it does.
pub fn key_line(keys: [(Str, Str)]) {
  line(keys.flat_map(((key, action)) => [accent(key), plain(" {action}  ")]))
}
