// Finds things in the text of a screen.
import ./cast { Guest }
import ./chart_reader

// Returns the first line that has this text.
pub fn line_with(screen: Str, text: Str) -> Text {
  screen.lines().first_where(line => line.contains(text)) else panic("no {text} in {screen}")
}

// Returns just the words, with single spaces between them, however they were wrapped.
pub fn prose(text: Str) -> Text { text.words().list().join(" ") }

// Returns what follows the game's name on the top line.
pub fn heading(screen: Str) -> Text {
  prose(screen.lines()[0]).trim_prefix("Five Identical Blue Bags ")
}

// Returns all that's in the row with this label, but for the line that joins its guests.
pub fn words_in_row(screen: Str, label: Str) -> Text {
  prose(line_with(screen, label).replace("─", " "))
}

// Returns just the letters under each guest's name, in the row with this label.
pub fn bags_in_row(screen: Str, label: Str) -> Text {
  (header, row) = (line_with(screen, "Cleo"), line_with(screen, label))
  Guest.all
    .map(guest => chart_reader.cell(header, row, guest).replace("─", "").replace("”", ""))
    .map(cell => "{cell.trim_chars(ascii_set(" []"))}")
    .join(" ")
}

// Returns whether anything counts the endings, or says that they're settled.
pub fn counts_endings(screen: Str) -> Bool {
  ["possibilit", "ending", "ended in", "settle", "guess"].any(word => screen.contains(word))
}
