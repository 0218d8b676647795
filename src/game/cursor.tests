// Moving about the ledger by its keys.
import extra/term_ui as ui
import ../keys { left, right, up }
import ../player { sample_frame, sample_screen }

test "the cursor stays on the scenes that have been heard" {
  expect ui.highlighted_text(sample_frame(" {right}")).trim() == "B"
  expect ui.highlighted_text(sample_frame(" {up}{up}{left}")).trim() == "E"
  expect sample_screen("     ") == sample_screen("    ")
  expect sample_screen("    ").contains("That's the whole day.")
}
