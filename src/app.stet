// The state of the interface, and what the player can do to it. This module draws nothing.
import ./cast { Guest }
import ./inquiry { Inquiry }
import ./puzzle { Puzzle }

pub data App {
  inquiry: Inquiry,
  // The cursor, which is on one guest in a scene that has been heard.
  moment: Size = 0,
  guest: Guest = :ada,
  // A reply to the last key.
  notice: Text = "",
}

pub fn App.new(take puzzle: Puzzle) -> App {
  App {
    inquiry: Inquiry(puzzle),
    notice: "Each guest starts with the bag that has their initial. Press Space to go on.",
  }
}

pub fn App.step_back(edit self) {
  @notice.clear()
  if @moment > 0 { @moment -= 1 }
}

// Moves to the next scene, and plays it if it hasn't been heard yet.
pub fn App.step_forward(edit self) {
  @notice.clear()
  if @moment + 1 < @inquiry.heard.size {
    @moment += 1
  } else if @inquiry.has_heard_all() {
    @notice = "That's the whole day."
  } else {
    @inquiry.hear_next_scene()
    @moment += 1
    if @inquiry.heard[@moment].party.first() is some(guest) { @guest = guest }
  }
}

// The cursor wraps round from the last guest to the first.
pub fn App.step_sideways(edit self, columns: Int) {
  @notice.clear()
  @guest = Guest.all[(Int(@guest) + columns).floor_mod(Guest.all.size)]
}
