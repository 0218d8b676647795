// Moving about the ledger, which also plays the day's scenes.
part of game

fn Game.step_back(edit self) {
  claim @inquiry == old @inquiry

  @notice.clear()
  if @moment > 0 { @moment -= 1 }
}

// Moves to the next scene, and plays it if it hasn't been heard yet.
fn Game.step_forward(edit self) {
  claim @inquiry.asked == old @inquiry.asked and @inquiry.puzzle == old @inquiry.puzzle
  spec next = (old @inquiry).heard.size
  claim if old @moment + 1 >= next and next < @inquiry.puzzle.scenes.size {
    @inquiry.heard == old @inquiry.heard + [@inquiry.puzzle.scenes[next]]
      and if old @marks is :pins(pinned) {
        @marks == :pins(pins.surviving(pinned, @inquiry.stories()))
      }
  } else {
    @inquiry == old @inquiry
  }

  @notice.clear()
  if @moment + 1 < @inquiry.heard.size {
    @moment += 1
    return
  }

  if not @inquiry.has_heard_all() {
    @inquiry.hear_next_scene()
    @moment += 1
    if @inquiry.heard[@moment].party.first() is some(guest) { @guest = guest }
  }

  if @inquiry.has_heard_all() { @notice = notices.day_ends(@next_step()) }
  @review_pins()
}

// The cursor wraps round from the last guest to the first.
fn Game.shift_guest(edit self, offset: Int) {
  claim @inquiry == old @inquiry

  @notice.clear()
  @guest = Guest.all[(Int(@guest) + offset).floor_mod(Guest.all.size)]
}
