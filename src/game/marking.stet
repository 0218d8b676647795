// Changes to her pins, or to her crossings in pencil.
part of game

// Pins this bag under the cursor, or in pencil crosses it out. Doing so again takes that back.
fn Game.toggle_mark(edit self, bag: Bag) {
  claim @inquiry == old @inquiry
  spec guess = Pin { moment: old @moment, guest: old @guest, bag }
  claim if old @marks is :pins(before) {
    @marks is :pins(after)
      and after.has(guess)
        == (not before.has(guess) and any story in @inquiry.stories() {
          pins.is_right(guess, story) and every other in before {
            pins.share_a_cell(other, guess) or pins.is_right(other, story)
          }
        })
  }

  claim if old @marks is :pins(before) {
    @marks is :pins(after) and every other: Pin {
      pins.share_a_cell(other, guess) or after.has(other) == before.has(other)
    }
  }

  @notice.clear()
  match edit @marks {
    :pins(pinned) => {
      pin = Pin { moment: @moment, guest: @guest, bag }
      if pinned.has(pin) { return pinned.retain(other => other != pin) }
      pins.place(edit pinned, pin, @inquiry.stories()) catch reason {
        @notice = notices.pin_refused(reason, @guest, bag)
      }
    }
    :pencil(own) => own.toggle(@inquiry.heard, @moment, @guest, bag) catch reason {
      @notice = notices.crossing_refused(reason, @guest, bag)
    }
  }
}

fn Game.clear_marks(edit self) {
  claim @inquiry == old @inquiry

  @notice.clear()
  match edit @marks {
    :pins(pinned) => pinned.clear()
    :pencil(own) => own.clear()
  }
}

fn Game.undo_crossing(edit self) {
  claim @inquiry == old @inquiry

  if edit @marks is :pencil(own) {
    @notice = if own.undo() { "" } else { notices.nothing_to_undo }
  }
}

// Takes out the pins that a new clue has disproved, and says so ahead of any other notice.
fn Game.review_pins(edit self) {
  claim @inquiry == old @inquiry
  claim @marks == match old @marks {
    :pins(pinned) => :pins(pins.surviving(pinned, @inquiry.stories()))
    :pencil(_) => old @marks
  }

  if edit @marks is :pins(pinned) {
    kept = pins.surviving(pinned, @inquiry.stories())
    @notice = notices.pins_knocked_out(pinned.size - kept.size) + @notice
    pinned = kept
  }
}
