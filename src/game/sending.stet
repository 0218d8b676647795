// Choosing rooms at the desk, and sending the owners to them.
part of game

fn Game.open_desk(edit self) {
  claim @inquiry == old @inquiry
  claim @mode == if @inquiry.has_heard_all() { :at_desk } else { old @mode }

  if not @inquiry.has_heard_all() {
    @notice = notices.desk_is_closed
    return
  }

  @mode = :at_desk
  @guest = :ada
  @notice.clear()
}

// Sends the owner under the cursor to this guest's room, and moves on to the next owner.
fn Game.direct_to(edit self, host: Guest) {
  claim @inquiry == old @inquiry
  claim every owner: Guest {
    @directions.get(owner) == if owner == old @guest { host } else { (old @directions).get(owner) }
  }

  @directions[@guest] = host
  @shift_guest(1)
}

fn Game.send_owners(edit self) {
  // The verdict is on the rooms that she chose, and there's none until each owner has their own.
  claim identical(@directions, old @directions) and @inquiry == old @inquiry
  claim if desk.flaw(@directions) is none {
    @mode is :finished(verdict, truth)
      and verdict == desk.judge(@directions, @inquiry)
      and truth == @inquiry.puzzle.truth
  } else {
    @mode == old @mode
  }

  match desk.flaw(@directions) {
    some(flaw) => @notice = notices.sending_refused(flaw)
    none => @mode = :finished(desk.judge(@directions, @inquiry), @inquiry.puzzle.truth)
  }
}
