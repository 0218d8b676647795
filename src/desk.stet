// The end of the day, when each owner is sent to a room to collect their bag.
import ./cast { Guest }
import ./day { Story, fits }
import ./inquiry { Inquiry, Knowledge }
import ./ledger
import ./marks { Marks }
import ./pencil

// For each owner, the guest whose room they're sent to. That may be their own.
pub type Directions = Map<Guest, Guest>

pub type Flaw = not_sent(Guest) | shared_room(Guest)

// Returns why these directions can't be right on any day, if there's a reason.
pub fn flaw(directions: Directions) -> Flaw? {
  claim (result is none) == every owner: Guest {
    directions.has(owner) and every other: Guest {
      other == owner or directions.get(other) != directions.get(owner)
    }
  }

  for owner in Guest.all {
    host = directions.get(owner) else return :not_sent(owner)
    if Guest.all.any(other => other != owner and directions.get(other) == host) {
      return :shared_room(host)
    }
  }

  none
}

// Returns whether the host's cell, in the last row of her ledger, lacks the owner's bag.
pub fn is_ruled_out(owner: Guest, host: Guest, known: Knowledge, marks: Marks) -> Bool {
  require not known.heard.is_empty()
  spec row = known.heard.size - 1
  claim result
    == if marks is :pencil(own) {
      not pencil.cell_has(known.heard, own.crossings, row, host, owner.own_bag)
    } else {
      every story in known.stories { story[row].bag_of(host) != owner.own_bag }
    }

  not marks.cell(known.heard, known.stories, known.heard.size - 1, host).has(owner.own_bag)
}

// Without pencil, she's never warned away from the room where a bag really is.
pub proof fn never_marks_the_right_room(inquiry: Inquiry, marks: Marks, owner: Guest, host: Guest) {
  require inquiry.has_heard_all() and marks is :pins(_)
  require inquiry.puzzle.truth[inquiry.puzzle.truth.size - 1].bag_of(host) == owner.own_bag
  claim if inquiry.knowledge() returns known { not is_ruled_out(owner, host, known, marks) }
}

// A win is `lucky` if the clues still left another ending.
pub type Verdict = deduced | lucky | wrong

pub fn judge(directions: Directions, inquiry: Inquiry) -> Verdict {
  require inquiry.has_heard_all()
  spec evening = inquiry.puzzle.truth[inquiry.puzzle.truth.size - 1]
  claim (result != :wrong) == every owner: Guest {
    directions.get(owner) is some(host) and evening.bag_of(host) == owner.own_bag
  }

  // A win is a deduction if, and only if, no story that fits what she heard ends another way.
  claim if result != :wrong {
    (result == :deduced) == every story: Story {
      if fits(story, inquiry.heard) { story[story.size - 1] == evening }
    }
  }

  truth = ledger.ending(inquiry.puzzle.truth)
  if Guest.all.any(owner => directions.get(owner) != truth.holder_of(owner.own_bag)) {
    return :wrong
  }

  if ledger.is_settled(inquiry.stories()) { :deduced } else { :lucky }
}
