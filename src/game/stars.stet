// What a verdict earns.
part of game

pub fn Game.stars(self, verdict: Verdict) -> Size {
  spec kept_to_the_usual = @inquiry.asked.size <= @inquiry.puzzle.level.usual_questions
  claim (result == 3) == (verdict is :deduced and @hints.is_empty() and kept_to_the_usual)
  claim match verdict {
    :deduced => 2 <= result <= 3
    :lucky => result == 1
    :wrong => result == 0
  }

  match verdict {
    :deduced if @hints.is_empty() and @inquiry.extra_questions() == 0 => 3
    :deduced => 2
    :lucky => 1
    :wrong => 0
  }
}
