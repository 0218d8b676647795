// Takes the player from the welcome screen into a day, and from one day to the next. No other
// module may deal a day.
import ./game { Game }
import ./puzzle { Allowance, DayNumber, Level, Puzzle, last_day }

// No day is dealt until she has chosen its level.
pub type App = welcome(Setup) | playing(Game)

// All that's chosen for a day but its level. Nothing else lasts from one day to the next.
pub data Setup { number: DayNumber, in_pencil: Bool = false, allowance: Allowance? = none }

pub fn App.switch_pencil(edit self) {
  :welcome(setup) = self else panic("pencil can't be switched during a day")
  self = :welcome(Setup { ..setup, in_pencil: not setup.in_pencil })
}

pub fn App.start(edit self, level: Level) {
  claim self is :playing(started) and started.is_fresh()

  :welcome(setup) = self else panic("a level is chosen at the welcome screen")
  self = :playing(deal(setup, level))
}

pub fn App.play_next_day(edit self) {
  claim self is :playing(started) and started.is_fresh()
  claim @allowance() == (old self).allowance()

  :playing(finished) = self else panic("only a day has a next one")
  self = :playing(deal(setup_after(finished), finished.level()))
}

pub fn App.choose_another_level(edit self) {
  claim self is :welcome(_) and @allowance() == (old self).allowance()

  :playing(finished) = self else panic("only a day has a next one")
  self = :welcome(setup_after(finished))
}

fn deal(setup: Setup, level: Level) -> Game {
  claim result.is_fresh() and result.allowance() == setup.allowance

  Game(Puzzle.generate(level, setup.number).with_allowance(setup.allowance), setup.in_pencil)
}

// She keeps her choices of pencil and of questions, and the first day follows the last.
fn setup_after(finished: Game) -> Setup {
  Setup {
    number: finished.number() % last_day + 1,
    in_pencil: finished.is_in_pencil(),
    allowance: finished.allowance(),
  }
}

spec fn App.allowance(self) -> Allowance? {
  match self {
    :welcome(setup) => setup.allowance
    :playing(current) => current.allowance()
  }
}
