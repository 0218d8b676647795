// Makes up days that are worth playing, and checks that each can be solved.
import random { Rng }
import ./cast { Bag, Feature, Guest, has_feature }
import ./day { Clue, Place, Scene, Story, fits, hands_before }
import ./hands { Hands, catalog }
import ./ledger
import ./questions { Question, can_settle, is_solvable, open_questions }

// A level's days are made to need exactly its usual number of questions.
pub table Level | title: Str | meetings: Size | trios: Size | usual_questions: Size
    | min_endings: Size {
  trainee | "Trainee" | 5 | 1 | 1 | 2
  clerk   | "Clerk"   | 7 | 3 | 2 | 4
  manager | "Manager" | 9 | 5 | 3 | 7
}

// A number of questions that the player has chosen to get, in place of a level's usual number.
pub type Allowance = Int where 1 <= it <= 9

// Returns how many questions she gets.
pub fn Level.questions_allowed(self, allowance: Allowance?) -> Size {
  allowance else @usual_questions
}

// A day with more stories than this is too tangled to reason about, and slow to check.
const max_stories = 40

// Each level has a different day for each number.
pub type DayNumber = Int where 1 <= it <= last_day
pub const last_day = 999_999

pub type Puzzle {
  pub readonly level: Level,
  pub readonly number: DayNumber,
  pub readonly scenes: List<Scene>,
  pub readonly truth: Story,
  pub readonly allowance: Allowance?,
}
  // What really happened obeys the rules, and every remark about it is true.
  claim fits(@truth, @scenes)
  // The player's questions are enough to leave one ending, whatever their answers are.
  claim is_solvable(ledger.stories(@scenes), @level.questions_allowed(@allowance))
  claim @scenes.size > 0

// Returns none if this isn't a true story, or if it would take luck to work out its ending.
pub fn Puzzle.checked(
  level: Level,
  number: DayNumber,
  take scenes: List<Scene>,
  take truth: Story,
  allowance: Allowance? = none,
) -> Puzzle? {
  claim (result is not none)
    == (not (old scenes).is_empty()
      and fits(old truth, old scenes)
      and is_solvable(ledger.stories(old scenes), level.questions_allowed(allowance)))

  if scenes.is_empty() or not fits(truth, scenes) { return none }
  if not can_settle(ledger.stories(scenes), level.questions_allowed(allowance)) { return none }
  Puzzle { level, number, scenes, truth, allowance }
}

pub fn Puzzle.questions_allowed(self) -> Size {
  claim result == if @allowance is some(chosen) { chosen } else { @level.usual_questions }

  @level.questions_allowed(@allowance)
}

pub fn Puzzle.places(self) -> List<Place> { @scenes.map(scene => scene.place) }

// Tries random days until one makes a good puzzle.
pub fn Puzzle.generate(level: Level, number: DayNumber) -> Puzzle {
  claim result.level == level and result.number == number and result.allowance is none

  var rng = random.stream(number, Int(level))
  loop {
    var scenes = itinerary(level, edit rng)
    possible = add_remarks(edit scenes, edit rng) else continue
    if not is_interesting(possible, level) { continue }

    // Any of the stories may be the true one, so the player can't gain by knowing how days are
    // made.
    truth = pick(possible, edit rng)
    if Puzzle.checked(level, number, scenes, truth) is some(puzzle) { return puzzle }
  }
}

// Returns the same day, to be played with this allowance. If that's too few questions to solve it,
// the staff give answers unasked until it's enough.
pub fn Puzzle.with_allowance(self, allowance: Allowance?) -> Puzzle {
  claim result.allowance == allowance and result.level == @level and result.number == @number
  claim result.truth == @truth and have_the_same_meetings(result.scenes, @scenes)
  claim if result.questions_allowed() >= @questions_allowed() { result.scenes == @scenes }

  allowed = @level.questions_allowed(allowance)
  proof questions.spare_questions_do_no_harm(ledger.stories(@scenes), @questions_allowed(), allowed)
  var scenes = @scenes, rng = random.new(@number)
  while not can_settle(ledger.stories(scenes), allowed) {
    invariant fits(@truth, scenes) and have_the_same_meetings(scenes, @scenes)
    invariant if allowed >= @questions_allowed() { scenes == @scenes }

    question = question_to_give_away(ledger.stories(scenes), @truth, allowed, edit rng)
    scenes[question.moment].clues.push(:took(question.guest, question.answer_in(@truth)))
  }

  Puzzle { ..self, scenes, allowance }
}

spec fn have_the_same_meetings(one: [Scene], other: [Scene]) -> Bool {
  one.size == other.size and every moment in 0..one.size {
    one[moment].place == other[moment].place and one[moment].party == other[moment].party
  }
}

// Prefers an answer that leaves all her questions needed, and then one that makes them enough. Ties
// go by chance, so that she can't reason from the questions that were passed over.
fn question_to_give_away(
  possible: [Story],
  truth: Story,
  allowed: Size,
  edit rng: Rng,
) -> Question {
  var open = open_questions(possible)
  rng.shuffle(edit open)
  open.min_by(question => {
    left = question.stories_giving(question.answer_in(truth), possible)
    (can_settle(left, allowed - 1), not can_settle(left, allowed))
  }) else panic("a day with several endings has an open question")
}

// Returns a day's scenes, with no remarks yet. Each day has the shuttle, the pool and lunch.
fn itinerary(level: Level, edit rng: Rng) -> List<Scene> {
  fixtures: List<Place> = [:shuttle, :pool, :lunch]
  outings = Place.all.filter(place => place != :check_in and not fixtures.has(place))
  places = fixtures + rng.sample(outings, level.meetings - fixtures.size)
  var party_sizes = List.filled_by(level.meetings, i => if i < level.trios { 3 } else { 2 })
  rng.shuffle(edit party_sizes)

  var scenes: List<Scene> = [Scene { place: :check_in, party: [] }]
  for i, place in places.sorted_by(place => Int(place)) {
    party = rng.sample(Guest.all, party_sizes[i]).sorted_by(guest => Int(guest))
    scenes.push(Scene { place, party })
  }

  scenes
}

// Acts the day out, and notes what people say along the way. Returns the stories that fit, or
// none if there come to be too many.
fn add_remarks(edit scenes: List<Scene>, edit rng: Rng) -> List<Story>? {
  var possible: List<Story> = [[]], before = Hands.on_arrival()
  for moment, edit scene in scenes {
    after = pick(catalog.all.filter(hands => scene.allows(before, hands)), edit rng)
    unremarked = ledger.continued(possible, scene)
    for _ in 0..pick([0, 1, 1, 1, 2], edit rng) {
      remarks = candidate_remarks(scene, before, after, edit rng)
        .filter(remark => are_worth_saying(copy scene.clues + [remark], unremarked, moment))
      if rng.choice(remarks) is some(remark) { scene.clues.push(remark) }
    }

    possible = unremarked.filter(story => scene.clues.all(clue => is_true_in(story, moment, clue)))
    if possible.size > max_stories { return none }
    before = after
  }

  possible
}

// Each of a scene's remarks has to be about a different guest, and rule out a story that the
// others don't.
fn are_worth_saying(remarks: [Clue], possible: [Story], moment: Size) -> Bool {
  Set.of(remarks.map(remark => remark.subject())).size == remarks.size
    and remarks.all(remark => possible.any(story => {
      remarks.all(other => is_true_in(story, moment, other) == (other != remark))
    }))
}

fn is_true_in(story: Story, moment: Size, clue: Clue) -> Bool {
  clue.is_true(hands_before(story, moment), story[moment])
}

// Returns true things that might be said, with about as many of each kind.
fn candidate_remarks(scene: Scene, before: Hands, after: Hands, edit rng: Rng) -> List<Clue> {
  var clues = List<Clue>()
  for guest in Guest.all {
    clues.push(:holds(guest, after.bag_of(guest)))
    clues.push(:lacks(guest, pick([guest.own_bag, pick(Bag.all, edit rng)], edit rng)))
    for feature in Feature.all { clues.push(:notices(guest, feature)) }
    if scene.party.size > 2 { clues.push(:switched(guest)) }
  }

  clues.filter(clue => clue.is_true(before, after))
}

// A day is interesting if most bags go astray, every question is needed, and it matters which ones
// are asked.
fn is_interesting(possible: [Story], level: Level) -> Bool {
  if not (level.min_endings <= ledger.ending_count(possible) <= 3.pow(level.usual_questions)) {
    return false
  }

  if possible.any(story => stray_count(ledger.ending(story)) < 3) { return false }
  if can_settle(possible, level.usual_questions - 1) { return false }

  open = open_questions(possible)
  sound = open.count(question => question.is_sound(possible, level.usual_questions))
  sound > 0 and sound * 2 <= open.size
}

fn stray_count(hands: Hands) -> Size {
  Guest.all.count(guest => hands.bag_of(guest) != guest.own_bag)
}

fn pick<T: Copy>(items: [T], edit rng: Rng) -> T {
  require not items.is_empty()

  items[rng.below(items.size)]
}
