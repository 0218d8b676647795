import ./day { Scene }
import ./ledger
import ./samples { meeting }

fn questions_needed(scenes: [Scene]) -> Size {
  possible = ledger.stories(scenes)
  var count: Size = 0
  while not can_settle(possible, count) { count += 1 }
  count
}

test "only a guest who was at an unexplained mix-up is worth asking about" {
  possible = ledger.stories([meeting([:ada, :ben]), meeting([:cleo, :dev], [:switched(:dev)])])
  expect open_questions(possible)
    == [Question { moment: 0, guest: :ada }, Question { moment: 0, guest: :ben }]
  expect Question { moment: 0, guest: :ada }.possible_answers(possible) == [:ada, :ben]
  expect Question { moment: 1, guest: :dev }.possible_answers(possible) == [:cleo]
}

test "the answer names who put the bag down, and not who owns it" {
  scenes = [meeting([:ada, :ben], [:switched(:ada)]), meeting([:ben, :eva], [:switched(:eva)])]
  expect Question { moment: 1, guest: :eva }.possible_answers(ledger.stories(scenes)) == [:ben]
}

test "a pair takes one question to sort out, and a party of three takes two" {
  expect questions_needed([meeting([])]) == 0
  expect questions_needed([meeting([:ada, :ben])]) == 1
  expect questions_needed([meeting([:ada, :ben, :eva])]) == 2
  expect questions_needed([meeting([:ada, :ben, :eva]), meeting([:cleo, :dev])]) == 3
}

test "two chances to swap the same bags take two questions, for only two endings" {
  expect questions_needed([meeting([:ada, :ben]), meeting([:ada, :ben])]) == 2
}

test "a question about a mix-up that makes no difference by evening is wasted" {
  possible = ledger.stories([
    meeting([:ada, :ben]),
    meeting([:ada, :ben], [:holds(:ada, :binoculars)]),
    meeting([:cleo, :dev]),
  ])
  wasted = Question { moment: 0, guest: :ada }
  expect wasted.is_open(possible) and not wasted.is_sound(possible, 1)
  expect wasted.is_sound(possible, 2) and Question { moment: 2, guest: :dev }.is_sound(possible, 1)
}
