// The verdict's count of hints, compared with the advice that she read on the screen.
import ./cast { Bag }
import ./keys { right, room_keys, trainee_home }
import ./ledger
import ./player { Player, start_day }
import ./puzzle { Puzzle }
import ./words

test "restoring a bag and crossing it out are two hints, however often each is given" {
  var player = start_day(:trainee, 1, in_pencil: true)
  _ = player.press(" c{right}{right}a ae   ")
  for _ in 0..2 {
    expect player.screen("h")
      .contains("You've crossed out E for Ada here, but the clues don't rule it out.")
  }

  _ = player.press("e")
  _ = player.at("Breakfast", :dev, "\ry")
  for _ in 0..2 { expect player.screen("h").contains("Ada can't have E here.") }
  expect player.screen(trainee_home)
    .contains("★★☆ Five bags home, with 2 hints from the night porter.")
}

test "the same advice adds nothing when it names another clue" {
  var player = start_day(:trainee, 3, in_pencil: true)
  advice = "Ada can't have C here. That follows from 1 clue:"
  expect player.screen("     hah").contains("{advice} 12:00 Ada.") and player.game().hints.size == 2
  expect player.at("Shuttle", :cleo, "\ryh").contains("{advice} 8:30 Cleo (answer).")
  expect player.game().hints.size == 2
}

// Takes a hint, and notes its advice by the cell and the first sentence, which names no clue.
// Returns the keys that would follow that advice, or none if it gives none.
fn take_hint(edit player: Player, edit given: Set<Text>) -> Text? {
  _ = player.press("h")
  advice = player.game().notice.trim_prefix("Your ledger is right. ").cut('.').0
  if advice == "Only one ending is left" { return none }
  _ = given.add("{player.cursor()}: {advice}")
  if advice.starts_with("Try asking") { return "\ry" }
  bag = Bag.all.first_where(bag => advice.contains(" {bag.letter} "))
    else panic("what does the game mean by {advice}")
  "{bag.letter}"
}

type Move = cross_out(Bag) | cross_out_all | ask | undo | ignore_hint | follow_hint

test "whatever she does, the verdict counts each different piece of advice once" (
  day: u8,
  in_pencil: Bool,
  moves: [(u8, Move); 10],
) {
  set_time_limit(120s)  // It takes dozens of hints, which are slow when they aren't optimized.
  puzzle = Puzzle.generate(:trainee, 1 + Int(day)).with_allowance(9)
  var player = Player(puzzle, in_pencil), given = Set<Text>()
  _ = player.press("     ")
  _ = take_hint(edit player, edit given)

  // She goes through the mix-ups twice, and makes a move on one guest in each.
  for turn, (seat, move) in moves {
    scene = puzzle.scenes[1 + turn % puzzle.level.meetings]
    _ = player.at(words.setting(scene.place).title, scene.party[seat % scene.party.size])
    match move {
      :cross_out(bag) => _ = player.press("{bag.letter}")
      :cross_out_all => _ = player.press("abcde")
      :ask => _ = player.press("\ry")
      :undo => _ = player.press("u")
      :ignore_hint => _ = take_hint(edit player, edit given)
      :follow_hint => if take_hint(edit player, edit given) is some(keys) { _ = player.press(keys) }
    }
  }

  // Only a win by deduction shows the count.
  while take_hint(edit player, edit given) is some(keys) { _ = player.press(keys) }
  expect player.screen("s{room_keys(ledger.ending(puzzle.truth))}\r")
    .contains("★★☆ Five bags home, with {given.size} hint")
}
