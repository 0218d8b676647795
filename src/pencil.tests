import ./ledger
import ./samples { goggles_day, meetings_of }

// Makes these crossings, even any that `toggle` would refuse.
pub fn with_crossings(crossings: [Crossing]) -> Pencil { Pencil { crossings } }

// Writes a row of the sample day's ledger, with a word for each guest.
fn row(pencil: Pencil, moment: Size) -> Text {
  scenes = goggles_day().scenes
  Guest.all
    .map(guest => bags(scenes, pencil.crossings, moment, guest).map(bag => "{bag.letter}").join(""))
    .join(" ")
}

fn Pencil.press(edit self, moment: Size, guest: Guest, bag: Bag) {
  @toggle(goggles_day().scenes, moment, guest, bag)
}

test "bags spread where guests meet, whatever the remarks say" {
  expect row(Pencil {}, 0) == "A B C D E"
  expect row(Pencil {}, 2) == "ABD ABD C AD E"
  expect row(Pencil {}, 4) == "ABCD ABDE ABCD AD ABDE"
}

test "a crossing belongs to the guest's last mix-up, and carries down but not up or across" {
  var pencil = Pencil {}
  pencil.press(3, :ada, :goggles)
  expect pencil.crossings == [Crossing { moment: 2, guest: :ada, bag: :goggles }]
  expect row(pencil, 1) == "AD B C AD E" and row(pencil, 4) == "ABC ABDE ABC AD ABDE"
  pencil.press(each(2, 3), :ada, :goggles)
  expect pencil.crossings == []
}

test "a crossing needs a mix-up, and a bag that's in the cell" {
  var pencil = Pencil {}
  expect pencil.press(1, :ben, :binoculars) fails :no_mix_up_yet
  expect pencil.press(1, :ada, :binoculars) fails :not_in_cell
  expect pencil == Pencil {}
}

test "a crossing can be restored after an earlier one has cut its bag off" {
  var pencil = Pencil {}
  pencil.press(2, :ben, :goggles)
  pencil.press(1, :ada, :goggles)
  pencil.press(2, :ben, :goggles)
  expect pencil.crossings == [Crossing { moment: 1, guest: :ada, bag: :goggles }]
  expect pencil.press(2, :ben, :goggles) fails :not_in_cell
}

test "undo goes back through each change, and clearing nothing isn't one" {
  var pencil = Pencil {}
  pencil.press(1, :ada, :alarm_clock)
  pencil.press(1, :dev, :goggles)
  pencil.clear()
  pencil.clear()
  expect row(pencil, 1) == "AD B C AD E"
  expect pencil.undo() and row(pencil, 1) == "D B C A E"
  expect pencil.undo() and row(pencil, 1) == "D B C AD E"
  expect pencil.undo() and not pencil.undo() and pencil == Pencil {}
}

test "with no crossings, a cell has the bags that it could have if nobody had spoken" (
  parties: [(Guest, Guest, Guest); 3],
) {
  scenes = meetings_of(parties)
  stories = ledger.stories(scenes)
  for moment in 0..scenes.size {
    for guest in Guest.all {
      expect bags(scenes, [], moment, guest) == ledger.possible_bags(stories, moment, guest)
    }
  }
}
