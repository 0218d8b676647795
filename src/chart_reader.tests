// Reads the drawn ledger as a player would, by what's under each guest's name, and compares that
// with the stories, or in pencil with the crossings. It calls nothing in chart.stet, ledger.stet,
// marks.stet or pencil.stet.
import ./cast { Bag, Guest }
import ./day { Scene, Story }
import ./marks { Marks }
import ./pencil { Crossing }
import ./pins { Pin }

// What a ledger should be showing. `header` is the drawn row that has the guests' names.
pub data Reading {
  header: Text,
  scenes: List<Scene>,
  stories: List<Story>,
  marks: Marks = :pins([]),
}

// Returns what's in this row within five columns of the middle of the guest's name.
pub fn cell(header: Str, row: Str, guest: Guest) -> Text {
  start = header.find_bytes(guest.first_name) else panic("{guest.first_name} isn't in {header}")
  middle = start + guest.first_name.size / 2
  "{row}{" ".repeat(80)}".char_list()[middle - 5..middle + 6].map(symbol => "{symbol}").join("")
}

// Works out a ledger in pencil a row at a time, and returns the bags in each cell of this row.
pub fn pencil_row(scenes: [Scene], crossings: [Crossing], moment: Size) -> List<List<Bag>> {
  var row: List<List<Bag>> = Guest.all.map(guest => [guest.own_bag])
  for at, scene in scenes[..moment + 1] {
    heap = scene.party.flat_map(guest => copy row[Int(guest)])
    for guest in scene.party {
      row[Int(guest)] = heap.filter(bag => not crossings.has(Crossing { moment: at, guest, bag }))
    }
  }

  row
}

fn Reading.pencil_letters(self, crossings: [Crossing], moment: Size, guest: Guest) -> Text {
  held = pencil_row(@scenes, crossings, moment)[Int(guest)]
  var letters = ""
  for bag in Bag.all {
    if held.has(bag) { letters.push_char(bag.letter) }
    if crossings.has(Crossing { moment, guest, bag }) {
      letters.push_char(bag.letter.lower_ascii())
    }
  }

  if held.is_empty() { letters + "?" } else { letters }
}

// Returns a letter for each bag that the guest could have, in lower case if the pins rule it out.
fn Reading.pinned_letters(self, pinned: [Pin], moment: Size, guest: Guest) -> Text {
  var letters = ""
  for bag in Bag.all {
    fitting = @stories.filter(story => story[moment].bag_of(guest) == bag)
    if fitting.is_empty() { continue }
    suits_pins =
      fitting.any(story => pinned.all(pin => story[pin.moment].bag_of(pin.guest) == pin.bag))
    letters.push_char(if suits_pins { bag.letter } else { bag.letter.lower_ascii() })
  }

  letters
}

fn Reading.letters(self, moment: Size, guest: Guest) -> Text {
  match @marks {
    :pins(pinned) => @pinned_letters(pinned, moment, guest)
    :pencil(own) => @pencil_letters(own.crossings, moment, guest)
  }
}

pub fn Reading.expect_scene_row(self, row: Str, moment: Size, has_cursor: Bool) {
  scene = @scenes[moment]
  expect row.contains("▸") == has_cursor
  for guest in Guest.all {
    drawn = cell(@header, row, guest)
    is_pinned =
      @marks is :pins(pinned) and pinned.any(pin => pin.moment == moment and pin.guest == guest)
    is_quoted = scene.clues.any(clue => clue.subject() == guest)
    wanted = @letters(moment, guest) + if is_pinned { "*" } else { "" }
    shown = drawn.replace("─", "").replace("”", "").replace(" ", "")
    expect drawn.contains("”") == is_quoted
    if scene.party.has(guest) {
      expect shown == "[{wanted}]"
    } else if has_cursor or is_pinned or is_quoted or moment == 0 {
      expect shown == wanted
    } else {
      expect shown == if drawn.contains("─") { "┼" } else { "│" }
    }

    // A line runs from the party's first guest to its last, and no further. In the fullest cell,
    // the remark's mark takes the line's last column.
    expect drawn.starts_with("─") == is_joined(scene.party, Int(guest))
    expect drawn.ends_with("”") or drawn.ends_with("─") == is_joined(scene.party, Int(guest) + 1)
  }
}

// Returns whether the party has guests on both sides of this column's left edge.
fn is_joined(party: [Guest], column: Int) -> Bool {
  0 < party.count(guest => Int(guest) < column) < party.size
}

pub fn Reading.expect_summary_row(self, row: Str) {
  for guest in Guest.all {
    var wanted = @letters(@scenes.size - 1, guest)
    if @marks is :pencil(_) {
      for bag in Bag.all { wanted = wanted.replace("{bag.letter.lower_ascii()}", "") }
    }

    expect cell(@header, row, guest).trim() == wanted
  }
}
