// Draws the ledger: a row for each scene, a column for each guest, and in each cell the bags that
// the guest could be holding when that scene is over.
import extra/tui { Run, Style }
import ./cast { Bag, Guest }
import ./day { Place, Scene, Story }
import ./ink { accent, faint, plain, strong }
import ./ledger
import ./marks { Marks }
import ./pencil { Crossing }
import ./pins
import ./words

const label_width = 20
const cell_width = 11

pub data Chart {
  scenes: [Scene],
  stories: [Story],
  marks: read Marks,
  cursor: (Size, Guest)? = none,
}

pub fn guest_names() -> List<Run> {
  [plain(" ".repeat(label_width))][..]
    + Guest.all.flat_map(guest => centered([strong(guest.first_name)], " ", " "))
}

pub fn room_numbers() -> List<Run> {
  [plain(" ".repeat(label_width))][..]
    + Guest.all.flat_map(guest => centered([faint("{guest.room}")], " ", " "))
}

// The guests who met are in brackets, and joined by a line. The others keep the bags that they had,
// so their cells are filled in only where there's a remark, a pin or the cursor.
pub fn Chart.scene_row(self, moment: Size) -> List<Run> {
  scene = @scenes[moment]
  is_current = @cursor is some((row, _)) and row == moment
  var runs: List<Run> = [
    if is_current { accent("▸" + label(scene.place)) } else { plain(" " + label(scene.place)) },
  ]
  for guest in Guest.all {
    has_left = scene.party.any(other => Int(other) < Int(guest))
    has_right = scene.party.any(other => Int(other) > Int(guest))
    is_in_party = scene.party.has(guest)
    is_quoted = scene.clues.any(clue => clue.subject() == guest)
    is_pinned =
      @marks is :pins(pinned) and pinned.any(pin => pin.moment == moment and pin.guest == guest)
    var contents = @letters(moment, guest, shows_crossings: true)
    if is_pinned { contents.push(strong("*")) }
    var cell: List<Run> = if is_in_party {
      [plain("[")][..] + contents + [plain("]")]
    } else if is_quoted {
      contents
    } else if is_current or is_pinned or moment == 0 {
      [plain(" ")][..] + contents + [plain(" ")]
    } else {
      [faint(if has_left and has_right { "┼" } else { "│" })]
    }

    if @cursor == (moment, guest) {
      for edit run in cell { run.style.reverse = true }
    }

    left = if has_left and (is_in_party or has_right) { "─" } else { " " }
    right = if has_right and (is_in_party or has_left) { "─" } else { " " }
    runs += centered(cell, left, right, mark: if is_quoted { "”" } else { right })
  }

  runs
}

// A scene that's still to come gives away only its time and place.
pub fn upcoming_row(place: Place) -> List<Run> { [faint(" " + label(place))] }

// Shows every guest's possible bags after the latest scene.
pub fn Chart.summary_row(self, title: Str) -> List<Run> {
  cells = Guest.all.flat_map(guest => {
    centered(@letters(@scenes.size - 1, guest, shows_crossings: false), " ", " ")
  })

  [strong("       {title}".pad_end(label_width))][..] + cells
}

pub fn legend() -> List<Run> {
  Bag.all.flat_map(bag => [ink.letter(bag), faint(" {bag.contents}  ")])
}

// A bag that only the pins rule out, or that she has crossed out here, is in lower case.
fn Chart.letters(self, moment: Size, guest: Guest, shows_crossings: Bool) -> List<Run> {
  bags = @marks.cell(@scenes, @stories, moment, guest)
  (kept, shown) = match @marks {
    :pins(pinned) => (ledger.possible_bags(pins.matching(@stories, pinned), moment, guest), bags)
    :pencil(own) => (
      bags,
      Bag.all.filter(bag => {
        bags.has(bag) or (shows_crossings and own.crossings.has(Crossing { moment, guest, bag }))
      }),
    )
  }

  runs = shown.map(bag => {
    if kept.has(bag) { ink.letter(bag) } else { faint("{bag.letter.lower_ascii()}") }
  })

  if kept.is_empty() { runs + [strong("?")] } else { runs }
}

fn label(place: Place) -> Text {
  setting = words.setting(place)
  "{setting.time.pad_start(5)} {setting.title}".pad_end(label_width - 1)
}

// Pads a cell on each side with the given filler. A mark goes just after the cell.
fn centered(cell: [Run], left: Str, right: Str, mark: Str = " ") -> List<Run> {
  spare = cell_width - tui.row_width(cell)
  before = (spare + 1) / 2
  [faint(left.repeat(before))][..] + cell + [faint(mark + right.repeat(spare - before - 1))]
}
