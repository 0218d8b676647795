import ./chart_reader { Reading }
import ./day { Clue, hands_before }
import ./pins { Pin }
import ./samples { Row, meetings_of }

fn text_of(runs: [Run]) -> Text { runs.map(run => run.text).join("") }

// Returns a row with all but the cursor blanked out.
fn highlight_of(runs: [Run]) -> Text {
  runs
    .map(run => if run.style.reverse { run.text } else { " ".repeat(run.text.char_count()) })
    .join("")
}

fn expect_reads_back(chart: Chart) {
  header = text_of(guest_names())
  reading = Reading { header, scenes: chart.scenes, stories: chart.stories, marks: chart.marks }
  for moment in 0..chart.scenes.size {
    row = chart.scene_row(moment)
    reading.expect_scene_row(text_of(row), moment, chart.cursor is some((at, _)) and at == moment)
    for guest in Guest.all {
      expect chart_reader.cell(header, highlight_of(row), guest).is_blank()
        == (chart.cursor != (moment, guest))
    }
  }

  reading.expect_summary_row(text_of(chart.summary_row("Evening")))
}

test "the brackets show just who met, for every party" {
  members = each(0..32)
  scenes: List<Scene> = [
    Scene { place: :shuttle, party: [:ada, :eva] },
    Scene { place: :pool, party: Guest.all.filter(guest => ((members >> Int(guest)) & 1) == 1) },
  ]
  expect_reads_back(Chart {
    scenes,
    stories: ledger.stories(scenes),
    marks: Marks(in_pencil: each(false, true)),
    cursor: (each(0, 1), Guest.cleo),
  })
}

test "a ledger reads back, with any remarks, pins and cursor" (
  parties: [(Guest, Guest, Guest); 3],
  story: u8,
  remarks: List<(Row, Clue)>,
  guesses: List<(Row, Guest)>,
  cursor: (Row, Guest)?,
) {
  var scenes = meetings_of(parties)
  unremarked = ledger.stories(scenes)
  truth = unremarked[story % unremarked.size]
  for (moment, clue) in remarks {
    if clue.is_true(hands_before(truth, moment), truth[moment]) { scenes[moment].clues.push(clue) }
  }

  pinned = guesses.map(((moment, guest)) => Pin { moment, guest, bag: truth[moment].bag_of(guest) })
  expect_reads_back(Chart { scenes, stories: ledger.stories(scenes), marks: :pins(pinned), cursor })
}

test "a ledger in pencil reads back, with any remarks, crossings and cursor" (
  parties: [(Guest, Guest, Guest); 3],
  remarks: List<(Row, Clue)>,
  marks: List<(Row, Guest, Bag)>,
  cursor: (Row, Guest)?,
) {
  var scenes = meetings_of(parties)
  for (moment, clue) in remarks { scenes[moment].clues.push(clue) }
  crossings = marks
    .map(((moment, guest, bag)) => Crossing { moment, guest, bag })
    .filter(crossing => scenes[crossing.moment].party.has(crossing.guest))
  expect_reads_back(Chart {
    scenes,
    stories: [],
    marks: :pencil(pencil.with_crossings(crossings)),
    cursor,
  })
}

test "the fullest cell fits its column" {
  scenes: List<Scene> = [
    Scene { place: :shuttle, party: [:ada, :ben, :cleo] },
    Scene { place: :pool, party: [:cleo, :dev, :eva] },
    Scene { place: :lunch, party: [:cleo, :dev, :eva], clues: [:switched(:dev)] },
  ]
  chart = Chart {
    scenes,
    stories: ledger.stories(scenes),
    marks: :pins([Pin { moment: 2, guest: :dev, bag: :goggles }]),
  }

  expect text_of(chart.scene_row(2)).contains("[abcDe*]”")
  expect_reads_back(chart)

  crossings = Bag.all.map(bag => Crossing { moment: 2, guest: :dev, bag })
  emptied = Chart { scenes, stories: [], marks: :pencil(pencil.with_crossings(crossings)) }
  expect text_of(emptied.scene_row(2)).contains("[abcde?]”")
  expect_reads_back(emptied)
}

test "each room's number is under its guest" {
  guest = each(Guest.all)
  expect chart_reader.cell(text_of(guest_names()), text_of(room_numbers()), guest).trim()
    == "{guest.room}"
}
