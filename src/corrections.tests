// Follows the hints through whole days in pencil, and compares what each says with a slow model.
import ./chart_reader { pencil_row }
import ./day { Story, hands_before }
import ./player { Player, hear_day }
import ./puzzle { Level }
import ./words

// A set of clues is a number, with a bit for each. `refuters` has, for each bag in each cell, the
// sets that refute the stories in which it's there.
data Model { names: List<Text>, refuters: Map<Crossing, Set<Int>> }

fn Model.new(heard: [Scene]) -> Model {
  var model = Model { names: [], refuters: Map() }
  for scene in heard {
    for clue in scene.clues {
      name = "{words.setting(scene.place).time} {clue.subject().first_name}"
      model.names.push(if clue is :took(_, _) { "{name} (answer)" } else { name })
    }
  }

  for story in ledger.stories(heard.map(scene => Scene {
    place: scene.place,
    party: scene.party,
  })) {
    refuting = refuting_clues(story, heard)
    for moment, scene in heard {
      for guest in scene.party {
        crossing = Crossing { moment, guest, bag: story[moment].bag_of(guest) }
        _ = model.refuters.get_or_insert(crossing, Set()).add(refuting)
      }
    }
  }

  model
}

fn refuting_clues(story: Story, heard: [Scene]) -> Int {
  var found = 0, bit = 1
  for moment, scene in heard {
    for clue in scene.clues {
      if not clue.is_true(hands_before(story, moment), story[moment]) { found += bit }
      bit *= 2
    }
  }

  found
}

fn Model.is_enough(self, cited: Int, crossing: Crossing) -> Bool {
  refuters = @refuters.get(crossing) else panic("that bag can't get there")
  refuters.all(refuting => (refuting & cited) != 0)
}

// Tries every set of clues on each bag in brackets. Returns the bag that takes fewest, and how
// many.
fn Model.easiest(self, heard: [Scene], crossings: [Crossing]) -> (Crossing, Int)? {
  var best: (Crossing, Int)? = none
  for moment, scene in heard {
    row = pencil_row(heard, crossings, moment)
    for guest in scene.party {
      for bag in Bag.all.filter(bag => row[Int(guest)].has(bag)) {
        crossing = Crossing { moment, guest, bag }
        for cited in 0..2.pow(@names.size) {
          size = u64(cited).count_ones()
          if best is some((_, fewest)) and fewest <= size { continue }
          if @is_enough(cited, crossing) { best = (crossing, size) }
        }
      }
    }
  }

  best
}

fn Model.read_clues(self, notice: Str) -> Int {
  listed = notice.cut_text(": ").1 else panic("no clues in {notice}")
  var cited = 0
  for name in listed.trim_suffix(".").replace(" and ", ", ").split_text(", ") {
    cited += 2.pow(@names.find_where(other => other == name) else panic("{name} wasn't heard"))
  }

  cited
}

// Crosses out what the hints say until the ledger is right, when it must match the game's own.
fn follow_corrections(edit player: Player) {
  known = player.game().knowledge()
  model = Model(known.heard)
  loop {
    :pencil(own) = copy player.game().marks else panic("it's not in pencil")
    screen = player.press("h").text()
    expect player.game().marks == :pencil(own) and player.game().knowledge() == known
    expect not screen.contains("…") and screen.contains("q quit")
    (crossing, fewest) = model.easiest(known.heard, own.crossings) else break
    expect (player.game().moment, player.game().guest) == (crossing.moment, crossing.guest)
    expect screen.contains(
      "{crossing.guest.first_name} can't have {crossing.bag.letter} here. That follows from {fewest} clue"
    )
    cited = model.read_clues(player.game().notice)
    expect u64(cited).count_ones() == fewest and model.is_enough(cited, crossing)
    _ = player.press("{crossing.bag.letter}")
  }

  expect player.game().notice.starts_with("Your ledger is right. ")
  :pencil(own) = player.game().marks else panic("it's not in pencil")
  for moment in 0..known.heard.size {
    expect pencil_row(known.heard, own.crossings, moment).map(cell => Set.of(cell))
      == Guest.all.map(guest => Set.of(ledger.possible_bags(known.stories, moment, guest)))
  }
}

test "each hint names the easiest bag and a smallest set of clues, before and after each answer" {
  (level, number) = each((Level.trainee, each(1..=8)), (Level.clerk, each(1..=3)))
  var player = hear_day(level, number, in_pencil: true)
  follow_corrections(edit player)
  while player.game().notice.contains("Try asking") {
    _ = player.press("\ry")
    follow_corrections(edit player)
  }

  expect player.game().notice.contains("Only one ending is left.")
}
