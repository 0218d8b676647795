// The evening's two screens: the lost property desk, and what the owners find.
import extra/term_ui as ui
import extra/tui { Run, Style }
import ./app { App }
import ./cast { Guest }
import ./chart { Chart }
import ./day { Story }
import ./desk { Verdict }
import ./game { Game }
import ./hands { Hands }
import ./ink { accent, faint, line, plain }
import ./ledger
import ./pencil
import ./words

pub fn show(edit game: Game) {
  known = game.knowledge()
  ink.masthead(known, game.is_in_pencil(), "Lost property")
  ui.label("")
  line(chart.guest_names())
  line(chart.room_numbers())
  shown = Chart { scenes: known.heard, stories: known.stories, marks: game.marks }
  line(shown.summary_row("Could have"))
  ui.label("")
  ink.heading("20:00 The desk is besieged")
  ui.label("Every bag is upstairs by now. Whose door should each owner knock on?")
  ui.label("")
  for owner in Guest.all {
    host = game.directions.get(owner)
    var runs = request(owner, host, owner == game.guest)
    if host is some(chosen) and desk.is_ruled_out(owner, chosen, known, game.marks) {
      runs.push(Run { text: "  ruled out", style: Style { color: :red, bold: true } })
    }

    line(runs)
  }

  ui.spacer()
  ui.text(game.notice, style: ink.blue)
  line(chart.legend())
  ink.key_line([
    ("1-5", "room 101-105"),
    ("↑↓", "owner"),
    ("Enter", "send them all"),
    ("Esc", "back"),
    ("q", "quit"),
  ])

  for i, key in "12345".char_list() {
    if ui.is_pressed(:char(key)) { game.perform(:direct_to(Guest.all[i])) }
  }

  if ui.is_pressed(:up) { game.perform(:previous_guest) }
  if ui.is_pressed(:down) { game.perform(:next_guest) }
  if ui.is_pressed(:enter) { game.perform(:send_owners) }
  if ui.is_pressed(:escape) { game.perform(:go_back) }
}

fn request(owner: Guest, host: Guest?, is_current: Bool) -> List<Run> {
  wish = "{owner.first_name} wants the {owner.own_bag.contents}"
  room = if host is some(guest) { "Room {guest.room}, {guest.first_name}'s" } else { "Room ___" }
  [
    accent(if is_current { "▸ " } else { "  " }),
    plain("{wish} ("),
    ink.letter(owner.own_bag),
    plain(")".pad_end(34 - wish.size)),
    Run { text: room, style: Style { reverse: is_current } },
  ]
}

// This is the only screen that's given the truth.
pub fn show_verdict(game: Game, verdict: Verdict, truth: Story) {
  known = game.knowledge()
  ink.masthead(known, game.is_in_pencil(), "What really happened")
  line(chart.guest_names())
  replay = Chart { scenes: known.heard, stories: [truth], marks: :pins([]) }
  for moment in 0..replay.scenes.size { line(replay.scene_row(moment)) }
  line(replay.summary_row("Evening"))
  ink.heading("20:15 Upstairs")

  evening = ledger.ending(truth)
  for owner in Guest.all {
    line(visit(owner, game.directions.get(owner) else panic("everybody was sent"), truth))
  }

  ui.spacer()
  ui.text(closing_words(game, verdict, evening), style: ink.blue)
  if game.marks is :pencil(own) and pencil.first_wrong(own.crossings, [truth]) is some(wrong) {
    (name, time) = (wrong.guest.first_name, words.setting(known.heard[wrong.moment].place).time)
    ui.label("You crossed out {wrong.bag.letter} for {name} at {time}, but {name} really had it.")
  }

  line(chart.legend())
}

pub fn verdict_keys(edit app: App) {
  ink.key_line([("n", "next day"), ("l", "another level"), ("q", "quit")])
  if ui.is_pressed(:char('n')) { app.play_next_day() }
  if ui.is_pressed(:char('l')) { app.choose_another_level() }
}

fn visit(owner: Guest, host: Guest, truth: [Hands]) -> List<Run> {
  evening = ledger.ending(truth)
  (name, found) = (owner.first_name, evening.bag_of(host))
  if found != owner.own_bag {
    right_room = evening.holder_of(owner.own_bag).room
    return [
      Run { text: "✗ ", style: Style { color: :red, bold: true } },
      plain(
        "{name} finds the {found.contents} in {host.room}, and should have tried {right_room}."
      ),
    ]
  }

  reunion = if truth.all(hands => hands.bag_of(owner) == found) {
    "{name} goes back to {host.room}, and had the {found.contents} all along."
  } else if host == owner {
    "{name} goes back to {host.room}. The {found.contents} had already come home."
  } else {
    "{name} knocks at {host.room}, and {host.first_name} hands over the {found.contents}."
  }

  [Run { text: "✓ ", style: Style { color: :green, bold: true } }, plain(reunion)]
}

fn closing_words(game: Game, verdict: Verdict, evening: Hands) -> Text {
  stars = game.stars(verdict)
  remark = match verdict {
    :deduced if stars == 3 => "Five bags home, by pure deduction. The desk closes early."
    :deduced => "Five bags home, with {help_taken(game)}."
    :lucky => "Five bags home, but it was a lucky guess. Nobody needs to know."
    :wrong => {
      misled =
        Guest.all.count(owner => game.directions.get(owner) != evening.holder_of(owner.own_bag))
      "{misled} guests are coming back down, and they want to see the management."
    }
  }

  "{"★".repeat(stars)}{"☆".repeat(3 - stars)} {remark}"
}

// Names what cost her the third star.
fn help_taken(game: Game) -> Text {
  (hints, extras) = (game.hints.size, game.knowledge().extra_questions)
  var taken = List<Text>()
  if hints > 0 {
    taken.push("{hints.with_noun("hint", "hints")} from the night porter")
  }

  if extras > 0 {
    taken.push(extras.with_noun("extra question", "extra questions"))
  }

  words.listed(taken, "and")
}
