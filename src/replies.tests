// Reads the game's replies as a player would, and checks each sentence against the stories that fit
// the clues. A new sentence fails the tests until its meaning is written here.
import ./app { App }
import ./cast { Guest }
import ./day { hands_before }
import ./player { Player, days }

// GUEST stands for the guest under the cursor.
fn is_true(sentence: Str, app: App) -> Bool {
  (moment, guest, stories) = (app.moment, app.guest, app.inquiry.stories())
  (party, allowed) = (app.inquiry.heard[moment].party, app.inquiry.questions_left())
  match sentence {
    "GUEST wasn't in a mix-up here" => not party.has(guest)
    "The clues already show who put down the bag that GUEST picked up" => party.has(guest)
      and Guest.all.any(giver => stories.all(story => {
        hands_before(story, moment).bag_of(giver) == story[moment].bag_of(guest)
      }))
    "Ask about somebody in [brackets]" | "Save your question" => allowed > 0
    "You have no questions left" => allowed == 0
    else => panic("what does the game mean by {sentence}")
  }
}

fn expect_true_reply(app: App) {
  reply = app.notice.replace(app.guest.first_name, "GUEST")
  sentences = reply.trim_suffix(".").split_text(". ")
  expect sentences.filter(sentence => not is_true(sentence, app)) == []
}

test "in every cell, what's said of a question that's refused is true" {
  puzzle = each(days)
  answers = each(0..=puzzle.level.questions)
  to_last_scene = " ".repeat(puzzle.level.meetings)
  var player = Player { app: App(puzzle) }
  _ = player.press(to_last_scene + "h\ry".repeat(answers) + to_last_scene)
  for _ in puzzle.scenes {
    for _ in Guest.all {
      _ = player.press("\r")
      if player.app.mode is not :confirming { expect_true_reply(player.app) }
      _ = player.press("n\x1b[C")
    }

    _ = player.press("\x1b[A")
  }
}
