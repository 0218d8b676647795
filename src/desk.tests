import ./hands { Hands, catalog }
import ./questions { Question }
import ./samples { goggles_day, whole_day }

fn directions_for(hands: Hands) -> Directions {
  Map.of(Guest.all, host => (Guest.all[Int(hands.bag_of(host))], host))
}

const right: Directions = Map.of_pairs([
  (Guest.ada, Guest.dev),
  (Guest.ben, Guest.ada),
  (Guest.cleo, Guest.cleo),
  (Guest.dev, Guest.eva),
  (Guest.eva, Guest.ben),
])

test "just one of the 120 ways to send the owners wins" {
  inquiry = whole_day(goggles_day())
  expect catalog.all
      .map(hands => directions_for(hands))
      .filter(sent => judge(sent, inquiry) != :wrong)
    == [right]
}

test "a win is a deduction only if no other ending was left" {
  var inquiry = whole_day(goggles_day())
  inquiry.ask(Question { moment: 3, guest: :eva })
  expect judge(right, inquiry) == :lucky
  inquiry.ask(Question { moment: 4, guest: :ada })
  expect judge(right, inquiry) == :deduced
}

test "everybody has to be sent, each to a different room" {
  var sent = right
  expect flaw(sent) is none
  sent[:eva] = :cleo
  expect flaw(sent) == :shared_room(:cleo)
  _ = sent.swap_remove(:eva)
  expect flaw(sent) == :not_sent(:eva)
}
