# Five Identical Blue Bags

A deduction game for the terminal. Five guests bring identical bags to a resort, and keep putting them down together. Step through their day while a ledger tracks who could be holding whose bag, spend your few questions well, and send each owner to the right room.

    stet build
    tmp/main                            # a random day
    tmp/main --day 42 --level manager   # the same day every time
    tmp/main --pencil                   # do the crossing out yourself
    tmp/main --questions 5              # five questions a day, at any level

It needs a UTF-8 terminal of at least 80 by 24. The levels are `trainee`, `clerk` and `manager`, with one, two and three questions unless you choose otherwise. Nothing is saved.

## How to play
Each bag goes by its owner's initial. Each row of the ledger is a scene, and shows the bags that each guest could have when it's over. Guests in brackets put their bags down together. Here Ben has found Dev's goggles at the pool, so Ada must have picked them up on the shuttle:

                           Ada        Ben        Cleo       Dev        Eva
     8:00 Check-in          A          B          C          D          E
     8:30 Shuttle          [D]─────────┼──────────┼─────────[A]         │
    10:30 Pool             [B]────────[D]”        │          │          │
    12:00 Lunch             │         [DE]────────┼──────────┼─────────[DE]

With the level's usual number of questions, the remarks always leave several endings. You have just enough questions to get down to one, and at least half of the first questions that you could ask have an answer that would leave you needing luck.

| Key, on the ledger | What it does |
|-|-|
| Space, arrows | Play the next scene, and move about the ledger |
| a to e | Pin a guess that this guest has that bag, and see what follows. The same letter unpins it, and x unpins them all |
| Enter, then y | Ask who had put down the bag that this guest picked up |
| h | Point to a good question |
| s | Go to the desk. There, 1 to 5 choose each owner's room, and Enter sends them |
| ? | Instructions |
| q | Quit. From the first mix-up until the verdict, it asks first: y quits, and n or Esc goes back. Ctrl-C never asks |

The desk puts "ruled out" after an owner's room if that room's "Could have" cell lacks their bag. Pins don't count, and you can send the owner there anyway. Once the day is heard and one ending is left, the offer of a question says that it's already settled.

## In pencil
To do the deducing yourself, start with `--pencil`, or press p at the welcome screen. The days are the same, but the ledger applies no clue, and until the verdict only a hint counts the endings. A guest in a mix-up has every bag that anyone in it brought, less those that you've crossed out. Here Cleo says that she has her own bag, so A is crossed out for her, and C is still to be crossed out for Ada:

                           Ada        Ben        Cleo       Dev        Eva
     8:00 Check-in          A          B          C          D          E
     8:30 Shuttle          [AC]────────┼─────────[aC]”       │          │
     9:15 Breakfast       [ACDE]”──────┼──────────┼────────[ACDE]─────[ACDE]

Nothing stops a wrong crossing, and a cell with no bag left shows "?". An answer is one more clue, and crosses nothing out. The desk marks rooms by your own ledger, right or wrong, and no offer says that the ending is settled. If you leave a bag crossed out that the guest really had, the verdict names the first one. There are no pins, and these keys differ:

| Key, in pencil | What it does |
|-|-|
| a to e | Cross that bag out at this guest's last mix-up, at or before the cursor. The same letter restores it |
| x, u | Remove all your crossings, and undo your last change to them, again and again |
| h | Once the day is heard, point to a bag that you've crossed out but could still be there. Failing that, point to the bag that the fewest clues rule out, and name those clues. Failing that, say that your ledger is right, and give the usual hint. A hint that points to anything costs the third star |

## Choosing your questions
`--questions N` gives you N questions each day, from 1 to 9, in place of the level's usual number. It works with the other options, and lasts through n and l. Who meets on a day, and what really happened, are the same whatever N is. Questions that you don't ask cost nothing, and don't carry over.

- **More than usual.** Each question that you ask beyond the usual number is an extra one, and its offer warns you. A win by deduction with any of those earns two stars, with or without hints, and the verdict says how many you asked.
- **Fewer than usual.** The day would take luck, so the staff give some answers unasked, until your questions are enough. You hear those with their scenes, and they cost nothing.

## What's proved
The numbers are those of the rules in NOTES.md. A story is one way that the day could have gone, and its ending is who has which bag in the evening.

The proofs cover the game's rules, and these gaps apply to all of them:
- **Keys and screens are only tested.** That includes whether a key makes the right change and no other, how the ledger, the counts and the stars are drawn, the wording of hints and refusals, and the handling of the terminal.
- **Starting a day is only tested.** That is, whether the options, the welcome screen, n and l give you the day, level, pencil and number of questions that you chose.
- **The English of the clues is only tested.** The proofs go by what each kind of clue means, which src/day.stet defines. A separate phrasebook, src/english.tests, reads each wording back and compares the two.
- **A crash, or a wait that never ends, isn't ruled out.**

| Rule | Proved | Where else the proof stops |
|-|-|-|
| 1. Bags | Each bag is with exactly one guest, and changes hands only between guests who are both in the mix-up. | |
| 2. Witnesses | Every clue that you hear, remark or answer, is true of what really happened. | |
| 3. The ledger, without pencil | It keeps exactly the stories that fit the clues you've heard, so the truth is always among them. A cell's bags are exactly those that the guest has in one of those stories. | The exact number of possibilities is tested. |
| 3. Secrets | Until the verdict, the game's reply to anything that you do depends on no part of the truth, or of a later scene, that you haven't heard. | A screen can't read the truth or a later clue, but it could play ahead on a copy of the game. That none does is tested. |
| 4. No luck | On every day that's dealt, with any number of questions, you can reach the true ending without guessing: hear the whole day, and then ask what the hints advise. | That a day is found at all, and makes a good puzzle, is tested on sample days. |
| 4. Hints to a question | Once the day is heard, a hint points to a question exactly when several endings are left and you can still be sure to settle them. It starts the shortest sure way to finish, whatever the answers are. In pencil, this hint waits until your ledger is right. | |
| 5. Questions | A day has the number chosen for it, or else the level's. A question is offered and answered exactly when you have one left and the clues don't already give its answer. It costs one, and adds that answer and no other clue. Nothing else costs a question. | |
| 6. Pins | Pins never change the clues, the truth or your questions. A pin is accepted exactly when it could be right along with your pins in other cells, and it leaves those alone. After a new clue, the pins that stay can all be right, and none goes unless the clues or older pins rule it out. | |
| 7. The verdict | You win exactly when each owner is sent to the guest who has their bag. A win is a deduction if the clues left no other ending, and otherwise it's a lucky guess. | The replay, and the wrong crossing that it names, are tested. |
| 8. Pencil | The bags in a cell follow from who met and your crossings, and from no clue. Crossings never change the clues, the truth or your questions. During a day, only crossing out, restoring, clearing and undoing change your crossings, and no move switches pencil on or off. | |
| 8. Crossing out | A crossing is refused only if the guest has had no mix-up or the cell lacks the bag. It leaves your other crossings alone. Undo puts back those that you had before your last change. | |
| 9. Sound crossings | While the clues justify all your crossings, every cell has every bag that could be there. | |
| 10. Hints in pencil | Once the day is heard, a hint goes to the first bag that you've crossed out but could still be there. Failing that, it goes to the bag in brackets that the fewest clues rule out, or the first if there's a tie. You've heard those clues, and they rule the bag out by themselves. | That a hint takes under a second is tested on random manager days. |
| 11. The same day | Giving a day another number of questions never changes who meets, where, or what really happened. With at least the usual number, it changes no clue either. | That fewer questions only add answers, and leave all of yours needed, is tested on sample days. |
| 12. Stars | You get three stars exactly when you win by deduction, with no extra question and no hint that pointed to anything. Any other deduction earns two, a lucky win one, and a loss none. Before you ask a question, the game knows whether it would count as extra. | That an offer then warns you, or says that the ending is settled, is tested. |
| 12. Counting hints | A hint adds one to your count exactly when its advice is new that day: to ask this question, to cross out this bag in this cell, or to restore it. The clues that it names make no difference. | |
| 13. The desk's marks | A room is ruled out exactly when its cell lacks the owner's bag, whatever you've pinned. In pencil, that goes only by who met and your crossings. Without pencil, the right room is never ruled out. | That the desk marks just those rooms is tested. |
| 14. Giving up | Being asked whether to give up, and saying no, changes nothing in the game. | When q asks, and that other keys then do nothing, are tested. |
| 15. The next day | Going on to the next day, at the same level or another, leaves you with no hint, question asked, answer, pin, crossing, undo history or room from the last. | That you're dealt the same day whatever you did is tested. |

## What's checked as it runs
Days are made up at random, and each is thrown away unless its remarks are true and a search finds that it can be solved without luck. It's proved that no day skips that check, and that the search says yes exactly when the questions are enough, whatever their answers are. With fewer questions than usual, answers are added until the same search says yes.

That no two guests have the same bag is a condition on the type that holds them. Wherever the compiler can't prove it, it's checked as the value is made.
