# Five Identical Blue Bags

A deduction game for the terminal. Five guests bring identical bags to a resort, and keep putting them down together. Step through their day while a ledger tracks who could be holding whose bag, spend your few questions well, and send each owner to the right room.

    stet build
    tmp/main                            # a random day
    tmp/main --day 42 --level manager   # the same day every time
    tmp/main --pencil                   # do the crossing out yourself
    tmp/main --questions 5              # five questions a day, at any level

It needs a UTF-8 terminal of at least 80 by 24. The levels are `trainee`, `clerk` and `manager`, with one, two and three questions unless you choose otherwise. Nothing is saved.

## How to play
Each bag goes by its owner's initial. Each row of the ledger is a scene, and shows the bags that each guest could have when it's over. Guests in brackets put their bags down together. Here Ben has found Dev's goggles at the pool, so Ada must have picked them up on the shuttle:

                           Ada        Ben        Cleo       Dev        Eva
     8:00 Check-in          A          B          C          D          E
     8:30 Shuttle          [D]─────────┼──────────┼─────────[A]         │
    10:30 Pool             [B]────────[D]”        │          │          │
    12:00 Lunch             │         [DE]────────┼──────────┼─────────[DE]

With the level's usual number of questions, the remarks always leave several endings. You have just enough questions to get down to one, and at least half of the first questions that you could ask have an answer that would leave you needing luck.

| Key, on the ledger | What it does |
|-|-|
| Space, arrows | Play the next scene, and move about the ledger |
| a to e | Pin a guess that this guest has that bag, and see what follows. The same letter unpins it, and x unpins them all |
| Enter, then y | Ask who had put down the bag that this guest picked up |
| h | Point to a good question |
| s | Go to the desk. There, 1 to 5 choose each owner's room, and Enter sends them |
| ?, q | Instructions, and quit |

## In pencil
To do the deducing yourself, start with `--pencil`, or press p at the welcome screen. The days are the same, but the ledger applies no clue, and until the verdict only a hint counts the endings. A guest in a mix-up has every bag that anyone in it brought, less those that you've crossed out. Here Cleo says that she has her own bag, so A is crossed out for her, and C is still to be crossed out for Ada:

                           Ada        Ben        Cleo       Dev        Eva
     8:00 Check-in          A          B          C          D          E
     8:30 Shuttle          [AC]────────┼─────────[aC]”       │          │
     9:15 Breakfast       [ACDE]”──────┼──────────┼────────[ACDE]─────[ACDE]

Nothing stops a wrong crossing, and a cell with no bag left shows "?". An answer is one more clue, and crosses nothing out. If you leave a bag crossed out that the guest really had, the verdict names the first one. There are no pins, and these keys differ:

| Key, in pencil | What it does |
|-|-|
| a to e | Cross that bag out at this guest's last mix-up, at or before the cursor. The same letter restores it |
| x, u | Remove all your crossings, and undo your last change to them, again and again |
| h | Once the day is heard, point to a bag that you've crossed out but could still be there. Failing that, point to the bag that the fewest clues rule out, and name those clues. Failing that, say that your ledger is right, and give the usual hint. A hint that points to anything costs the third star |

## Choosing your questions
`--questions N` gives you N questions each day, from 1 to 9, in place of the level's usual number. It works with the other options, and lasts through n and l. Who meets on a day, and what really happened, are the same whatever N is. Questions that you don't ask cost nothing, and don't carry over.

- **More than usual.** Each question that you ask beyond the usual number is an extra one. A win by deduction with any of those earns two stars, with or without hints, and the verdict says how many you asked.
- **Fewer than usual.** The day would take luck, so the staff give some answers unasked, until your questions are enough. You hear those with their scenes, and they cost nothing.

## What's proved
The numbers are those of the rules in NOTES.md. A story is one way that the day could have gone.

| Rule | Proved | Where the proof stops |
|-|-|-|
| 1. Bags | Each bag is with exactly one guest, and changes hands only between guests who are both in the scene. | That the brackets show who was there is tested, for every possible party. |
| 2. Witnesses | Every clue that you hear, remark or answer, is true of what really happened. | The English is tested, by reading each clue back in each place with a separate phrasebook, src/english.tests. |
| 3. The ledger, without pencil | Its stories are exactly those that fit the clues you've heard, so the truth is always among them. A cell's bags are exactly those that the guest has in one of them. | The drawing and the exact number of possibilities are tested, by reading the screen back during games on a day of each level. |
| 3. Secrets | Until the verdict, the game's reply to a move, a pin, a crossing, a question, a hint or a choice of room doesn't depend on any part of the truth, or of a later scene, that you haven't heard. | That covers the game's state and its notices, and a screen can't change them any other way, short of starting a new day. A screen can't read the truth, or more of a later scene than its place. That none plays ahead on a copy of the game is only tested, by playing two days that differ just in what hasn't been heard. |
| 4. No luck | On every day that's dealt, with any number of questions that you choose, hearing it all and then asking what the hints advise leaves just the true ending, within your questions. Once the day is heard and while several endings are left, and in pencil once your ledger is right, a hint points to a question if, and only if, you can still be sure to finish, and then you can whatever its answer is. That question is the first of as few as could be sure to finish. | That a day is found at all, and makes a good puzzle, is tested on sample days, with fewer questions too. So is what a hint says, after every run of questions. |
| 5. Questions | You start a day with the number that you chose, or else the level's. A question is offered and answered if, and only if, you have one left and the clues don't already give its answer. It costs one, and adds that answer and no other clue. Moving, pinning, crossing out, hints and the desk cost none. | That `--questions` reaches the game, and the numbers on the screens, are tested. So are that only y confirms a question, and the reason that's given for a refusal. |
| 6. Pins | Pinning and unpinning never change the clues, the truth or your questions. A pin is accepted if, and only if, it could be right along with those in other cells, and those stay as they were. After a new clue your pins can all be right, and a pin stays if it could be right along with the older ones that stayed. | How pins are drawn is tested. |
| 7. The verdict | It's a win if, and only if, each owner was sent to the guest who has their bag. A win is a deduction if no story that fits the clues ends another way, and otherwise it's a lucky guess. | The desk's keys and the replay are tested, and so is the crossing that it names. |
| 8. Pencil | The bags in a cell follow from who met and your crossings, and from no clue. Crossing out, clearing and undoing never change the clues, the truth or your questions, and nothing else that you do during a day changes your crossings or your choice of pencil. A crossing is refused only if the guest has had no mix-up or the cell lacks the bag, and it leaves the others alone. Undo puts back the crossings that you had before your last change. | That the screens draw those cells, that a key acts on the cell under the cursor, and that only a hint counts the endings, are tested. |
| 9. Sound crossings | If none of your crossings is wrong in a story that fits the clues, every cell has that story's bag. | The drawing is tested. |
| 10. Hints in pencil | A hint goes to the first bag that you've crossed out but could still be there. If there's none, it goes to a bag in brackets that the clues rule out, if there is one. The clues that it finds have been heard, and rule that bag out by themselves. No fewer would do for any bag in brackets, and ties go to the first. | The wording, and so the naming of those clues, is tested by following every hint on sample trainee and clerk days. That a hint takes under a second is tested on a random manager day. |
| 11. The same day | Choosing a number of questions never changes who meets, where, or what really happened. If you don't choose, or choose at least the usual number, it changes no clue either. | That fewer questions only add answers, and leave all of yours needed, is tested on sample days. |
| 12. Stars | You get three stars if, and only if, you win by deduction with no hint that pointed to anything and no more questions asked than the level's usual number. Any other deduction earns two, a lucky win one, and a loss none. | That the verdict draws those stars, and its counts of hints and extra questions, are tested. |

The proofs are about calls that return, so they don't rule out a crash or a wait that never ends. They rest on what each kind of clue means, which is defined once, in src/day.stet, and is tested against the phrasebook. Which key does what is only tested, and so is the handling of the terminal.

## What's checked as it runs
Days are made up at random, and each is thrown away unless its remarks are true and a search finds that it can be solved without luck. It's proved that no day skips that check, and that the search says yes exactly when the questions are enough, whatever their answers are. With fewer questions than usual, answers are added until the same search says yes.

That no two guests have the same bag is a condition on the type that holds them. Wherever the compiler can't prove it, it's checked as the value is made.
