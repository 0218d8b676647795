# Five Identical Blue Bags

A deduction game for the terminal. Five guests bring identical bags to a resort, and keep putting them down together. Step through their day while a ledger tracks who could be holding whose bag, spend your few questions well, and send each owner to the right room.

    stet build
    tmp/main                            # a random day
    tmp/main --day 42 --level manager   # the same day every time

It needs a UTF-8 terminal of at least 80 by 24. The levels are `trainee`, `clerk` and `manager`, with one, two and three questions. Nothing is saved.

## How to play
Each bag goes by its owner's initial. Each row of the ledger is a scene, and shows the bags that each guest could have when it's over. Guests in brackets put their bags down together. Here Ben has found Dev's goggles at the pool, so Ada must have picked them up on the shuttle:

                           Ada        Ben        Cleo       Dev        Eva
     8:00 Check-in          A          B          C          D          E
     8:30 Shuttle          [D]─────────┼──────────┼─────────[A]         │
    10:30 Pool             [B]────────[D]”        │          │          │
    12:00 Lunch             │         [DE]────────┼──────────┼─────────[DE]

The remarks always leave several endings. You have just enough questions to get down to one, and at least half of the first questions that you could ask would leave you needing luck.

| Key | What it does |
|-|-|
| Space, arrows | Play the next scene, and move about the ledger |
| a to e | Pin a guess that this guest has that bag, and see what follows. The same letter unpins it, and x unpins them all |
| Enter, then y | Ask who had put down the bag that this guest picked up |
| h | Point to a good question |
| s | Go to the desk. There, 1 to 5 choose each owner's room, and Enter sends them |
| ?, q | Instructions, and quit |

## What's proved
- Each bag is with exactly one guest, and changes hands only between guests who are both in the scene.
- Every clue that you hear, remark or answer, is true of what really happened.
- The stories that the ledger is drawn from are exactly those that fit the clues you've heard, so the truth is always among them. A cell's bags are exactly those that the guest has in one of them.
- A question is answered if, and only if, you have one left and the clues don't already give its answer. It adds that answer and no other clue.
- Pinning and unpinning never change the clues, the truth or your questions.
- The verdict is a win if, and only if, each owner was sent to the guest who has their bag.

## What's checked as it runs
Before any day is played, a search checks that its questions are enough to leave one ending, whatever their answers are. It's proved that no day skips the check. The search itself is only tested, by following it through every possible story of sample days.

## What's only tested
The screens, the keys, the hints and the English wording of the clues. That the screen gives away nothing of the truth. That a day is always found quickly, and makes a good puzzle. What each kind of clue means is defined once, in src/day.stet, and is tested by examples.
