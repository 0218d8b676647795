# Five Identical Blue Bags

This is a deduction game for one player, in the terminal. Five guests bring identical bags to a resort, and all day long they keep putting them down together. You run the lost property desk. You replay their day, listen to what people noticed, and ask the staff a few questions. You win if you then send every owner to the room where their bag ended up. Every day can be solved without luck.

## Starting the game
The game needs a UTF-8 terminal of at least 80 by 24. Build it with `stet build`, and then run `tmp/main`. That picks a random day, and asks you to choose a level. These options can be used together:

| Option | What it does |
|-|-|
| `--level trainee` | Starts at that level without asking. A `trainee` usually gets one question, a `clerk` two and a `manager` three. |
| `--day 42` | Plays that day, which is the same every time at the same level. Days run from 1 to 999999, and the first follows the last. |
| `--pencil` | Leaves the deducing to you. See [In pencil](#in-pencil). |
| `--questions 5` | Gives you that many questions a day. See [Choosing your questions](#choosing-your-questions). |

Nothing is saved. If the window is too small, the game waits for you to enlarge it. Until you do, only q and Ctrl-C work, and both quit at once, even if you were being asked whether to give up.

## Your first day
    stet build
    tmp/main --level trainee --day 1

**1. Press Space five times** to hear the whole day. Each scene is a mix-up, in which two or three guests put their bags down together. Each of them leaves with one bag, which may be the one that they came with. Witnesses make remarks, and always tell the truth. A ledger keeps track of it all:

                             Ada        Ben        Cleo       Dev        Eva
       8:00 Check-in          A          B          C          D          E
       8:30 Shuttle          [A]─────────┼─────────[C]”        │          │
       9:15 Breakfast        [DE]”───────┼──────────┼─────────[AE]──────[ADE]
      10:30 Pool             [D]”────────┼──────────┼──────────┼─────────[AE]
      12:00 Lunch            [D]”────────┼──────────┼─────────[AE]        │
     ▸16:15 Spa               D         [AE]─────── C ──────── AE ───────[B]”
            Evening           D          AE         C          AE         B

Each bag goes by its owner's initial, and each cell shows the bags that the guest could have when that scene is over. The guests in brackets were in the mix-up. A line down a column stands for the same bags as the cell above, and ” marks a guest that there's a clue about. The ledger applies each clue for you, both earlier and later.

The Evening row shows what's still in doubt. Ben and Dev have A and E, but either could have either. Dev has had the same bag since breakfast, so that's the mix-up to ask about.

**2. Press Up three times and Right twice,** which moves the cursor to Dev at Breakfast. **Press Enter,** and the game offers a question:

     Ask the waiter who put down the bag that Dev picked up?
     It was Ada or Eva.

**3. Press y** to spend your one question. The waiter says, “Dev left with the bag that Eva put down.” That leaves one ending:

            Evening           D          A          C          E          B

**4. Press s** to go to the desk. The guests have rooms 101 to 105, from left to right, and the keys 1 to 5 choose a room for each owner in turn. Ben has Ada's bag, so Ada goes to 102. Cleo has her own, so she goes to her own room. **Press 2, 5, 3, 1 and 4, and then Enter.** The verdict shows what really happened, and ends:

     ✓ Ada knocks at 102, and Ben hands over the alarm clock.
     ✓ Ben knocks at 105, and Eva hands over the binoculars.
     ✓ Cleo goes back to 103, and had the castanets all along.
     ✓ Dev knocks at 101, and Ada hands over the diving goggles.
     ✓ Eva knocks at 104, and Dev hands over the encyclopedia.

     ★★★ Five bags home, by pure deduction. The desk closes early.

Now n starts the next day, l lets you choose another level for it, and q quits.

## How to play
With the level's usual number of questions, the remarks always leave several endings, and you have just enough questions to get down to one. Choose them with care. At least half of the first questions that you could ask have an answer that would leave you having to guess.

| Key | What it does on the ledger |
|-|-|
| Space or Down | Moves to the next scene, and plays it if it's new. The other arrows move about the ledger. |
| Enter, then y | Asks who had put down the bag that this guest picked up. You can ask about any scene that you've heard, even before the day is over. |
| a to e | Pins a guess that this guest has that bag. The same letter unpins it, and x unpins them all. |
| h | Points to a good question, once you've heard the whole day. |
| s | Goes to the desk, once you've heard the whole day. |
| ? | Shows the instructions. |
| q | Quits, or asks whether to give up. |

Only a to e also work as capitals, so the other letters do nothing while Caps Lock is on.

**Pins** are free, and show what would follow from a guess: the bags that it would rule out turn to lower case. A pin that the clues or your other pins rule out is refused. A new clue takes out the pins that it disproves, and if two then clash, the older one stays.

**An offer of a question** says that the ending is already settled, if you've heard the day and only one ending is left.

**At the desk,** Up and Down move between the owners, and Esc goes back to the ledger. Enter sends them once they all have different rooms, and that's final. The desk puts "ruled out" after an owner's room if that room's "Could have" cell lacks their bag. Pins don't count, and the room stays chosen, so you can send the owner there anyway.

**Giving up** takes two keys from the first mix-up until the verdict. In that time q replaces the screen with "Give up this day?". Then y quits, n or Esc goes back, and other keys do nothing. At any other time q quits at once, and Ctrl-C always does.

## Stars
| Stars | How you earn them |
|-|-|
| ★★★ | You win with only one ending left, with no hint that pointed to anything, and with no more than the level's usual number of questions. |
| ★★☆ | You win with only one ending left, but a hint pointed to a question or to a bag, or you asked an extra question. |
| ★☆☆ | You win by a lucky guess, while the clues still left another ending. |
| ☆☆☆ | You send an owner to the wrong room. |

Only a verdict of two stars says how many hints and extra questions you took. The same advice counts as one hint, however often you're given it that day.

## In pencil
To do the deducing yourself, start with `--pencil`, or press p at the welcome screen. The choice lasts through n and l, and can't change during a day. The days are the same, but the ledger applies no clue, and until the verdict only a hint counts the endings or says that they're settled. A guest in a mix-up has every bag that anyone in it brought, less those that you've crossed out.

    tmp/main --pencil --level trainee --day 1

Press Space, and Cleo says that she has her own bag. Press Right twice and then a, to cross out A for her, and press Space again. Since Cleo has C, that's still to be crossed out for Ada:

                             Ada        Ben        Cleo       Dev        Eva
       8:00 Check-in          A          B          C          D          E
       8:30 Shuttle          [AC]────────┼─────────[aC]”       │          │
     ▸ 9:15 Breakfast       [ACDE]”───── B ──────── C ───────[ACDE]─────[ACDE]

Nothing stops a wrong crossing, and a cell with no bag left shows "?". An answer is one more clue, and crosses nothing out. The desk marks rooms by your own ledger, right or wrong. If you leave a bag crossed out that the guest really had, the verdict names the first one. There are no pins, and these keys differ:

| Key | What it does in pencil |
|-|-|
| a to e | Crosses that bag out at this guest's last mix-up, at or before the cursor. The same letter restores it. |
| x | Removes all your crossings. |
| u | Undoes your last change to the crossings, and can go back to the start of the day. |
| h | Once you've heard the whole day, points to a bag that you've crossed out but could still be there. Failing that, it points to the bag that the fewest clues rule out, and names those clues. Failing that, it says that your ledger is right, and gives the usual hint. |

## Choosing your questions
`--questions N` gives you N questions each day, from 1 to 9, in place of the level's usual number. It holds at every level, and lasts through n and l. Who meets on a day, and what really happened, are the same whatever N is. Questions that you don't ask cost nothing, and don't carry over.

- **With more than usual,** each question that you ask beyond the usual number is an extra one, even once the ending is settled. Its offer warns you that it rules out three stars, in pencil too, and even if that star is already lost.
- **With fewer than usual,** the day would take luck, so the staff give some answers unasked, until your questions are enough. You hear those with their scenes, like any other answer, and they cost no question and no star.

## What's proved, and what's only tested
The game is written in Stet, whose compiler proves claims about the code for every input. `stet prove --thorough` checks the proofs, and `stet test --thorough --scripts` runs the tests, which try only some games.

In short, the rules of the game are proved, and the way that they reach you through keys and screens is only tested. These four gaps apply to every proof below:
- **Keys and screens are only tested.** That includes whether a key makes the right change and no other, how the ledger, the counts and the stars are drawn, the wording of hints and refusals, and the handling of the terminal.
- **Starting a day is only tested.** That is, whether the options, the welcome screen, n and l give you the day, level, pencil and number of questions that you chose.
- **The English of the clues is only tested.** The proofs go by what each kind of clue means, which src/day.stet defines. A separate phrasebook, src/english.tests, reads each wording back and compares the two.
- **A crash, or a wait that never ends, isn't ruled out.**

Each point below is proved, apart from any sentence in italics, which says where its proof stops. The numbers are those of the rules in NOTES.md. A story is one way that the day could have gone, and its ending is who has which bag in the evening.

### The day is fair
- **Bags (rule 1).** Each bag is with exactly one guest, and changes hands only between guests who are both in the mix-up.
- **Witnesses (rule 2).** Every clue that you hear, remark or answer, is true of what really happened.
- **The ledger (rule 3).** Without pencil, it keeps exactly the stories that fit the clues you've heard, so the truth is always among them. A cell's bags are exactly those that the guest has in one of those stories. *The exact number of possibilities is only tested.*
- **Secrets (rule 3).** Until the verdict, the game's reply to anything that you do depends on no part of the truth, or of a later scene, that you haven't heard. *A screen can't read the truth or a later clue, but it could play ahead on a copy of the game. That none does is only tested.*
- **No luck (rule 4).** On every day that's dealt, with any number of questions, you can reach the true ending without guessing: hear the whole day, and then ask what the hints advise. *That a day is found at all, and makes a good puzzle, is only tested on sample days.*

### Questions and hints
- **Asking (rule 5).** A day has the number of questions chosen for it, or else the level's. A question is offered and answered exactly when you have one left and the clues don't already give its answer. It costs one, and adds that answer and no other clue. Nothing else costs a question.
- **The same day (rule 5).** Giving a day another number of questions never changes who meets, where, or what really happened. With at least the usual number, it changes no clue either. *That fewer questions only add answers, and leave all of yours needed, is only tested on sample days.*
- **Hints to a question (rule 4).** Once the day is heard, a hint points to a question exactly when several endings are left and you can still be sure to settle them. It starts the shortest sure way to finish, whatever the answers are. In pencil, this hint waits until your ledger is right.
- **Hints in pencil (rule 10).** Once the day is heard, a hint goes to the first bag that you've crossed out but could still be there. Failing that, it goes to the bag in brackets that the fewest clues rule out, or the first if there's a tie. You've heard those clues, and they rule the bag out by themselves. *That a hint takes under a second is only tested on random manager days.*

### Pins and pencil
- **Pins (rule 6).** Pins never change the clues, the truth or your questions. A pin is accepted exactly when it could be right along with your pins in other cells, and it leaves those alone. After a new clue, the pins that stay can all be right, and none goes unless the clues or older pins rule it out.
- **Pencil (rule 8).** The bags in a cell follow from who met and your crossings, and from no clue. Crossings never change the clues, the truth or your questions. During a day, only crossing out, restoring, clearing and undoing change your crossings, and no move switches pencil on or off.
- **Crossing out (rule 8).** A crossing is refused only if the guest has had no mix-up or the cell lacks the bag. It leaves your other crossings alone. Undo puts back those that you had before your last change.
- **Sound crossings (rule 9).** While the clues justify all your crossings, every cell has every bag that could be there.

### The end of a day
- **The verdict (rule 7).** You win exactly when each owner is sent to the guest who has their bag. A win is a deduction if the clues left no other ending, and otherwise it's a lucky guess. *The replay, and the wrong crossing that it names, are only tested.*
- **Stars (rule 11).** You get exactly the stars in [the table above](#stars). Before you ask a question, the game knows whether it would count as extra. *That an offer then warns you, or says that the ending is settled, is only tested.*
- **Counting hints (rule 11).** A hint adds one to your count exactly when its advice is new that day: to ask this question, to cross out this bag in this cell, or to restore it. The clues that it names make no difference.
- **The desk's marks (rule 12).** A room is ruled out exactly when its cell lacks the owner's bag, whatever you've pinned. In pencil, that goes only by who met and your crossings. Without pencil, the right room is never ruled out. *That the desk marks just those rooms is only tested.*
- **Giving up (rule 13).** Being asked whether to give up, and saying no, changes nothing in the game. *When q asks, and that other keys then do nothing, are only tested.*
- **The next day (rule 14).** Going on to the next day, at the same level or another, leaves you with no hint, question asked, answer, pin, crossing, undo history or room from the last. *That you're dealt the same day whatever you did is only tested.*

### What's checked as it runs
Days are made up at random, and each is thrown away unless its remarks are true and a search finds that it can be solved without luck. It's proved that no day skips that check, and that the search says yes exactly when the questions are enough, whatever their answers are. With fewer questions than usual, answers are added until the same search says yes.

That no two guests have the same bag is a condition on the type that holds them. Wherever the compiler can't prove it, it's checked as the value is made.
