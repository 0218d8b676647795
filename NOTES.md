# Notes

## Open questions about the spec
None.

## Rules that must always hold
1. Each bag is in exactly one guest's hands at a time, and changes hands only among guests who meet.
2. Witnesses never lie, whether they make a remark or answer a question.
3. Unless I choose pencil, the ledger shows exactly what could be so, given what I've heard: it never crosses out the truth, and never keeps what the clues rule out. In pencil or not, it never gives away what I haven't heard.
4. Every day can be solved without luck: the remarks, and the answers to no more questions than I'm allowed, leave just one final assignment.
5. I get the questions I was promised, and none is spent on something that I already know.
6. A pin is only my guess. It never changes the evidence, or what really happened.
7. I win if, and only if, I send every owner to the room where their bag really is.
8. In pencil, the bags in the cells depend only on who met and on my crossings, and crossings never change the evidence or the truth.
9. While the clues justify all my crossings, every cell has every bag that could be there.
10. The clues that a hint names are ones I've heard, and are enough by themselves to rule its bag out.
11. Without `--questions`, I get the level's usual number, and the day has no clue added. With it, who meets and what really happened are the same.
12. I never get three stars after asking more questions than the level's usual number.
13. The desk's marks tell me nothing that my ledger doesn't, and without pencil they never mark the right room.
14. Being asked whether to give up, and saying no, changes nothing.
15. Nothing that I do during one day counts for or against me on the next.

## Other rules
- The guests in a mix-up, two or three of them, each leave with one bag, which may be the one they came with.
- At least three bags end the day astray. An owner may still have their own, and is then sent to their own room. The verdict says that they had it all along only if it never left them.
- Answers count among the spec's "available clues", so a player who wastes her questions may have to guess.
- A question can be asked about any scene that has been heard, even before the day is over. Hints and the desk wait until it is.
- A pin that the clues or the other pins rule out is refused. When a new clue disproves pins they're taken out, and of two that clash, the older stays.
- The desk won't send anyone until all five owners have different rooms. Sending them is final.
- The desk puts "ruled out" after an owner's room exactly when that room's "Could have" cell lacks their bag. A bag that my pins put in lower case is still there, and in pencil only my own ledger counts. A marked room stays chosen, and Enter still sends its owner.
- A win earns three stars, or two if a hint pointed to a question or to a bag or I asked an extra question, or one if the clues still left another ending.
- The verdict counts each different piece of advice as one hint: to ask this question, to cross out this bag in this cell, or to restore this bag in this cell. The same advice again that day adds nothing, even if it names other clues.
- `--questions` gives me 1 to 9 questions each day, at every level, and lasts through n and l. Unused ones cost nothing, and don't carry over.
- An extra question is one that I ask beyond the level's usual number, even once the ending is settled. Only the verdict on a win by deduction counts them.
- The offer of an extra question adds "An extra question rules out three stars.", in pencil too, and even if that star is already lost. Without pencil, once the day is heard and one ending is left, any offer adds "The ending is already settled."
- With fewer questions than usual, I get exactly the number that I chose, and the staff give answers unasked until mine are enough. Those are heard with their scenes, read like any other answer, and cost no question and no star. They're the same each time for a day, a level and a number, and where they can they leave all my questions needed.
- Days are numbered from 1 to 999999, and the first follows the last.
- From the first mix-up that I hear until the verdict, q asks "Give up this day?", in place of the screen that I was on. Then y quits, n or Esc puts me back, and other keys do nothing. At any other time q quits at once, and Ctrl-C always does.
- In a window that's too small, the game waits, and only q and Ctrl-C work. Both quit at once, even if I was being asked whether to give up.

## Other rules in pencil
- The choice lasts through n and l, and can't change during a day. The day is the same either way.
- Before the verdict, only a hint counts the endings or says that they're settled. The offer of a question lists everyone in the mix-up.
- The ledger is drawn as it is without pencil, so a line down a column stands for the bags of the cell above.
- A crossing is refused only if the guest has had no mix-up by then, or the cell doesn't have that bag.
- A crossing stays, in lower case, even once an earlier one keeps its bag from reaching the cell. It can still be restored, and still counts for hints and the verdict. A mix-up's cell with no bag left shows its crossings and then "?".
- u undoes changes to the crossings, back to the start of the day, and doesn't move the cursor. A refused crossing, or x with nothing crossed out, isn't a change.
- Between bags that a hint or the verdict could name, ties go to the earliest scene, then the leftmost guest, then the first letter.
- A hint names clues in the order of the day. An answer goes by the guest who was asked about, as in "9:15 Dev (answer)", since a remark may have the same time and guest.
- The verdict names a wrong crossing after a loss as well as a win, and it costs no star.
