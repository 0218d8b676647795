# Notes

## Open questions about the spec
None.

## Rules that must always hold
1. Each bag is in exactly one guest's hands at a time, and changes hands only among guests who meet.
2. Witnesses never lie, whether they make a remark or answer a question.
3. Unless I choose pencil, the ledger shows exactly what could be so, given what I've heard: it never crosses out the truth, and never keeps what the clues rule out. In pencil or not, it never gives away what I haven't heard.
4. Every day can be solved without luck: the remarks, and the answers to no more questions than I'm allowed, leave just one final assignment. Those answers count among the spec's "available clues".
5. I get the questions I was promised, and none is spent on something that I already know. Their number never changes who meets or what really happened, and adds no clue unless it's below the level's usual number.
6. A pin is only my guess. It never changes the evidence, or what really happened.
7. I win if, and only if, I send every owner to the room where their bag really is.
8. In pencil, the bags in the cells depend only on who met and on my crossings, and crossings never change the evidence or the truth.
9. While the clues justify all my crossings, every cell has every bag that could be there.
10. The clues that a hint names are ones I've heard, and are enough by themselves to rule its bag out.
11. I never get three stars after asking more questions than the level's usual number.
12. The desk marks a room exactly when its cell in my ledger lacks the owner's bag. So the marks tell me nothing that my ledger doesn't, and without pencil they never mark the right room.
13. Being asked whether to give up, and saying no, changes nothing.
14. Nothing that I do during one day counts for or against me on the next.

## Other rules
These are the ones that neither SPEC.md nor README.md gives.
- At least three bags end the day astray.
- The verdict says that an owner had their bag all along only if it never left them.
- The answers that the staff give unasked are the same each time for a day, a level and a number of questions. Where they can, they leave all my questions needed.

## Other rules in pencil
- The offer of a question lists everyone in the mix-up.
- A crossing stays, in lower case, even once an earlier one keeps its bag from reaching the cell. It can still be restored, and still counts for hints and the verdict. A mix-up's cell with no bag left shows its crossings before its "?".
- u doesn't move the cursor. A refused crossing, or x with nothing crossed out, isn't a change for it to undo.
- Between bags that a hint or the verdict could name, ties go to the earliest scene, then the leftmost guest, then the first letter.
- A hint names clues in the order of the day. An answer goes by the guest who was asked about, as in "9:15 Dev (answer)", since a remark may have the same time and guest.
- The verdict names a wrong crossing after a loss as well as a win, and it costs no star.
