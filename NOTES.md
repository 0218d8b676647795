# Notes

## Open questions about the spec
- **Do "the available clues" include the answers to questions?** Taken as yes, or there would be nothing to ask. The remarks leave several endings, and the right questions leave one. A player who wastes her questions may have to guess.
- **Who does the crossing out?** Taken as the game, which is said to track who could be holding what. The player's puzzle is to see which few questions settle the evening.

## Rules that must always hold
1. Each bag is in exactly one guest's hands at a time, and changes hands only among guests who meet.
2. Witnesses never lie, whether they make a remark or answer a question.
3. The ledger shows exactly what could be so, given what I've heard. It never crosses out the truth, never keeps what the clues rule out, and never gives away what I haven't heard.
4. Every day can be solved without luck: the remarks, and no more questions than I'm allowed, leave just one final assignment.
5. I get the questions I was promised, and none is spent on something that I already know.
6. A pin is only my guess. It never changes the evidence, or what really happened.
7. I win if, and only if, I send every owner to the room where their bag really is.

## Other rules
- The guests in a mix-up, two or three of them, each leave with one bag, which may be the one they came with.
- At least three bags end the day astray. An owner may still have their own, and is then sent to their own room. The verdict says that they had it all along only if it never left them.
- A question can be asked about any scene that has been heard, even before the day is over. Hints and the desk wait until it is.
- A pin that the clues or the other pins rule out is refused. When a new clue disproves pins they're taken out, and of two that clash, the older stays.
- The desk won't send anyone until all five owners have different rooms. Sending them is final.
- A win earns three stars, or two if a hint pointed to a question, or one if the clues still left another ending.
- Days are numbered from 1 to 999999, and the first follows the last. Quitting doesn't ask first.
- In a window that's too small, the game waits, and only q and Ctrl-C work.
