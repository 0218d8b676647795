# Reviews

## 2027-01-08, at da97aba: no bug found

### What was tried
- **Whole games.** 1,834 random games in the built program, on an 80 by 24 terminal: every level, with and without pencil, and with the usual number of questions or 1, 2, 3, 4 or 9. A separate solver read the clues off the screen, and checked the ledger after each of about 150,000 moves. It also checked pins, crossings, undo, offers, refusals, about 18,000 hints, the replay, the stars and n. Nothing disagreed or ran off the page. The slowest hint took 0.22 s.
- **Dealing.** 28,000 days at each level, and again with each number of questions below the usual. Every day was dealt, within 0.4 s. A low number always left all its questions needed. The longest hints found for late scenes with four clues were about 160 characters, which fits.
- **Edges.** The day after 999999, a hint on one day and three stars on the next (by n and by l), and bad, missing, signed and repeated options.
- **The terminal.** Resizing from 1 by 1 to 1000 by 300 during a question, pasted text, bad UTF-8, split and unusual key sequences, 30 hints in a burst, signals, a closed terminal and no terminal.

### For the owner to decide
NOTES.md allows each of these, so they aren't bugs, but they could hurt a player.
1. **A question that can't help still costs a star, and the offer doesn't say so.** Start with `--questions 2 --level trainee --day 2` and five Spaces, and ask about Dev at the Beach: "1 possibility". Enter on Ada at the Pool still offers a question. Ask it, and send with 1, 5, 2, 3, 4: two stars, where there'd be three without it. The instructions give the cost. In pencil, the heading doesn't show that the ending is settled.
2. **q throws the day away at once.** Start with `--pencil --level trainee --day 1`, and press Space, c and q. It doesn't ask, and nothing is saved. On most keyboards q is next to a, which crosses out a bag, so one slip loses all the crossings.
3. **A poor question can leave a guess,** though SPEC.md says that the clues leave one ending. Start with `--level trainee --day 1` and five Spaces, and ask about Ada at the Pool: "2 possibilities, 0 questions". The owner has already ruled that answers count as available clues, and `--questions` now softens it.

### What README.md calls proved
Each of these slips was put into a scratch copy, and left all 147 claims proved. The committed program has none of them. README.md now says where those proofs stop.

| Slip | Rule | Caught by `stet test`? |
|-|-|-|
| After n, the last day's hints still cost the third star | 12 | No: all 151 tests pass |
| u undoes two changes | 8 | Yes |
| With `--questions`, n and the welcome screen deal a different day | 11 | Yes |
