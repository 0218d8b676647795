# Reviews

## 2027-01-08, at da97aba: no bug found

### What was tried
- **Whole games.** 1,834 random games in the built program, on an 80 by 24 terminal: every level, with and without pencil, and with the usual number of questions or 1, 2, 3, 4 or 9. A separate solver read the clues off the screen, and checked the ledger after each of about 150,000 moves. It also checked pins, crossings, undo, offers, refusals, about 18,000 hints, the replay, the stars and n. Nothing disagreed or ran off the page. The slowest hint took 0.22 s.
- **Dealing.** 28,000 days at each level, and again with each number of questions below the usual. Every day was dealt, within 0.4 s. A low number always left all its questions needed. The longest hints found for late scenes with four clues were about 160 characters, which fits.
- **Edges.** The day after 999999, a hint on one day and three stars on the next (by n and by l), and bad, missing, signed and repeated options.
- **The terminal.** Resizing from 1 by 1 to 1000 by 300 during a question, pasted text, bad UTF-8, split and unusual key sequences, 30 hints in a burst, signals, a closed terminal and no terminal.

### For the owner to decide
NOTES.md allows each of these, so they aren't bugs, but they could hurt a player.
1. **A question that can't help still costs a star, and the offer doesn't say so.** Start with `--questions 2 --level trainee --day 2` and five Spaces, and ask about Dev at the Beach: "1 possibility". Enter on Ada at the Pool still offers a question. Ask it, and send with 1, 5, 2, 3, 4: two stars, where there'd be three without it. The instructions give the cost. In pencil, the heading doesn't show that the ending is settled.
2. **q throws the day away at once.** Start with `--pencil --level trainee --day 1`, and press Space, c and q. It doesn't ask, and nothing is saved. On most keyboards q is next to a, which crosses out a bag, so one slip loses all the crossings.
3. **A poor question can leave a guess,** though SPEC.md says that the clues leave one ending. Start with `--level trainee --day 1` and five Spaces, and ask about Ada at the Pool: "2 possibilities, 0 questions". The owner has already ruled that answers count as available clues, and `--questions` now softens it.

### What README.md calls proved
Each of these slips was put into a scratch copy, and left all 147 claims proved. The committed program has none of them. README.md now says where those proofs stop.

| Slip | Rule | Caught by `stet test`? |
|-|-|-|
| After n, the last day's hints still cost the third star | 12 | No: all 151 tests pass |
| u undoes two changes | 8 | Yes |
| With `--questions`, n and the welcome screen deal a different day | 11 | Yes |

## 2027-01-08, at 4f1f3a6: one small bug

### The bug
**The verdict counts two different hints as one.** The stars are right, and only the number is wrong.

Start with `--pencil --level trainee --day 1`.
1. Press Space, c, Right, Right, a, Space, a, e and three Spaces.
2. Press h: "You've crossed out E for Ada here, but the clues don't rule it out."
3. Restore it with e. Press Right three times, Enter and y, to ask about Dev at Breakfast.
4. Press h: "Ada can't have E here. That follows from 1 clue: 9:15 Dev (answer)."
5. Press s, 2, 5, 3, 1, 4 and Enter.

- **The right answer** is "with 2 hints from the night porter". NOTES.md doesn't say how hints are counted, and it's fair that a repeated hint counts once. But the second here is no repeat: it gives the opposite advice, from a new clue, and either hint alone would cost the third star.
- **The program says** "★★☆ Five bags home, with 1 hint from the night porter."

### What was tried
- **Against earlier versions.** 900 random days without `--questions`, played with the same keys in this build and an older one: 600 against 8af77ed, from before `--questions`, and 300 against b4a488c, from before pencil. All 40,500 screens had the same text, and the verdicts had from no stars to three.
- **Pencil hints to the end.** About 9,500 hints on 233 manager days, with 1, 3 or 9 questions. With 9, questions were first asked wherever they were offered, from the morning on or from the evening back. Each finished ledger matched the one without pencil. Hints of seven clues fit the page.
- **The slowest hint.** A search of 3,396 manager days, with up to nine answers each, for the hints that take the most work. The worst took under 0.3 s. The slowest seen anywhere, on day 20483, took 0.35 s, or 0.6 s with every core busy.
- **A shell, in tmux.** Ctrl-Z, `bg` and `fg` during a day, starting in the background, pipes in and out, a closed standard error, `NO_COLOR`, the C locale and other values of `TERM`. The day survived being suspended, and the terminal's settings were put back.
- **Other things.** The Linux console's function keys, the keypad, Ctrl with a letter, capitals, a terminal that reports no size, an undo history of 5,000 changes (6 ms a key, and 11 MB), and leaving the desk and coming back.

### For the owner to decide
Neither breaks a rule, but both could trip a player up.
1. **The desk keeps rooms that a later answer has ruled out, and doesn't mark them.** Start with `--level trainee --day 1` and five Spaces. Press s, 4, 5, 3, 1, 2 and Esc, and ask about Dev at Breakfast: "Only one ending is left. Press s to send the owners to their bags." Now s and Enter lose the day. The old rooms are in plain sight, but a pin that's ruled out would have been removed, with a message.
2. **Caps Lock leaves the game half working.** A to E work as capitals, but Y, N, H, S and Q do nothing, and there's no message.
