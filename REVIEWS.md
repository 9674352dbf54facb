# Reviews

## 2027-01-09, at 799b591

I found no bug.

### What I tried
- In the built program, on a terminal: journeys and `u` (twice, after a step or a question, with the new acquaintance summoned and then dismissed, and under the question about quitting), a paste, Ctrl-Z and `fg`, Ctrl-C, bad case numbers, no terminal, play at 70 by 20, and resizing down to 1 by 1 during the trial.
- In all 999 cases, at 80 by 24: the winning trial, page by page, and its solution; ale for everyone who has five statements, which is the most; and a search that follows leads, with each row of the notebook then read. No words were cut off, and no lead's words were given away.
- In all 999 cases, up to 600 random moves at sizes from 3 by 2 to 200 by 60, and then the trial. Nothing panicked, each `u` that worked gave back just the square and time of setting out, and each other `u` left the game as it was.

### For the owner to decide
Both are gaps that NOTES.md names.
1. **A doubled Enter in "Where to?" can't be taken back.** In case 9, press Left four times, `g`, and Enter twice. The first Enter goes to Brother Bede (6:24), and the second at once asks him about the selected claim (6:54). Back in his list, `u` says "There is no journey that you can still take back." The ticket names only a step as ending the chance, and this is much like the slip that it's meant to mend. It's the first open question in NOTES.md.
2. **`u` forgets a first meeting.** In case 9, press Left four times, go to Cuthbert and press `u`. Summoning him is then refused with "You can't summon someone whom you haven't met." If he was summoned first, `u` is refused until he's dismissed. The ticket says that `u` costs nothing, and has neither rule. It's the second open question in NOTES.md.

The other two limits that README.md gives are as you've already decided: the scripted advocate loses 80 of the 999 cases, such as 4, 37 and 68, and a terminal smaller than 80 by 24 cuts off some text.

## 2027-01-09, at 5a9341c

I found no bug. I looked where the review above didn't: at lost and doubtful trials, at whether the screens tell the truth, and at odd terminals.

### What I tried
- A whole game of each of the 999 cases, by keys at 80 by 24, with the screens compared against a throwaway model of the rules that has its own judge and its own search for journeys. That covered the clock and purse, who shows on the map, the rows of "Where to?" and their order, about 31,000 answers, ale, the notebook's marks and forecast, and the witnesses' tallies. They all agreed, and a slip that I planted in a copy was caught.
- The trial of each of those games (759 guilty, 234 not proven, 6 innocent), page by page, and going back from each ruling. The testimony was whole, the right remarks were set aside, and the judge accepted or defeated a claim only on rulings that he had already made aloud. A retry or the next case then began afresh. No two numbers give the same case.
- In the built program: SIGHUP, SIGTERM, SIGINT and SIGQUIT, closing the window, redirected input or output, terminals of 0 by 0 and 1000 by 500, `TERM=dumb`, `NO_COLOR`, the C locale, a terminal's replies, function keys, bad UTF-8, 400 keys at once, doubled keys at bed, night and the verdict, and the case after 999. Nothing hung, stray input cost no time, and the terminal was put back after each signal.

### For the owner to decide
The two questions about `u` above are still open. There is one more, which is small, and breaks no rule.
1. **A doubled Enter on the third night can dismiss a witness.** In case 9, summon Cuthbert from the list of witnesses, go to bed three times, and press Enter twice at "Night falls on day 3". The first opens the list with him still selected, and the second dismisses him. The list and "Begin the trial?" both show it, and he can be summoned again for nothing.
