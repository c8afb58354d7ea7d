# Reviews

## 2027-01-08, of b68676b

**No bug found.**

### For the owner to decide

1. **A save that can't be read gives way to a new game, without a word.** Set `enough-type-game` in local storage to `{"book":5,"moves":[{"cast":0}`, and reload. The page opens book 1377 on turn 1 and says nothing, though README.md says that a save must never silently turn into a different game. Likewise, a saved move that isn't allowed is skipped without notice, and the later moves then fall on other turns. A test asks for this, and I found no way to get such a save by playing. Should the player be told?
2. **"Almost none to come" isn't what the ticket asked for.** In book 1377, stock up and wait until turn 22. Crane's figure rounds to 0, for which the ticket says "none to come". This is the question at the top of README.md, and it's still open.
3. **Waiting for a seal, the advisor passes up free coins.** Once a commission can't be finished, she waits for her best page's seal even if another page could be printed meanwhile. With the save below, she waits on turns 21 and 22, lets page 12 go late, and closes on 264. Printing page 12 on turn 21 and then following her closes on 279, with the same seal. README.md allows this, and you've said that she needn't plan ahead.

       {"book":3778,"kind":"commission","moves":[{"cast":2},{"cast":3},"wait",{"cast":3},"wait",{"cast":1},{"cast":3},{"carve":1},{"carve":3},{"print":1},{"cast":2},"wait",{"carve":4},{"cast":0},"wait",{"print":4},{"cast":0},"wait",{"cast":2},{"print":2},{"print":5},{"carve":3},{"print":3},{"print":6},{"cast":3},{"print":8},{"print":7},{"print":10},"wait",{"print":11}]}

4. **She can lose money in a commission too.** README.md gives only the ordinary figure. From the start, she closes below 150 in 52 of the 9,999 commissions, and on 36 in book 9142.
5. **A run of quick clicks makes one move.** Five on "Wait a turn", without moving the pointer, pass one turn. That's the guard against double clicks, which neither README.md nor "How to play" mentions.

### What I tried

- **Whole games.** I played 176 games of both kinds on the released site in Chromium, mixing her advice with careless moves, Undo and reloads. At each of about 7,500 steps, a separate model checked the purse, the desk, each page's button, countdown and due line, the type case and what's to come. It also checked each ending's statement, seals and purchases, and the table where every page had been seen. Nothing differed.
- **The advisor.** She played all 9,999 books in both kinds without a panic. README.md's "41 of the 9,999" is right, and its average of 400 is 400.87. From about 137,000 positions in an unfinished book's last three turns, she never closed below waiting, or below printing any one page.
- **Saves and input.** I tried two tabs on one game, full and cleared storage, five damaged saves, 16 odd book numbers, double clicks, Enter and touch. Full storage is reported to the player.
- **Layout.** I measured seven states, including an all-wood book in debt and her best commission, at 15 widths from 320 to 1920 pixels, and looked at pictures of four. Nothing was cut off.
- **What's called proved.** In a copy, three slips passed `stet prove`: a Carve button that promises a seal's pay, a count of pages left that never passes 3, and a seal's countdown that ignores the page's due turn. The committed code has none of them. README.md now says that those parts are only tested.
