# Reviews

## 2027-01-08, of b68676b

**No bug found.**

### For the owner to decide

1. **A save that can't be read gives way to a new game, without a word.** Set `enough-type-game` in local storage to `{"book":5,"moves":[{"cast":0}`, and reload. The page opens book 1377 on turn 1 and says nothing, though README.md says that a save must never silently turn into a different game. Likewise, a saved move that isn't allowed is skipped without notice, and the later moves then fall on other turns. A test asks for this, and I found no way to get such a save by playing. Should the player be told?
2. **"Almost none to come" isn't what the ticket asked for.** In book 1377, stock up and wait until turn 22. Crane's figure rounds to 0, for which the ticket says "none to come". This is the question at the top of README.md, and it's still open.
3. **Waiting for a seal, the advisor passes up free coins.** Once a commission can't be finished, she waits for her best page's seal even if another page could be printed meanwhile. With the save below, she waits on turns 21 and 22, lets page 12 go late, and closes on 264. Printing page 12 on turn 21 and then following her closes on 279, with the same seal. README.md allows this, and you've said that she needn't plan ahead.

       {"book":3778,"kind":"commission","moves":[{"cast":2},{"cast":3},"wait",{"cast":3},"wait",{"cast":1},{"cast":3},{"carve":1},{"carve":3},{"print":1},{"cast":2},"wait",{"carve":4},{"cast":0},"wait",{"print":4},{"cast":0},"wait",{"cast":2},{"print":2},{"print":5},{"carve":3},{"print":3},{"print":6},{"cast":3},{"print":8},{"print":7},{"print":10},"wait",{"print":11}]}

4. **She can lose money in a commission too.** README.md gives only the ordinary figure. From the start, she closes below 150 in 52 of the 9,999 commissions, and on 36 in book 9142.
5. **A run of quick clicks makes one move.** Five on "Wait a turn", without moving the pointer, pass one turn. That's the guard against double clicks, which neither README.md nor "How to play" mentions.

### What I tried

- **Whole games.** I played 176 games of both kinds on the released site in Chromium, mixing her advice with careless moves, Undo and reloads. At each of about 7,500 steps, a separate model checked the purse, the desk, each page's button, countdown and due line, the type case and what's to come. It also checked each ending's statement, seals and purchases, and the table where every page had been seen. Nothing differed.
- **The advisor.** She played all 9,999 books in both kinds without a panic. README.md's "41 of the 9,999" is right, and its average of 400 is 400.87. From about 137,000 positions in an unfinished book's last three turns, she never closed below waiting, or below printing any one page.
- **Saves and input.** I tried two tabs on one game, full and cleared storage, five damaged saves, 16 odd book numbers, double clicks, Enter and touch. Full storage is reported to the player.
- **Layout.** I measured seven states, including an all-wood book in debt and her best commission, at 15 widths from 320 to 1920 pixels, and looked at pictures of four. Nothing was cut off.
- **What's called proved.** In a copy, three slips passed `stet prove`: a Carve button that promises a seal's pay, a count of pages left that never passes 3, and a seal's countdown that ignores the page's due turn. The committed code has none of them. README.md now says that those parts are only tested.

## 2027-01-08, of 2b939be

**No bug found.** I looked where the review above didn't, and its five points still stand.

### For the owner to decide

1. **Enter, pressed twice on "New book", gives up the game.** In the middle of a game, Tab to "New book" and press Enter twice. The first opens the dialog with a number filled in, and the second starts that book. The warning shows only between the two, and nothing on the page brings the game back. Holding Enter is safe, and so is a double click or tap. Should giving up a game take a press on "Start"?
2. **With large text, the workshop is wider than a phone.** Set the browser's font size to 24 pixels, on a screen 390 wide, and stock up. The page is 64 pixels too wide, and "Wait a turn" runs out of its panel and past the screen's width. At 20 pixels it fits 390, but is 18 too wide for 360. At the usual 16 it fits down to 320. Does "Nothing may be cut off" cover large text?
3. **On an ordinary book's last page, she can advise a mold that's sure to do worse than waiting.** With the save below, it's turn 22 with two turns to spare, and page 13 says "1 missing, 2 tied up". She tags the 3rd mold +1 and advises it, which closes on 275. Waiting for the type and carving one piece closes on 288. Nothing is left to guess, but you've said that she needn't plan ahead. I met it once in 904 games, and never in a commission.

       {"book":9695,"moves":[{"cast":3},{"cast":2},{"cast":1},{"cast":3},{"cast":3},{"cast":3},{"print":2},{"cast":0},{"print":3},{"cast":3},{"print":4},{"cast":3},{"print":6},{"cast":0},{"carve":7},{"print":5},{"print":1},{"print":7},{"print":9},{"cast":1},{"print":8},{"carve":11},{"print":11},{"print":10},{"print":12},{"print":14},{"print":15},"wait"]}

4. **A screen reader isn't told which symbols a page lacks.** In book 1377, stock up. Page 1 is labeled with all its symbols and "1 missing", and only its ink says that it's the Peak. The player has to work that out from the type case.
5. **On a phone, choosing a purchase can seem to do nothing.** Follow the advisor through the commission of book 1377 at 390 by 664 pixels, and tap turn 18's purchase. The pages that light up, and the line that gives its cost and earnings, are over 200 pixels above the screen.

### What I tried

- **The drawings and her reasons.** I played 904 games of both kinds on the released site in Chromium, mixing her advice with careless moves. At each of about 33,000 steps, a separate model checked the red dots, each page's symbols and inks, the press, the bars, the turn track and her chance for unseen symbols. It also checked about 2,400 reasons for carving, each ending's line for your purse, and what each of 10,470 purchases lights up on the shelf. Nothing differed.
- **The browser against the tests.** Most tests run as native code, and the page as JavaScript. Her closing purse is the same in both for books 9000 to 9999, in both kinds.
- **Keeping a game.** It outlasts quitting the browser, and coming back by Back after another tab has moved. With storage blocked, it plays on and says that it can't save. Killing the browser a second after six moves lost them, as Stet's storage warns that it may, and after ten seconds it lost none.
- **An upgrade.** A game saved by b36278f, from before commissions, opens as it was left. A tab that's still running that release shows a commission as ordinary, but can't save over it. It did save it as ordinary when the old release was the later build, so don't roll back that far.
- **Controls and looks.** I tried Tab, Enter and Space, where the focus goes after a move, double taps, sorting every column of the closing table, high contrast, five font sizes, the "New book" dialog on a phone held sideways, and a processor six times slower.
