# Enough Type for the Page

A drafting game about stocking a print shop, inspired by early Korean metal printing. You have 24 turns and 150 coins to print a book of 15 pages, of which you've seen only a sample. At the end, a shelf shows your pages and which purchases earned their metal, and the advisor plays the same book to give you a score to beat.

It's a web page of HTML and SVG, written in Stet. Stet's pages are experimental, and this one has been tried only in Chromium.

    stet run --watch    # serves the page, and needs Node 22.15 or later
    stet test           # runs the tests, and with --scripts, measures large text too
    stet prove          # proves the claims
    stet release        # writes the site to site/dist

## How to play

For six turns you only stock up, and pouring a mold ends the turn. After that, up to three pages wait on the desk, and on each turn you can:

1. **Pour** one of four molds, at 5 coins a piece.
2. **Carve** in wood whatever a page lacks, at 4 coins a piece. This can put you in debt, which pouring can't.
3. **Print** one page, or **wait**. Either ends the turn. A symbol pays 3 coins in bronze and nothing in wood, and a whole book pays 20 more.

Point at a mold, or Tab to it, to see where its pieces would go. A compartment of the type case lights up its symbol in the same way. Ask the advisor if you want her appraisal. Undo takes back this turn's pouring and carving. A run of quick clicks makes one move. The game is saved in the browser, and a book's number always gives the same pages and molds, so a friend can try yours.

While "New book" warns that it gives up a game, only pressing "Start" itself does so. With no game to lose, Enter in the number starts the book too.

At the end, choose a purchase to light up what it printed. A line opens under its row, with its cost, its earnings and those pages, lowest first, and the page scrolls as far as it takes to show both the purchase and the line.

### Screens and large text

With the browser's font size at up to 24 pixels, on a screen 360 wide or more, nothing is cut off or overlaps, and the page doesn't scroll sideways. That goes for both kinds of game, the ending and the dialogs. The text stays large, and the panels fold to make room. At the usual 16 pixels, the page fits 320.

### A damaged save

The page opens what it can, and says so under the title, to a screen reader too.

| The save | What opens | The notice |
|-|-|-|
| can't be read | turn 1 of book 1377 | "Your saved game couldn't be read, so this is a new one." |
| has moves that aren't allowed | the game without them | "Some moves in your saved game weren't allowed, and were left out." |
| has a name that the game doesn't know, as when "moves" is misspelled | the game without that part | "Part of your saved game couldn't be read, and was left out." |

The notice outlasts a reload, and goes for good at your next move, Undo or new book. A sound save, or none, never brings one. A tab that already has a game keeps it if the save turns unreadable, and saves it again at your next move.

### What's to come

In both kinds of game, each compartment of the type case says how many of its symbol the advisor expects on the pages to come, as in "24 to come", whether or not you've asked her advice.

    figure = her share × pages to come × average length of a page

- Her **share** is the symbol's sightings plus a half, out of all the sightings plus six.
- The **pages to come** are those that haven't reached the desk, but no more than the turns left after this one. So there are 15 while you stock up, and none on turn 24.
- The **average length** is that of the pages that she has counted, including the sample.

Only the answer is rounded, to the nearest whole number, and a half goes up. On turn 1 of book 1377 she has seen 7 Rains among 25 symbols on 3 pages, so Rain has 7.5/31 × 15 × 25/3, or 30 to come.

It never says "0 to come". Once no page is to come, it says "none to come". Until then, a figure that rounds to 0 says "almost none to come", because she leaves some chance for every symbol, and a flat "none" would rule one out.

### A commission

That's an ordinary game, which is what a first visit opens. "New book" also offers a commission, and so does an ordinary game's ending. A number gives the same pages and molds in both kinds, and the kind is saved with the game.

In a commission, a page is **due** three turns after its first turn on the desk, or on turn 24 if that's sooner. After that it's **late**, but it stays on the desk, and still counts toward the bonus. A symbol in bronze pays:

| Coins | On a page that's |
|-|-|
| 5 | **sealed**, which is on time and all bronze |
| 3 | on time, with some wood |
| 1 | late |

Wood still pays nothing, and the other prices and rules are the same. Each page says when it's due, and whether your bronze can seal it by then if nothing else is printed. The foundry's red dots also mark pieces that would replace wood on a page that isn't late. The shelf credits a piece with the 5, 3 or 1 that each of its pages paid, and the score to beat is the advisor's in the same commission.

## Where the brief was open

- "For two turns" means the next two. Type that prints on turn 7 is free again on turn 10.
- Type that would be free only after turn 24 is too late. A page counts its places as missing, the type case shows "–" for it, and the press says "Not back in time". Nor does the foundry promise molds after turn 24.
- Wood stays in the shop, and is tied up and returned like bronze.
- A book that's all wood keeps its bonus.
- A purchase has earned its metal if its pieces were paid at least what they cost. The carving that they saved isn't counted, so that the shelf adds up to the purse. The advisor's tags count it while the book can be finished, so a mold tagged +4 can show −4 on the shelf, and she and the shelf each say which they mean.
- Pages take bronze before wood, and the oldest free bronze first.
- The closing chart has a labeled gridline at every 150 coins, from 0 up to the highest purse on it, whether that's yours or hers.
- The sample is three extra pages, written with the same frequencies as the rest. They aren't printed.
- The advisor adds half a sighting to each of the twelve symbols. Her appraisals are rough, and she can be beaten.
- She doesn't plan ahead, and needn't. So she can lose money, above all when she takes over a poorly stocked shop. Even from the start, she closes below 150 in 41 of the 9,999 ordinary books, and in 52 commissions.
- Until turn 24 she works to finish the book if she can, whatever the wood costs, and picks the page that loses least to wood, counting lost pay as well as carving. While the book can be finished, her tags count the carving that a mold would save. Once it can't, they count only its pay, and she prints what pays best.
- With one page left, in either kind of game, a tag is what its mold adds to printing that page on its best turn, less its price, and she waits if returning type would make the page bring more. So following her never closes lower than printing that page on its best turn without pouring.
- On turn 24, following her never leaves you poorer than just waiting, and on a tie she prints. So she passes over even a mold with a good tag, if the last page would still lose money.
- A save must never silently turn into a different game. It's a kind of game, a book's number and a list of moves, so a change to a price, a rule of play or the way that books are made has to keep the old rules for it, or tell the player. Tests in journal.tests pin one saved game of each kind, and have to stay. A save that names no kind is ordinary, and an ordinary game is still saved that way.

In a commission:

- A page that a print brings has its first turn on the desk on the turn after that print.
- Only printed pages are marked "Late" on the shelf, or counted in the statement. The rest are "Not printed".
- A tag counts what its mold adds to the one page on the desk that it helps most, printed on that page's best turn, or once the book can't be finished, what it adds to the best pay on the desk. For pages to come, she hopes for seals, and counts 5 a symbol. Saved carving counts as it does in an ordinary game.
- While the book can be finished, she picks the page whose pay would gain least by waiting, rather than the one that loses least to wood. She spends a spare turn only if type that's coming back would make that page bring more, and never in the hope of a mold. So she may carve with turns to spare, and says why.
- Once it can't be finished, she prints what pays best, unless that page's seal is on its way. She may wait for that seal even while another page could print.
- She averages 400 over books 1 to 200.

## A known limit

A screen reader isn't told which symbols a page lacks. It gets the page's symbols and how many are missing, and only the ink says which.

## The rules that it keeps

### Proved

The proofs are about the rules, and assume that the code doesn't panic or overflow. What the screen shows, which move a button makes, Undo, and rebuilding the game from its save are only tested.

**Type** (shop.stet, game.stet and marks.stet)

- **A page prints exactly when every symbol has its own free piece, counting repeats.** Each printed symbol has a piece that bears it, and no piece stands in two places. A page takes bronze before wood, and the oldest first.
- **Tied-up type always returns on schedule.** A piece is away for the two turns after it prints, and free at the start of the third. No move loses a piece, rewrites a print or skips a turn.
- Pouring adds exactly the chosen mold's pieces, and carving exactly those that the chosen page is short of. No other move adds any.
- A page on the desk never counts down to type that's back only after turn 24. That the page counts that type as missing, and that the type case and the press agree, is only tested.

**Turns** (game.stet)

- A game starts on turn 1, with no type.
- The page that's printed is the one you asked for, from the desk, and its type is tied up from that turn. No page is printed twice.
- Printing and waiting end the turn. Pouring ends only turns 1 to 6, and carving ends none.
- Three pages arrive on turn 7, and then one for each that's printed. The desk holds those that have arrived and aren't printed.
- Until the game is over, you can pour one mold a turn if you can pay for it, carve for any page on the desk that's short, and always wait. A refused move changes nothing. The game is over when every page is printed, or turn 24 has ended.

**Due turns and seals** (game.stet and marks.stet)

- In a commission, a page is due three turns after its first on the desk, or on turn 24 if that's sooner. **That turn never moves,** and no move changes the kind of game.
- **A page is sealed exactly when it's printed all in bronze by its due turn,** and late exactly when it's printed after.
- In an ordinary game, no page is due, sealed or late.
- A countdown to a seal never runs past the due turn that it's given. That it's given the page's own due turn, that the bronze really comes, and the count of what a seal needs are only tested.

**Money** (accounts.stet and game.stet)

- **Pouring never puts you in debt,** and costs 5 coins a piece.
- **Wood always costs, and never earns.** Carving takes 4 coins a piece. A symbol in bronze pays 5 on a sealed page, 1 on a late one and otherwise 3, and one in wood pays nothing. The fifteenth page brings the bonus of 20, even if it's all wood. Waiting is free.
- Carving charges for just the pieces that a page is short of, and a page that's ready pays just what it quotes, including any bonus. The pay that a page quotes before it's carved for, as in "then +18", is only tested.
- **The shelf's purchases account for the purse,** which is 150, plus their profits and any bonus, less the wood. Each turn's bronze is listed once, and each piece is credited with just the pages that it printed, at the rate that each paid. A purchase has earned its metal exactly when its pay covers its price.
- A purchase's pages are just those that its pieces printed, lowest first. The wording of its line, and that it's on the screen, are only tested.
- The counts and coins for sealed, late and other pages are those of the pages that were printed, and the coins add up to all that the pages paid. Which of those lines the statement shows is only tested.

**The advisor** (game.stet, forecast.stet and advisor.stet)

- **She appraises from a count of exactly the pages that you've seen:** the sample, the printed pages and the desk. She never tries out moves to see the pages that they'd bring, and the rest of the book is hidden until the game is over. The figures on her tags are only tested.
- **She leaves some chance for every symbol,** seen or not. Its share is its sightings plus a half, out of all the sightings plus six, to within rounding.
- **A symbol that she has seen more often gets a larger share,** and equal sightings get equal shares. That's proved for up to a million sightings, and a game has at most 216.
- The pages to come are those that haven't reached the desk, but no more than the turns left after this one. **None is counted that couldn't arrive by turn 24.**
- Her figure for a symbol is exactly the sum under "What's to come", with a half rounded up. She says "none to come" exactly when no page is to come, and otherwise "almost none to come" for a figure of 0. That the type case puts the right sightings and pages into the sum is only tested.
- On turn 24, or once the book can't be finished, she never advises a carving that costs more than the pay that its page quotes. The count of pages left, which tells her whether the book can be finished, is only tested.
- With one page left, she never advises printing it or carving for it if, one or two turns later and by turn 24, it would quote more pay after the cost of its wood. That she does then print it, and that following her closes no lower than its best turn, are only tested.
- On turn 24, she advises a mold only if some page on the desk would then quote enough pay to cover the mold and any wood that the page still needs. That following her on that turn never leaves you poorer than waiting is only tested.

A book is also proved to have 3 sample pages, 15 numbered pages and 24 offers, and "another book" is never the one that's open. That last proof relies on Stet's experimental model of a page's state.

### Only tested

- **The advisor:** her appraisals and play, that her shares add up to one, the total that she quotes for unseen symbols, that her advice can always be followed, and that changing unseen pages or later offers changes none of it. The last two are tried on every turn of generated games. Her tags and her play for a book's last page are compared with printing it on each turn that's left. Her play in an unfinished book's last three turns is compared with what the moves really bring. So are the page that she picks, her reason for carving, and her play from any point in turn 24, where she has to print a last page that breaks even. All of that is tried in both kinds of game, except that in a commission the page that she picks is checked only in examples. There she also has to average at least 345 over books 1 to 200, and while the book can be finished, carving for her page mustn't turn her to another.
- **The money:** that carving leaves a page's promised pay as it was, and the chart's history of the purse.
- **That no stray key gives up a game,** which is tried with generated keys in the "New book" dialog.
- **That a notice shows exactly when a save is damaged,** which is tried on generated saves that are intact, cut short, misspelled or have a refused move. Damage that leaves another sound save, such as a changed digit, can't be noticed.
- **The limits for screens and large text.** test/large_text.mjs measures the words, controls and pictures of eleven scenes in both kinds, on 25 screens. It drives Chromium itself, since a page test can't set the font size, and it sees only the fonts that the machine has.
- What's on a book's pages and molds, the countdowns on tied-up type, the red dots, saving, Undo, and that Tab lights up what a pointer does.
- **Everything that's drawn.** The page tests read figures and drawings back from games of book 1377. They follow the advisor's count and what's to come through a whole game, add up a full shelf, and compare each page's button with the purse. They read the chart's gridlines in three books, and measure the type case and the due lines on a phone. In 20 other books, what the last four turns promise is compared with what waiting brings. In generated commissions, the words of each page's due line are compared with what waiting and printing bring.

The shop is also compared with a plain model on generated moves, and so are whole games of both kinds, with their money, due turns and seals. After each move of generated games, the pages to come are compared with those that arrive if a page is printed on every turn.

### Checked as it runs

A book's number has to be from 1 to 9999, whether it's typed or saved. A save is replayed through the rules, which skip any move that isn't allowed, with a notice. A click changes the save only if that's the game on the screen, so in a tab that has missed another's moves, it only catches up. `Game.new` requires at most 15 pages, numbered in order, which only a book that's written by hand could fail. The same goes for the sum of what's to come, which requires that she has counted a page.

## The code

It's all in site/src.

- **The rules** have no vars or views: symbols, book, terms, shop, accounts, game, marks, forecast, advisor and journal.
- **The state** is in session, apart from what's lit up and which controls are open.
- **The views** start at app, and most have a style sheet beside them.

The page uses Stet's look, its dialogs and extra/data_table. It leaves out extra/undo, since Undo only drops the last move that was made. It also leaves out tooltips and toasts, since prices and results are always on the screen and a damaged save's notice has to stay, and shortcuts, since a turn has only a few buttons, which Tab reaches.
