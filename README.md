# Enough Type for the Page

This is a drafting game about stocking a print shop, inspired by early Korean metal printing. You have 24 turns and 150 coins to print a book of 15 pages, of which you've seen only a sample. Common symbols are needed many times over, and one rare symbol can hold up a whole page. At the end, an advisor plays the same book, and her closing purse is the score to beat.

The game is a web page of HTML and SVG, written in Stet. To start it, run this with Node 22.15 or later, and open the address that it prints.

    stet run --watch

## How to play

### Your first page

A first visit opens book 1377. If you've played before, press "New book", type 1377, choose "Ordinary" and press "Start".

1. The desk shows the sample, which is full of Rains, Boats and Gates. In the foundry, click the mold marked **Pour −10**. That buys two Gates, and brings turn 2 with new molds.
2. On turns 2 to 6, click **Pour −15**, **Pour −20**, **Pour −15**, **Pour −20** and **Pour −15**, in that order.
3. It's now turn 7, and you have 55 coins. Three pages have arrived. Page 1 says "1 missing", page 2 says "2 missing", and page 3 says "Ready".
4. Under page 3, click **Print +24**. You have 79 coins, and page 4 arrives. Page 3's type is in the press, which says "Back in 2 turns".

### A turn

You start with no type, and for six turns you only stock up. Three pages reach the desk on turn 7, and each page that you print brings one more for the next turn. You can make these moves:

- **Pour** one of the turn's four molds in bronze, at 5 coins a piece, if you can pay for it. You may pour once a turn, and while you're stocking up, that ends the turn.
- **Carve** in wood whatever a page on the desk lacks, at 4 coins a piece. This can put you in debt, and doesn't end the turn.
- **Print** one page from the desk, which ends the turn. Each symbol pays 3 coins in bronze, and nothing in wood.
- **Wait**, which is free, and ends the turn.

Undo takes back this turn's pouring and carving. The game is over when every page is printed, or turn 24 has ended. A whole book pays a bonus of 20, even if it's all wood.

### Type

A page prints exactly when every symbol has its own free piece, counting repeats. It takes bronze before wood, and the oldest first. Those pieces are then tied up for the next two turns, so type that prints on turn 7 is free again on turn 10. Wood stays in the shop, and comes back like bronze.

Type that would be free only after turn 24 is too late. A page counts its places as missing, the type case shows "–" for it, and the press says "Not back in time". Nor does the foundry promise molds after that turn.

A red dot on a mold marks a piece that a page on the desk is short of. Point at a mold, or Tab to it, to see where its pieces would go. A compartment of the type case lights up its symbol in the same way.

### A commission

So far, this has been an ordinary game. A commission is the other kind, in which pages fall due. "New book" offers one, and so does an ordinary game's ending.

A page is **due** three turns after its first turn on the desk, or on turn 24 if that's sooner. After that it's **late**, but it stays on the desk, and still counts toward the bonus. A symbol in bronze pays:

| Coins | On a page that's |
|-|-|
| 5 | **sealed**, which is on time and all bronze |
| 3 | on time, with some wood |
| 1 | late |

The other prices and rules are the same. Each page says when it's due, and whether your bronze can seal it by then if nothing else is printed. The red dots also mark pieces that would replace wood on a page that isn't late.

### The ending

The ending compares your purse with the advisor's, in the same kind of game. Its chart has a labeled gridline at every 150 coins, from 0 up to the highest purse on it, whether that's yours or hers. A shelf shows your pages. Only printed pages are marked "Late" there, or counted in the statement, and the rest are "Not printed".

Beside the shelf are your purchases. Each piece is credited with what it was paid on each page that it printed, and a purchase has **earned its metal** if that covers its price. The carving that it saved isn't counted, so that the purchases add up to the purse.

Choose a purchase to light up what it printed. A line opens under its row, with its cost, its earnings and those pages, lowest first. The page scrolls as far as it takes to show both the purchase and the line.

## The advisor

The advisor knows only what you do. She has counted the sample, the printed pages and the desk, and the rest of the book is hidden until the game is over. Switch on "Ask her advice" to see her next move, and her tag on each mold.

### What she expects

Whether or not you've asked her, each compartment of the type case says how many of its symbol she expects on the pages to come, as in "24 to come".

    figure = her share × pages to come × average length of a page

- Her **share** is the symbol's sightings plus a half, out of all the sightings plus six. So each of the twelve symbols keeps some chance, seen or not.
- The **pages to come** are those that haven't reached the desk, but no more than the turns left after this one. So there are 15 while you stock up, and none on turn 24.
- The **average length** is that of the pages that she has counted.

Only the answer is rounded, to the nearest whole number, and a half goes up. On turn 1 of book 1377 she has seen 7 Rains among 25 symbols on 3 pages, so Rain has 7.5/31 × 15 × 25/3, or 30 to come. Once no page is to come, a compartment says "none to come". Until then, a figure that rounds to 0 says "almost none to come", since she rules no symbol out.

### How she values a mold

A tag is the profit that she expects from a mold, after its price.

- While the book can be finished, a tag counts the carving that the mold would save, and after that it counts only pay. So a mold tagged +4 can show −4 on the shelf, and she and the shelf each say which they mean.
- In a commission, a tag counts what the mold adds to the one page on the desk that it helps most, printed on that page's best turn. Once the book can't be finished, it counts what the mold adds to the best pay on the desk. For pages to come, she hopes for seals, and counts 5 a symbol.
- With one page left, in either kind of game, a tag counts what the mold adds to printing that page on its best turn.

### How she picks a move

She pours the mold with the best tag that she can, if that's a gain. Otherwise she turns to the desk, and if she'd carve, she says why.

- **While the book can be finished,** she works to finish it, whatever the wood costs. In an ordinary game, she picks the page that loses least to wood, counting lost pay as well as carving, and spends a spare turn before she carves. In a commission, she picks the page whose pay would gain least by waiting. There she spends a spare turn only if returning type would make that page bring more, and never in the hope of a mold, so she may carve with turns to spare.
- **Once it can't be finished,** she prints what pays best, unless that page's seal is on its way. She may wait for that seal even while another page could print.
- **With one page left,** she waits if returning type would make it bring more. So following her never closes lower than printing that page on its best turn without pouring.
- **On turn 24,** she no longer finishes the book at any cost. Following her never leaves you poorer than just waiting, and on a tie she prints. So she passes over even a mold with a good tag, if the last page would still lose money.

Her tags are rough, and she doesn't plan ahead, so she can be beaten. She can also lose money, above all when she takes over a poorly stocked shop. She averages about 400 in the commissions of books 1 to 200, but even from the start, she closes below 150 in 41 of the 9,999 ordinary books, and in 52 commissions.

## Books and saves

A book has a number from 1 to 9999, which always gives the same pages and molds in both kinds of game, so a friend can try yours. Its sample is three extra pages, which are written with the same frequencies as the rest, and aren't printed. "Print another book" never picks the one that's open.

While "New book" warns that it gives up a game, only pressing "Start" itself does so. With no game to lose, Enter in the number starts the book too.

The game is saved in the browser, as its kind, its book's number and a list of moves. An ordinary game's save names no kind. A click changes the save only if that's the game on the screen, so a tab that has missed another's moves only catches up.

A save must never silently turn into a different game. If it's damaged, the page opens what it can, and says so under the title, to a screen reader too.

| The save | What opens | The notice |
|-|-|-|
| can't be read | turn 1 of book 1377 | "Your saved game couldn't be read, so this is a new one." |
| has a name that the game doesn't know, as when "moves" is misspelled | the game without that part | "Part of your saved game couldn't be read, and was left out." |
| has moves that aren't allowed | the game without them | "Some moves in your saved game weren't allowed, and were left out." |

Only the first notice that applies is shown. It outlasts a reload, and goes for good at your next move, Undo or new book. A sound save, or none, never brings one. A tab that already has a game keeps it if the save turns unreadable, and saves it again at your next move.

## Clicks and screens

A run of quick clicks makes one move.

With the browser's font size at up to 24 pixels, on a screen 360 wide or more, nothing is cut off or overlaps, and the page doesn't scroll sideways. That goes for both kinds of game, the ending and the dialogs. The text stays large, and the panels fold to make room. At the usual 16 pixels, the page fits 320.

## Known limits

- Stet's pages are experimental, and this one has been tried only in Chromium.
- A much wider font can break the limits for large text.
- A screen reader isn't told which symbols a page lacks. It gets the page's symbols and how many are missing, and only the ink says which.
- The notice about a damaged save hasn't been tried with a real screen reader.
- Damage that leaves another sound save, such as a changed digit, can't be noticed.

## What's proved

The proofs are about the rules, and assume that the code doesn't panic or overflow. What the screen shows, which move a button makes and all that's in the next section are only tested.

**Type** (shop.stet, game.stet and marks.stet)

- **A page prints exactly when it has its type,** and takes its pieces in the order given above. Each printed symbol has a piece that bears it, and no piece stands in two places.
- **Tied-up type always returns on schedule,** and no move loses a piece or rewrites a print.
- Pouring adds exactly the chosen mold's pieces, and carving exactly those that the chosen page is short of. No other move adds any.
- A page on the desk never counts down to type that's back too late.

**Turns** (game.stet and marks.stet)

- The game starts and ends, the pages arrive, and each move is allowed and ends the turn, just as "A turn" says. No turn is skipped, and a refused move changes nothing.
- The page that's printed is the one that you asked for, and none is printed twice.
- **A page is due, sealed and late exactly when "A commission" says,** and in an ordinary game it's none of those. Its due turn never moves, and no move changes the kind of game.
- A countdown to a seal never runs past the due turn that it's given.

**Money** (accounts.stet, purchases.stet and game.stet)

- Every move costs and pays what the rules above say, including the bonus. So **pouring never puts you in debt,** and **wood always costs, and never earns.** A page that's ready pays just what it quotes.
- **The purchases account for the purse,** which is 150, plus their profits and any bonus, less the wood. Each turn's bronze is listed once, and is credited, judged and given its pages just as "The ending" says.
- The counts and coins for sealed, late and other pages are those of the pages that were printed, and the coins add up to all that the pages paid.

**The advisor** (game.stet, forecast.stet, appraisal.stet and advisor.stet)

- **She appraises from a count of exactly the pages that you've seen.** She never tries out moves to see the pages that they'd bring, and the whole book is given out only when the game is over.
- **She leaves some chance for every symbol,** and her share is the one given above, to within rounding. A symbol that she has seen more often gets a larger share, and equal sightings get equal shares. That's proved for up to a million sightings, and a game has at most 216.
- The pages to come, her figure and its words are exactly as "What she expects" says. No page is counted that couldn't arrive by turn 24.
- On turn 24, or once the book can't be finished, she never advises a carving that costs more than the pay that its page quotes.
- With one page left, she never advises printing it or carving for it if, one or two turns later and by turn 24, it would quote more pay after the cost of its wood.
- On turn 24, she advises a mold only if some page on the desk would then quote enough pay to cover the mold and any wood that the page still needs.

A book is also proved to have 3 sample pages, 15 numbered pages and 24 offers, and another book is never the one that's open. That last proof relies on Stet's experimental model of a page's state.

## What's only tested

- **Type and seals.** Tests check the countdowns on tied-up type, that late type counts as missing, and that the type case and the press agree. They check that a seal's countdown is given the page's own due turn, that the bronze really comes, and how much a seal needs. They also check the red dots, and what's on a book's pages and molds.
- **Money.** Tests check the pay that a page quotes before it's carved for, as in "then +18", and the chart's history of the purse.
- **The advisor's figures.** Tests check her tags, that her shares add up to one, the total that she quotes for unseen symbols, and that the type case puts the right sightings and pages into her sum. They also check the count of pages left, which tells her whether the book can be finished.
- **The rest of her play.** On every turn of generated games, her advice can be followed, and changing unseen pages or later offers changes none of it. Her reasons for carving, and her play on a last page, in an unfinished book's last three turns and from any point in turn 24, are compared with what the moves really bring. So is the page that she picks in an ordinary game. In a commission that's checked in examples, and while the book can be finished, carving for her page mustn't turn her to another. Her closing purses in books 1 to 200 have to add up to a fixed total in each kind.
- **Saves and controls.** Tests check saving, Undo, rebuilding a game from its save, and that Tab lights up what a pointer does. Generated keys in "New book" mustn't give up a game by mistake. Generated saves that are intact, cut short, misspelled or have a refused move must bring a notice exactly when they're damaged.
- **Everything that's drawn.** The page tests read figures, words and drawings back, mostly from book 1377, and play the example above. In other books, what the last four turns and the due lines promise is compared with what waiting and printing bring.
- **The limits for screens and large text.** test/large_text.mjs measures eleven scenes in both kinds, on 25 screens. It drives Chromium itself, since a page test can't set the font size, and it sees only the fonts that the machine has.

The shop, the pages to come and whole games of both kinds are also compared with plain models, on generated moves.

A few things are checked as the game runs. A book's number has to be in range, whether it's typed or saved, and a save is replayed through the rules. `Game.new` requires at most 15 pages, numbered in order, and her figure requires that she has counted a page. Only a book that's written by hand could fail those two.

## The code

    stet test       # runs the tests, and with --scripts, measures large text too
    stet prove      # proves the claims
    stet release    # writes the site to site/dist

The program is all in site/src.

- **The rules** have no vars or views. They're in symbols, schedule, terms, book, shop, accounts, purchases, game, marks and journal, and the advisor's are in forecast, appraisal and advisor.
- **The state** is in session, apart from what's lit up and which controls are open.
- **The views** start at app, and most have a style sheet beside them.
- **The tests** share their steps in helpers.tests and playing.tests, and their saved games in saves.tests.

A change to a price, a rule of play or the way that books are made has to keep the old rules for saved games, or tell the player. Tests in journal.tests pin one save of each kind, and have to stay.

The page uses Stet's look, its dialogs and extra/data_table. It leaves out extra/undo, since Undo only drops the last move that was made. It leaves out tooltips and toasts, since prices and results are always on the screen and a damaged save's notice has to stay. It also leaves out shortcuts, since a turn has only a few buttons, which Tab reaches.
