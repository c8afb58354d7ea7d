# Enough Type for the Page

A drafting game about stocking a print shop, inspired by early Korean metal printing. You have 24 turns and 150 coins to print a book of 15 pages, of which you've seen only a sample. At the end, a shelf shows your pages and which purchases earned their metal, and the advisor plays the same book to give you a score to beat.

It's a web page of HTML and SVG, written in Stet. Stet's pages are experimental, and this one has been tried only in Chromium.

    stet run --watch    # serves the page, and needs Node 22.15 or later
    stet test           # runs the tests
    stet prove          # proves the claims
    stet release        # writes the site to site/dist

## How to play

For six turns you only stock up. After that, up to three pages wait on the desk, and on each turn you can:

1. **Pour** one of four molds, at 5 coins a piece.
2. **Carve** in wood whatever a page lacks, at 4 coins a piece. This can put you in debt, which pouring can't.
3. **Print** one page, or **wait**. Either ends the turn. A symbol pays 3 coins in bronze and nothing in wood, and a whole book pays 20 more.

Point at a mold to see where its pieces would go, and ask the advisor if you want her appraisal. Undo takes back this turn's pouring and carving. The game is saved in the browser, and a book's number always gives the same pages and molds, so a friend can try yours.

## Where the brief was open

- "For two turns" means the next two. Type that prints on turn 7 is free again on turn 10.
- Wood stays in the shop, and is tied up and returned like bronze.
- A purchase has earned its metal if its pieces were paid at least what they cost. The carving that they saved isn't counted. Pages take bronze before wood, and the oldest free bronze first.
- The sample is three extra pages, written with the same frequencies as the rest. They aren't printed.
- The advisor adds half a sighting to each of the twelve symbols. Her appraisals are rough, and she can be beaten.

## The rules that it keeps

These are **proved**, for calls that don't panic:

- **A page prints exactly when every symbol has its own free piece, counting repeats.** Each printed symbol has a piece that bears it, and no piece stands in two places (shop.stet).
- **Tied-up type always returns on schedule.** A piece is away for the two turns after it prints, and free at the start of the third. No move loses a piece, rewrites a print or skips a turn (shop.stet and game.stet).
- **The advisor leaves some chance for every symbol,** seen or not, and gives more weight to one that she has seen more often (forecast.stet). That she's given just the pages that you've seen is only tested.
- Carving adds exactly the pieces that a page is short of.
- No page is printed twice, a refused move leaves the shop as it was, and you can always wait until the game is over.

These are **only tested**: the making of books and offers, which pages are on the desk, when the game ends, all of the money, that the advisor's shares add up to one, her appraisals and play, saving, Undo, and everything that's drawn. The shop is also compared with a simple model on generated moves, and the page tests read figures and drawings back from games of book 1377.

## The code

It's all in site/src.

- **The rules** have no vars or views: symbols, book, shop, accounts, game, marks, forecast, advisor and journal.
- **The state** is in session, apart from what the pointer is on and which controls are open.
- **The views** start at app, and most have a style sheet beside them.

A save is a book's number and a list of moves, so a change to how books are made, or to a price, changes saved games too.

The page uses Stet's look, its dialogs and extra/data_table. It leaves out extra/undo, since Undo only drops the last saved move. It also leaves out tooltips and toasts, since prices and results are always on the screen, and shortcuts, since a turn has only a few buttons, which Tab reaches.
