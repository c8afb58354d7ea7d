// How the game ended, and where the coins went.
import ./accounts
import ./advisor
import ./book { Book, BookNumber }
import ./game { Game }
import ./purse_chart { PurseChart }
import ./session
import ./terms { Grade, Kind }
import ./wording

pub view Verdict() {
  live left = session.game.pages_left()
  live rival = advisor.play_out(Game(Book(session.book_number), session.kind))

  <section class="panel verdict">
    <div>
      <h2 tabindex="-1" autofocus>
        if @left == 0 {
          "The book is bound"
        } else {
          "Time ran out with {@left.with_noun("page", "pages")} to go"
        }
      </h2>
      <p id="comparison">{comparison(session.game.purse(), @rival.purse())}</p>
      <div class="row">
        <button class="primary" on.click={restart(session.another_book(), session.kind, event)}>
          "Print another book"
        </button>
        <button on.click={restart(session.book_number, session.kind, event)}>
          "Try this one again"
        </button>
        if session.kind == :ordinary {
          <button on.click={restart(session.book_number, :commission, event)}>
            "Try it as a commission"
          </button>
        }
      </div>
    </div>
    <Statement/>
    <PurseChart yours={accounts.history(session.game.shop)} hers={accounts.history(@rival.shop)}/>
  </section>
}

// These buttons can appear under a double click on the last move, which mustn't clear the shelf.
fn restart(number: BookNumber, kind: Kind, click: PointerEvent) {
  if click.click_count <= 1 { _ = session.start(number, kind) }
}

view Statement() {
  live shop = session.game.shop

  <dl>
    <div><dt>"Opening purse"</dt><dd>"{accounts.starting_purse}"</dd></div>
    for grade in Grade.all if grade.kind == @shop.kind {
      (count, coins) = accounts.graded(@shop, grade)
      <Line label="{grade.label} ({count})" coins={coins}/>
    }
    <Line
      label="Bronze cast ({accounts.piece_count(@shop, :bronze)})"
      coins={-accounts.costs(@shop, :bronze)}
    />
    <Line
      label="Wood carved ({accounts.piece_count(@shop, :wood)})"
      coins={-accounts.costs(@shop, :wood)}
    />
    <Line label="Bonus for a whole book" coins={accounts.bonus(@shop)}/>
    <div class="total">
      <dt>"Closing purse"</dt><dd>{wording.number(accounts.purse(@shop))}</dd>
    </div>
  </dl>
}

view Line(label: Str, coins: Int) {
  <div>
    <dt>{label}</dt><dd class.gain={coins > 0} class.loss={coins < 0}>{wording.signed(coins)}</dd>
  </div>
}

fn comparison(yours: Int, hers: Int) -> Text {
  gap = (yours - hers).abs().with_noun("coin", "coins")
  standing = if yours > hers {
    "You beat her by {gap}."
  } else if yours < hers {
    "She beat you by {gap}."
  } else {
    "You matched her exactly."
  }

  "With the same pages and the same molds, the advisor closed on {wording.number(hers)}. {standing}"
}
