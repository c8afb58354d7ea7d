// The printed pages, beside the purchases that printed them.
import ./book { page_count }
import ./casting { Casting }
import ./marks
import ./purchases { Purchase, purchases_of }
import ./session
import ./sheet { Sheet }
import ./shop { Print, Shop }
import ./symbols
import ./wording

pub view Shelf() {
  var chosen_turn: Int? = none
  live purchases = purchases_of(session.game.shop)
  live chosen = @purchases.first_where(purchase => purchase.turn == @chosen_turn)

  // The line opens under the purchase's row, which may be at the foot of the screen.
  fn choose(turn: Int) {
    @chosen_turn = turn
    Window.scroll_into_view("story")
    Window.scroll_into_view("purchase-{turn}")
  }

  <Pages chosen={@chosen}/>
  <section class="panel purchases">
    <header>
      <h2>"Your purchases"</h2>
      <p id="earned">
        if @purchases.is_empty() {
          "You poured no bronze."
        } else {
          earned = @purchases.count(purchase => purchase.earned_its_metal())
          "{earned} of {@purchases.size} earned their metal, not counting carving saved. "
          "The circles count pages printed."
        }
      </p>
    </header>
    <div class="trees">
      for purchase in @purchases {
        is_chosen = purchase.turn == @chosen_turn
        <Tree
          purchase={purchase}
          aria-pressed={is_chosen}
          style.order={purchase.turn}
          on.click={if is_chosen { @chosen_turn = none } else { choose(purchase.turn) }}
        />
      }
      // Only its style moves the line, since a screen reader might not read a new element.
      if not @purchases.is_empty() {
        <p id="story" role="status" style.order={@chosen_turn else 0}>
          if @chosen is some(purchase) {
            {story(purchase, session.game.shop)}
          } else {
            "Choose a purchase to light up what it printed."
          }
        </p>
      }
    </div>
  </section>
}

view Pages(chosen: Purchase?) {
  <section class="panel shelf">
    <header>
      <h2>"Your shelf"</h2>
      <p>"Black was printed from bronze, and brown from wood."</p>
    </header>
    <ol>
      for number in 1..=page_count {
        printed: read Print? = session.game.shop.prints.first_where(it => it.page.number == number)
        <li id="shelf-{number}">
          if printed is some(print) {
            <Sheet
              page={print.page}
              marks={print.pieces.map(id => marks.of_piece(session.game.shop, id))}
              lit={print.pieces.map(id => chosen?.has(id) == true)}
            />
            if print.grade == :sealed { <Seal/> }
          } else {
            <div class="gap">"Not printed"</div>
          }
          <span>
            "{number}"
            if printed?.grade == :late { " " <b class="late">"Late"</b> }
          </span>
        </li>
      }
    </ol>
  </section>
}

view Seal() {
  <svg class="seal" viewBox="0 0 40 40" role="img" aria-label="Sealed">
    <rect width="40" height="40" rx="5"/>
    <path d="M5 5 H35 V35 H5 Z M18 11 H11 V28 H18 M11 19 H18 M23 30 V11 H29 V23 H26"/>
  </svg>
}

fn story(purchase: Purchase, shop: Shop) -> Text {
  pages = match purchase.pages(shop) {
    [] => ""
    [only] => ", on page {only}"
    several => ", on pages {wording.series(several.map(number => "{number}"))}"
  }

  "Turn {purchase.turn}: {symbols.describe(purchase.symbols())}. "
    + "It cost {purchase.cost()} and earned {purchase.earnings()}{pages}."
}

view Tree(purchase: Purchase, ...button) {
  <button
    id="purchase-{purchase.turn}"
    class="plain"
    class.earned={purchase.earned_its_metal()}
    aria-label={story(purchase, session.game.shop)}
    ...
  >
    <small>"Turn {purchase.turn}"</small>
    <Casting pieces={purchase.symbols()}>
      view decoration(at) {
        piece = purchase.pieces.get(at) else return
        <circle cx="35" cy="-1" r="11"/>
        <text x="35" y="5">"{piece.uses}"</text>
      }
    </Casting>
    <b>{wording.signed(purchase.profit())}</b>
  </button>
}
