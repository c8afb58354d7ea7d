// The printed pages, beside the purchases that printed them.
import ./accounts { Purchase }
import ./book { page_count }
import ./casting { Casting }
import ./marks
import ./session
import ./sheet { Sheet }
import ./shop { Print }
import ./symbols
import ./wording

pub view Shelf() {
  var chosen_turn: Int? = none
  live purchases = accounts.purchases(session.game.shop)
  live chosen = @purchases.first_where(purchase => purchase.turn == @chosen_turn)

  <Pages chosen={@chosen}/>
  <section class="panel purchases">
    <header>
      <h2>"Your purchases"</h2>
      <p id="earned">
        if @purchases.is_empty() {
          "You poured no bronze."
        } else {
          earned = @purchases.count(purchase => purchase.earned_its_metal())
          "{earned} of {@purchases.size} earned their metal, not counting carving saved. "
          "The circles count pages printed."
        }
      </p>
    </header>
    <div class="trees">
      for purchase in @purchases {
        is_chosen = purchase.turn == @chosen_turn
        <Tree
          purchase={purchase}
          aria-pressed={is_chosen}
          on.click={@chosen_turn = if is_chosen { none } else { purchase.turn }}
        />
      }
    </div>
  </section>
}

view Pages(chosen: Purchase?) {
  <section class="panel shelf">
    <header>
      <h2>"Your shelf"</h2>
      <p>"Black was printed from bronze, and brown from wood."</p>
    </header>
    <ol>
      for number in 1..=page_count {
        printed: read Print? = session.game.shop.prints.first_where(it => it.page.number == number)
        <li id="shelf-{number}">
          if printed is some(print) {
            <Sheet
              page={print.page}
              marks={print.pieces.map(id => marks.of_piece(session.game.shop, id))}
              lit={print.pieces.map(id => chosen?.has(id) == true)}
            />
            if print.grade == :sealed { <Seal/> }
          } else {
            <div class="gap">"Not printed"</div>
          }
          <span>
            "{number}"
            if printed?.grade == :late { " " <b class="late">"Late"</b> }
          </span>
        </li>
      }
    </ol>
    <p id="story" role="status">
      if chosen is some(purchase) {
        {story(purchase)}
      } else {
        "Choose a purchase to light up what it printed."
      }
    </p>
  </section>
}

view Seal() {
  <svg class="seal" viewBox="0 0 40 40" role="img" aria-label="Sealed">
    <rect width="40" height="40" rx="5"/>
    <path d="M5 5 H35 V35 H5 Z M18 11 H11 V28 H18 M11 19 H18 M23 30 V11 H29 V23 H26"/>
  </svg>
}

fn story(purchase: Purchase) -> Text {
  "Turn {purchase.turn}: {symbols.describe(purchase.symbols())}. "
    + "It cost {purchase.cost()} and earned {purchase.earnings()}."
}

view Tree(purchase: Purchase, ...button) {
  <button
    id="purchase-{purchase.turn}"
    class="plain"
    class.earned={purchase.earned_its_metal()}
    aria-label={story(purchase)}
    ...
  >
    <small>"Turn {purchase.turn}"</small>
    <Casting pieces={purchase.symbols()}>
      view decoration(at) {
        piece = purchase.pieces.get(at) else return
        <circle cx="35" cy="-1" r="11"/>
        <text x="35" y="5">"{piece.uses}"</text>
      }
    </Casting>
    <b>{wording.signed(purchase.profit())}</b>
  </button>
}
