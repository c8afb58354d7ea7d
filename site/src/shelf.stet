// The printed pages, beside the purchases that printed them.
import ./accounts { Purchase }
import ./book { page_count }
import ./casting { Casting }
import ./marks
import ./session
import ./sheet { Sheet }
import ./symbols
import ./wording

pub view Shelf() {
  var chosen_turn: Int? = none
  live purchases = accounts.purchases(session.game.shop)
  live chosen = @purchases.first_where(purchase => purchase.turn == @chosen_turn)

  <Pages chosen={@chosen}/>
  <section class="panel purchases">
    <header>
      <h2>"Your purchases"</h2>
      <p id="earned">
        if @purchases.is_empty() {
          "You poured no bronze."
        } else {
          earned = @purchases.count(purchase => purchase.earned_its_metal())
          "{earned} of {@purchases.size} earned their metal, not counting carving saved. "
          "The circles count pages printed."
        }
      </p>
    </header>
    <div class="trees">
      for purchase in @purchases {
        is_chosen = purchase.turn == @chosen_turn
        <Tree
          purchase={purchase}
          aria-pressed={is_chosen}
          on.click={@chosen_turn = if is_chosen { none } else { purchase.turn }}
        />
      }
    </div>
  </section>
}

view Pages(chosen: Purchase?) {
  <section class="panel shelf">
    <header>
      <h2>"Your shelf"</h2>
      <p>"Black was printed from bronze, and brown from wood."</p>
    </header>
    <ol>
      for number in 1..=page_count {
        <li id="shelf-{number}">
          if session.game.shop.prints.first_where(it => it.page.number == number) is some(print) {
            <Sheet
              page={print.page}
              marks={print.pieces.map(id => marks.of_piece(session.game.shop, id))}
              lit={print.pieces.map(id => chosen?.has(id) == true)}
            />
          } else {
            <div class="gap">"Not printed"</div>
          }
          <span>"{number}"</span>
        </li>
      }
    </ol>
    <p id="story" role="status">
      if chosen is some(purchase) {
        {story(purchase)}
      } else {
        "Choose a purchase to light up what it printed."
      }
    </p>
  </section>
}

fn story(purchase: Purchase) -> Text {
  "Turn {purchase.turn}: {symbols.describe(purchase.symbols())}. "
    + "It cost {purchase.cost()} and earned {purchase.earnings()}."
}

view Tree(purchase: Purchase, ...button) {
  <button
    id="purchase-{purchase.turn}"
    class="plain"
    class.earned={purchase.earned_its_metal()}
    aria-label={story(purchase)}
    ...
  >
    <small>"Turn {purchase.turn}"</small>
    <Casting pieces={purchase.symbols()}>
      view decoration(at) {
        piece = purchase.pieces.get(at) else return
        <circle cx="35" cy="-1" r="11"/>
        <text x="35" y="5">"{piece.uses}"</text>
      }
    </Casting>
    <b>{wording.signed(purchase.profit())}</b>
  </button>
}
