// This turn's offer of molds.
import ./accounts
import ./book { Mold }
import ./casting { Casting }
import ./marks
import ./session
import ./symbols

pub view Foundry() {
  <section class="panel foundry">
    <header>
      <h2>"The foundry"</h2>
      <p>
        if session.game.has_cast() {
          "Poured. New molds come next turn."
        } else if session.game.offer().any(mold => session.game.can_cast(mold)) {
          "Pour one mold or none, at {accounts.bronze_price} coins a piece."
        } else {
          "You can't afford any of these molds."
        }
      </p>
    </header>
    <div class="molds">
      for index, mold in session.game.offer() key index { <MoldButton index={index} mold={mold}/> }
    </div>
  </section>
}

// The button is never truly disabled, since it would then lose the keyboard's focus.
view MoldButton(index: Int, mold: Mold) {
  live price = accounts.mold_price(mold)
  live is_poured = session.game.poured() == mold.symbols
  live needed = marks.needed_pieces(session.game.shop, session.game.desk(), mold)

  <button
    id="mold-{index + 1}"
    class="plain mold"
    class.poured={@is_poured}
    aria-label="Pour {symbols.describe(mold.symbols)} for {@price} coins"
    aria-disabled={not session.game.can_cast(mold)}
    on.click={session.play(:cast(index), event)}
  >
    <span class="sand" key={session.game.shop.turn}>
      <Casting pieces={mold.symbols}>
        view decoration(at) {
          if @needed.get(at) == true { <circle class="needed" cx="38" cy="2" r="6"/> }
        }
      </Casting>
    </span>
    <span class="price">
      if @is_poured { "Poured" } else { "Pour −{@price}" }
    </span>
  </button>
}
