// This turn's offer of molds.
import ./accounts
import ./advisor
import ./appraisal { appraise }
import ./book { Mold, Page }
import ./casting { Casting }
import ./counsel
import ./marks
import ./pointing
import ./session
import ./symbols
import ./wording

pub view Foundry() {
  <section class="panel foundry">
    <header>
      <h2>"The foundry"</h2>
      <p>
        if session.game.has_cast() and session.game.shop.is_last_turn() {
          "Poured. That was the last mold."
        } else if session.game.has_cast() {
          "Poured. New molds come next turn."
        } else if session.game.offer().any(mold => session.game.can_cast(mold)) {
          "Pour one mold or none, at {accounts.bronze_price} coins a piece."
        } else {
          "You can't afford any of these molds."
        }
      </p>
    </header>
    <div class="molds">
      for index, mold in session.game.offer() key index { <MoldButton index={index} mold={mold}/> }
    </div>
  </section>
}

// The button is never truly disabled, since it would then lose the keyboard's focus.
view MoldButton(index: Int, mold: Mold) {
  live price = accounts.mold_price(mold)
  live is_poured = session.game.poured() == mold.symbols
  live pages: List<Page> = if session.game.has_cast() { [] } else { session.game.desk() }
  live needed = marks.needed_pieces(session.game.shop, @pages, mold)

  // The next offer may appear under the pointer, and its preview would look like what was just
  // cast.
  fn pour(click: PointerEvent) {
    pointing.leave()
    session.play(:cast(index), click)
  }

  <button
    id="mold-{index + 1}"
    class="plain mold"
    class.poured={@is_poured}
    aria-label="Pour {symbols.describe(mold.symbols)} for {@price} coins"
    aria-describedby="gaps-{index + 1} appraisal-{index + 1}"
    aria-disabled={not session.game.can_cast(mold)}
    on.click={pour(event)}
    on.pointermove={pointing.enter(:mold(index))}
    on.pointerleave={pointing.leave()}
    on.focus={pointing.enter(:mold(index))}
    on.blur={pointing.leave()}
  >
    <span class="sand" key={session.game.shop.turn}>
      <Casting pieces={mold.symbols}>
        view decoration(at) {
          if @needed.get(at) == true { <circle class="needed" cx="38" cy="2" r="6"/> }
        }
      </Casting>
      if counsel.is_asked and not session.game.has_cast() { <Appraisal index={index} mold={mold}/> }
    </span>
    <span class="gaps" id="gaps-{index + 1}">
      if @needed.has(true) { "{@needed.count(is_needed => is_needed)} needed" }
    </span>
    <span class="price">
      if @is_poured { "Poured" } else { "Pour −{@price}" }
    </span>
  </button>
}

view Appraisal(index: Int, mold: Mold) {
  <span
    class="tag"
    id="appraisal-{index + 1}"
    class.best={advisor.best_mold(session.game) == index}
  >
    {wording.signed(appraise(session.game, mold))}
  </span>
}
