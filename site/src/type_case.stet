// The shop's type, in a compartment for each symbol.
import ./counsel
import ./forecast { Forecast }
import ./glyphs { Block, Sign }
import ./pointing
import ./session
import ./symbols { Symbol }

pub view TypeCase() {
  // The order comes from the sample alone, so that compartments stay put during a game.
  live order = Forecast(session.game.sample()).ranking()

  <section class="panel type-case">
    <header>
      <h2>"The type case"</h2>
      <p>
        "Each repeat on a page needs its own free piece. The bars are the advisor's estimate of demand. "
        "“To come” is her estimate too, and leaves out the desk's pages."
      </p>
    </header>
    <ul>
      for symbol in @order { <Compartment symbol={symbol}/> }
    </ul>
  </section>
}

view Compartment(symbol: Symbol) {
  live free = session.game.shop.free_pieces(symbol)
  live waits = session.game.shop.waits_for(symbol)

  <li
    id="case-{symbol.name}"
    tabindex="0"
    class.lit={pointing.is_lit(symbol)}
    on.pointerenter={pointing.enter(:compartment(symbol))}
    on.pointerleave={pointing.leave()}
    on.focus={pointing.enter(:compartment(symbol))}
    on.blur={pointing.leave()}
  >
    <h3>
      <Sign symbol={symbol}/>
      "{symbol.label} "
      <small>"{@free.size} free"</small>
    </h3>
    <div class="pieces">
      for id in @free {
        piece = session.game.shop.pieces.get(id) else continue
        <svg viewBox="0 0 40 44" role="img" aria-label={piece.material.name}>
          <Block symbol={symbol} material={piece.material}/>
        </svg>
      }
      for at, turns in @waits key at {
        if session.game.shop.has_time_for(turns) {
          <span class="away" role="img" aria-label="back in {turns.with_noun("turn", "turns")}">
            "{turns}"
          </span>
        } else {
          <span class="away" role="img" aria-label="not back in time">"–"</span>
        }
      }
      for _ in 0..symbol.count_in(pointing.preview) {
        <svg class="preview" viewBox="0 0 40 44" aria-hidden="true"><Block symbol={symbol}/></svg>
      }
    </div>
    <Demand symbol={symbol}/>
  </li>
}

// The advisor's estimate for a symbol. The commonest symbol's bar is full.
view Demand(symbol: Symbol) {
  live share = counsel.estimate.share(symbol)
  live greatest = counsel.estimate.share(counsel.estimate.ranking()[0])
  live sightings = counsel.estimate.sightings(symbol)

  <p class="demand">
    <span>
      if @sightings == 0 { "not seen " } else { "seen {@sightings}× " }
    </span>
    <span>{counsel.estimate.outlook(symbol, session.game.pages_to_come())}</span>
  </p>
  <svg class="bar" viewBox="0 0 100 1" preserveAspectRatio="none" aria-hidden="true">
    <rect width={(100.0 * @share / @greatest).to_fixed(1)} height="1"/>
  </svg>
}
