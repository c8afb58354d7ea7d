// The shop's type, in a compartment for each symbol.
import ./forecast { Forecast }
import ./glyphs { Block, Sign }
import ./session
import ./symbols { Symbol }

pub view TypeCase() {
  // The order comes from the sample alone, so that compartments stay put during a game.
  live order = Forecast(session.game.sample()).ranking()

  <section class="panel type-case">
    <header>
      <h2>"The type case"</h2>
      <p>"Every repeat on a page needs its own free piece."</p>
    </header>
    <ul>
      for symbol in @order { <Compartment symbol={symbol}/> }
    </ul>
  </section>
}

view Compartment(symbol: Symbol) {
  live free = session.game.shop.free_pieces(symbol)
  live waits = session.game.shop.waits_for(symbol)

  <li id="case-{symbol.name}">
    <h3>
      <Sign symbol={symbol}/>
      "{symbol.label} "
      <small>"{@free.size} free"</small>
    </h3>
    <div class="pieces">
      for id in @free {
        piece = session.game.shop.pieces.get(id) else continue
        <svg viewBox="0 0 40 44" role="img" aria-label={piece.material.name}>
          <Block symbol={symbol} material={piece.material}/>
        </svg>
      }
      for at, turns in @waits key at {
        <span class="away" role="img" aria-label="back in {turns.with_noun("turn", "turns")}">
          "{turns}"
        </span>
      }
    </div>
  </li>
}
