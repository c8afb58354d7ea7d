// The type that's tied up, still locked in the frames of the last two turns' pages.
import ./glyphs { Block }
import ./schedule { turns_tied_up }
import ./session
import ./sheet
import ./shop { Print }

pub view Press() {
  <section class="panel press">
    <header>
      <h2>"The press"</h2>
      <p>"It holds a page's type for two turns."</p>
    </header>
    <ul>
      for age in 1..=turns_tied_up {
        turn = session.game.shop.turn - age
        <Frame
          print={session.game.shop.prints.first_where(print => print.turn == turn)}
          key={turn}
        />
      }
    </ul>
  </section>
}

view Frame(print: Print?) {
  <li>
    <svg viewBox="0 0 168 204" aria-hidden="true">
      <rect x="5" y="5" width="158" height="196" rx="6"/>
      if print is some(held) {
        for at, id in held.pieces key at {
          piece = session.game.shop.pieces.get(id) else continue
          <g transform={sheet.placement(at)}>
            <Block symbol={piece.symbol} material={piece.material}/>
          </g>
        }
      }
    </svg>
    <p>
      if print is some(held) {
        turns = held.returns_on() - session.game.shop.turn
        <b>"Page {held.page.number}"</b>
        if session.game.shop.has_time_for(turns) {
          " Back in {turns.with_noun("turn", "turns")}"
        } else {
          " Not back in time"
        }
      } else {
        "Empty"
      }
    </p>
  </li>
}
