// The title, and how the game stands.
import ./book { page_count }
import ./guidance { Rules }
import ./new_book { NewBook }
import ./schedule { last_turn, stocking_turns }
import ./session
import ./wording

pub view Masthead() {
  var is_reading = false
  var is_choosing = false

  <header class="masthead">
    <hgroup>
      <h1>"Enough Type for the Page"</h1>
      <p>
        <span id="book">
          "Book {session.book_number}"
          if session.kind == :commission { " · {session.kind.label}" }
        </span>
        <span class="tagline">" · A game of bronze, wood and guesswork"</span>
      </p>
    </hgroup>
    <dl aria-live="polite" aria-atomic="true">
      if not session.game.is_over() {
        <div>
          <dt id="turn">"Turn {session.game.shop.turn} of {last_turn}"</dt><dd><TurnTrack/></dd>
        </div>
      }
      <div>
        <dt>"Printed"</dt><dd id="printed">"{session.game.shop.prints.size} of {page_count}"</dd>
      </div>
      <div><dt>"Coins"</dt><dd id="purse"><Coin/>{wording.number(session.game.purse())}</dd></div>
    </dl>
    <div class="tools">
      <button class="small" on.click={@is_reading = true}>"How to play"</button>
      <button class="small" on.click={@is_choosing = true}>"New book"</button>
    </div>
  </header>
  if @is_reading { <Rules on.close={@is_reading = false}/> }
  if @is_choosing { <NewBook on.close={@is_choosing = false}/> }
}

view TurnTrack() {
  <svg class="track" viewBox="0 0 {last_turn * 9} 22" aria-hidden="true">
    for turn in 1..=last_turn {
      height = if turn <= stocking_turns { 10 } else { 18 }
      <rect
        class.past={turn < session.game.shop.turn}
        class.printed={session.game.shop.prints.any(print => print.turn == turn)}
        class.now={turn == session.game.shop.turn}
        x={(turn - 1) * 9}
        y={20 - height}
        width="6"
        height={height}
        rx="1.5"
      />
    }
  </svg>
}

view Coin() {
  <svg class="coin" viewBox="0 0 20 20" aria-hidden="true">
    <path fill-rule="evenodd" d="M10 1 a9 9 0 1 0 0.01 0 Z M7 7 h6 v6 h-6 Z"/>
  </svg>
}
