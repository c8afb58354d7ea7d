import ./census { Census }
import ./counsel { Counsel }
import ./desk { Desk }
import ./foundry { Foundry }
import ./guidance { Prompt }
import ./masthead { Masthead }
import ./notice { Notice }
import ./pointing
import ./press { Press }
import ./session
import ./shelf { Shelf }
import ./type_case { TypeCase }
import ./verdict { Verdict }

view Page() {
  // A button is pressed again and again while Enter is held, which would use up turn after turn.
  <main class="workshop dark" on.keydown.enter={if event.repeat { event.prevent_default() }}>
    <Masthead/>
    <Notice/>
    if session.game.is_over() { <Ending/> } else { <Workshop/> }
  </main>
}

view Workshop() {
  // Whatever was lit as the last game ended was removed before the pointer could leave it.
  task start_unlit { pointing.leave() }

  <Prompt/>
  <div class="benches">
    <Foundry/>
    <Desk/>
  </div>
  <div class="benches lower">
    <TypeCase/>
    <div class="aside">
      <Press/>
      <Counsel/>
    </div>
  </div>
}

view Ending() {
  <Verdict/>
  <div class="benches"><Shelf/></div>
  <Census/>
}
