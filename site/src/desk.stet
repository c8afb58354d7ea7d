// The pages to be printed, or the sample while the shop is being stocked.
import ./accounts
import ./book { Page }
import ./game { Move }
import ./marks
import ./pointing
import ./schedule { stocking_turns }
import ./session
import ./sheet { Sheet }

pub view Desk() {
  <section class="panel desk" tabindex="-1">
    <header>
      if session.game.is_stocking() {
        <h2>"The sample"</h2>
        <p>"All you know of the book until turn {stocking_turns + 1}."</p>
      } else {
        <h2>"The desk"</h2>
        <p>"Printing ends the turn."</p>
        <button
          class="small"
          disabled={not session.game.can_take_back()}
          on.click={session.take_back()}
        >
          "Undo"
        </button>
      }
      <button class="small" on.click={session.play(:wait, event)}>"Wait a turn"</button>
    </header>
    <ul>
      if session.game.is_stocking() {
        for page in session.game.sample() {
          <li><Sheet page={page} lit={lit_places(page)}/><p><b>"Sample {page.number}"</b></p></li>
        }
      }
      for page in session.game.desk() { <WaitingPage page={page}/> }
    </ul>
  </section>
}

fn lit_places(page: Page) -> List<Bool> { page.symbols.map(symbol => pointing.is_lit(symbol)) }

view WaitingPage(page: Page) {
  live page_marks = marks.of_waiting(session.game.shop, page)
  live missing = session.game.shop.missing(page)
  live short = @missing.size
  live cost = accounts.wood_price(@missing)
  live pay = accounts.page_pay(session.game.shop, page)
  live move: Move = if @short == 0 { :print(page.number) } else { :carve(page.number) }

  <li id="page-{page.number}">
    <Sheet page={page} marks={@page_marks} lit={lit_places(page)}/>
    <p id="state-{page.number}">
      <b>"Page {page.number}"</b>" "<span>{marks.summary(@page_marks)}</span>
    </p>
    if marks.deadline(session.game.shop, page) is some(deadline) {
      <p
        id="due-{page.number}"
        class="due"
        class.pressing={session.game.shop.due_turn(page) == session.game.shop.turn}
        class.late={session.game.shop.is_late(page)}
      >
        {deadline}
      </p>
    }
    <button
      class.primary={@short == 0}
      aria-describedby="state-{page.number} due-{page.number}"
      on.click={session.play(@move, event)}
    >
      if @short == 0 {
        "Print +{@pay}"
      } else {
        <span>"Carve {@short} for "<span class="loss">"−{@cost}"</span></span>
        " "
        <small>"then +{@pay}"</small>
      }
    </button>
  </li>
}
