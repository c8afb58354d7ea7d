// The "New book" dialog, for choosing a book by its number and the kind of game to play with it.
import widgets/dialog
import ./book { BookNumber, book_count }
import ./session
import ./terms { Kind }

pub view NewBook(on.close) {
  var number: BookNumber? = session.another_book()
  var kind = session.kind
  live gives_up_game = session.game.shop.turn > 1 and not session.game.is_over()

  fn start() {
    if session.start(@number else return, @kind) { on.close() }
  }

  <dialog.Dialog aria-label="Start a new book" on.close={on.close()}>
    <form on.submit={if not @gives_up_game { start() }}>
      <h2>"Start a new book"</h2>
      <p>"A number always gives the same pages and molds, so a friend can play your book too."</p>
      <label>
        "Book number"
        <input inputmode="numeric" value={edit @number}/>
        <small>"From 1 to {book_count}"</small>
      </label>
      <fieldset>
        <legend>"Kind of game"</legend>
        for choice in Kind.all {
          <div class="kind">
            <label>
              <input
                type="radio"
                name="kind"
                checked={@kind == choice}
                aria-describedby="about-{choice.name}"
                on.change={@kind = choice}
              />
              {choice.label}
            </label>
            <small id="about-{choice.name}">{choice.summary}</small>
          </div>
        }
      </fieldset>
      if @gives_up_game {
        <p class="loss">"This gives up your game of book {session.book_number}."</p>
      }
      <footer>
        <button type="button" on.click={on.close()}>"Cancel"</button>
        // Enter in any field clicks a submit button, so Start isn't one if a game is at stake.
        <button
          type={if @gives_up_game { "button" } else { "submit" }}
          class="primary"
          disabled={@number is none}
          on.click.prevent={start()}
        >
          "Start"
        </button>
      </footer>
    </form>
  </dialog.Dialog>
}
