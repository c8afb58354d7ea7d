// What to do next, what the inks mean, and the rules in full.
import widgets/dialog
import ./accounts { binding_bonus, bronze_price, carving_price }
import ./book { page_count }
import ./game { Game }
import ./marks { Mark }
import ./schedule { last_turn, stocking_turns, turns_allowed }
import ./session
import ./sheet { Swatch }
import ./terms { Grade, Kind }

pub view Prompt() {
  <div class="prompt">
    <p id="prompt">{prompt(session.game)}</p>
    if not session.game.is_stocking() { <Legend/> }
  </div>
}

fn prompt(game: Game) -> Text {
  if game.is_stocking() {
    return "Stock up for a book of {page_count} pages. Study the sample, then pour a mold. "
      + terms_in_brief(game.shop.kind)
  }

  (pages, turns) = (game.pages_left(), game.printing_turns_left())
  work = "{pages.with_noun("page", "pages")} to print in {turns.with_noun("turn", "turns")}"
  match game.pace() {
    :turns_to_spare(spare) => "{work}, so you have {spare} to spare."
    :none_to_spare => "{work}. Wait now, and the book won't be finished."
    :too_few_turns => "{work}. The book can't be finished, so print what pays."
  }
}

fn terms_in_brief(kind: Kind) -> Text {
  match kind {
    :ordinary => "A piece earns {Grade.ordinary.rate} coins each time it prints, and is then tied up for two turns."
    :commission => "Pages are due {turns_allowed} turns after they arrive, and by turn {last_turn}. A bronze piece "
      + "earns {Grade.sealed.rate} coins on a sealed page (on time and all bronze), "
      + "{Grade.with_wood.rate} on time with wood, or {Grade.late.rate} late, "
      + "and is then tied up for two turns."
  }
}

view Legend() {
  <ul class="legend">
    <Meaning mark={:bronze} label="Bronze"/>
    <Meaning mark={:wood} label="Wood"/>
    <Meaning mark={:tied_up(2)} label="Back in 2 turns"/>
    <Meaning mark={:lacking} label="Missing"/>
  </ul>
}

view Meaning(mark: Mark, label: Str) { <li><Swatch mark={mark}/>{label}</li> }

pub view Rules(on.close) {
  live is_commission = session.kind == :commission

  <dialog.Dialog aria-label="How to play" on.close={on.close()}>
    <h2 tabindex="-1" autofocus>"How to play"</h2>
    <p>
      "Print a book of {page_count} pages in {last_turn} turns, and end with more coins than the "
      "advisor would. For the first {stocking_turns} turns you can only stock up, going by a sample."
    </p>
    <ol>
      <li>
        <b>"Pour "</b>
        "one mold a turn, or none, at {bronze_price} coins a piece. A red dot marks a piece that a "
        "page on the desk is short of"
        if @is_commission { ", or that would replace wood on a page that isn't late." } else { "." }
      </li>
      <li>
        <b>"Carve "</b>
        "what a page still lacks, at {carving_price} coins a piece, on credit if need be. You keep "
        "the wood, but what it prints is never paid for."
      </li>
      <li>
        <b>"Print "</b>
        "one page, or wait. Every symbol needs its own free piece, counting repeats"
        if not @is_commission { ", and each one in bronze pays {Grade.ordinary.rate} coins" }
        ". That type is then tied up for the next two turns."
      </li>
    </ol>
    <Legend/>
    if @is_commission {
      <CommissionTerms/>
    } else {
      <p>
        "A piece earns its metal on its second page, and the whole book brings a bonus of "
        "{binding_bonus}."
      </p>
    }
    <footer><button class="primary" on.click={on.close()}>"Back to work"</button></footer>
  </dialog.Dialog>
}

view CommissionTerms() {
  <p>
    "This is a commission. A page is due {turns_allowed} turns after its first turn on the desk, or "
    "on turn {last_turn} if that's sooner. After that it's late. Each symbol in bronze pays:"
  </p>
  <ul id="rates">
    <li><b>"{Grade.sealed.rate} "</b>"on a sealed page, which is on time and all bronze;"</li>
    <li><b>"{Grade.with_wood.rate} "</b>"on a page that's on time, with some wood;"</li>
    <li><b>"{Grade.late.rate} "</b>"on a late page."</li>
  </ul>
  <p>
    "A late page stays on the desk, and still counts toward the whole book's bonus of "
    "{binding_bonus}. A piece earns its metal once it has been paid {bronze_price} coins."
  </p>
}
