// The advisor in person: what she has read, and her opinion of the molds if she's asked for it.
import ./advisor { Reason }
import ./forecast { Forecast }
import ./game { Game }
import ./session
import ./symbols
import ./terms { Kind }
import ./wording

pub var is_asked = false

pub live estimate = Forecast(session.game.seen_pages())

pub view Counsel() {
  <section class="panel counsel">
    <header>
      <h2>"The advisor"</h2>
      <label><input type="checkbox" role="switch" checked={edit @is_asked}/>"Ask her advice"</label>
    </header>
    <Portrait/>
    <p id="reading">{reading(@estimate)}</p>
    <p id="advice" role="status">
      if @is_asked { {advice(session.game)} }
    </p>
  </section>
}

fn reading(forecast: Forecast) -> Text {
  opening = "I've counted {forecast.text.size} symbols on {forecast.page_count} pages."
  chance = wording.percent(forecast.unseen_share())
  match forecast.unseen() {
    [] => "{opening} All twelve kinds have appeared."
    [only] => "{opening} I leave {chance} for {only.label}, which hasn't appeared."
    unseen => "{opening} I leave {chance} for the {unseen.size} kinds that haven't appeared."
  }
}

fn advice(game: Game) -> Text {
  match advisor.advise(game) {
    :pour(index) => {
      mold = symbols.describe(game.offer()[index].symbols)
      "I'd pour {mold}. My tags show the profit I expect{basis(game.shop.kind, game.can_be_finished())}."
    }
    :carve(number, reason) => "{words(reason)}, so I'd carve for page {number}."
    :print(number) => "I'd print page {number}."
    :wait => "I'd spend nothing more, and wait a turn."
  }
}

table words(reason: Reason) -> Str {
  :not_worth_waiting => "It would gain nothing by waiting for type"
  :no_turn_to_spare  => "There's no turn to spare"
  :pays_its_way      => "It would pay for its wood"
}

table basis(kind: Kind, can_be_finished: Bool) -> Str {
  :ordinary   | true  => ", counting carving saved"
  :ordinary   | false => ""
  :commission | true  => ", counting carving saved, seals and lateness"
  :commission | false => ", counting seals and lateness"
}

view Portrait() {
  <svg viewBox="0 0 80 80" aria-hidden="true">
    <rect width="80" height="80" fill="#5f7f72"/>
    <path d="M8 82 Q12 58 33 54 H47 Q68 58 72 82 Z" fill="#a9a8a1"/>
    <path d="M52 55 Q62 58 66 65 L44 82 H24 Z" fill="#8f3d28"/>
    <path d="M34 46 V55 L40 63 L46 55 V46 Z" fill="#d3a67c"/>
    <path d="M32 54 L40 65 M48 54 L30 75" stroke="#f1e6cb" stroke-width="3"/>
    <ellipse cx="40" cy="36" rx="18.5" ry="4.5" fill="#d3a67c"/>
    <ellipse cx="40" cy="32" rx="16" ry="19" fill="#e8c39b"/>
    <path class="features" d="M30 34 q3 2.5 6 0 M44 34 q3 2.5 6 0 M36 43 q4 2.5 8 0"/>
    <path class="features" d="M29 28 q4 -2 7 0 M44 28 q3 -2 7 0" opacity="0.5"/>
  </svg>
}
