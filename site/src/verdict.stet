// How the game ended, and where the coins went.
import ./accounts
import ./session
import ./wording

pub view Verdict() {
  live left = session.game.pages_left()

  <section class="panel verdict">
    <div>
      <h2 tabindex="-1" autofocus>
        if @left == 0 {
          "The book is bound"
        } else {
          "Time ran out with {@left.with_noun("page", "pages")} to go"
        }
      </h2>
    </div>
    <Statement/>
  </section>
}

view Statement() {
  live shop = session.game.shop

  <dl>
    <div><dt>"Opening purse"</dt><dd>"{accounts.starting_purse}"</dd></div>
    <Line label="Pages printed ({@shop.prints.size})" coins={accounts.takings(@shop)}/>
    <Line
      label="Bronze cast ({accounts.piece_count(@shop, :bronze)})"
      coins={-accounts.casting_costs(@shop)}
    />
    <Line
      label="Wood carved ({accounts.piece_count(@shop, :wood)})"
      coins={-accounts.carving_costs(@shop)}
    />
    <Line label="Bonus for a whole book" coins={accounts.bonus(@shop)}/>
    <div class="total">
      <dt>"Closing purse"</dt><dd>{wording.number(accounts.purse(@shop))}</dd>
    </div>
  </dl>
}

view Line(label: Str, coins: Int) {
  <div>
    <dt>{label}</dt><dd class.gain={coins > 0} class.loss={coins < 0}>{wording.signed(coins)}</dd>
  </div>
}
