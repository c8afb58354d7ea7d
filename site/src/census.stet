// What the book really held, beside what the sample suggested and what the shop stocked.
import fields
import extra/data_table
import ./forecast { Forecast }
import ./game { Game }
import ./glyphs { Sign }
import ./session
import ./symbols { Symbol }
import ./wording

pub data Entry {
  symbol: Symbol,
  name: Text,
  estimate: F64,
  share: F64,
  written: Int,
  bronze: Int,
  wood: Int,
}

pub Entry is fields.Fields

fn entries(game: Game) -> List<Entry> {
  forecast = Forecast(game.sample())
  text = game.whole_text() else return []
  Symbol.all.map(symbol => Entry {
    symbol,
    name: symbol.label,
    estimate: forecast.share(symbol),
    share: F64(symbol.count_in(text)) / F64(text.size),
    written: symbol.count_in(text),
    bronze: game.shop.owned(symbol, :bronze),
    wood: game.shop.owned(symbol, :wood),
  })
}

pub view Census() {
  live columns = [
    data_table.column("name", "Symbol"),
    data_table.column("estimate", "Estimate"),
    data_table.column("share", "Actual"),
    data_table.column("written", "Count"),
    data_table.column("bronze", "Bronze"),
    data_table.column("wood", "Wood"),
  ]
  live table =
    data_table.table(entries(session.game), entry => entry.name, @columns, default_sort: "-share")

  <section class="panel census">
    <header>
      <h2>"What the book held"</h2>
      <p>"The estimate from the sample, the truth, and the type that you made."</p>
    </header>
    <data_table.Table table={@table} label="Symbols" cards={false} class="pin-first">
      view cell(entry, field) {
        match field {
          "name" => <span><Sign symbol={entry.symbol}/>" {entry.name}"</span>
          "estimate" => <Share share={entry.estimate} class="estimate"/>
          "share" => <Share share={entry.share} class="actual"/>
          else => "{@table.cell_text(entry, field)}"
        }
      }
    </data_table.Table>
  </section>
}

view Share(share: F64, ...span) {
  <span ...><i style.width="{share * 30.0}rem"></i><b>{wording.percent(share)}</b></span>
}
