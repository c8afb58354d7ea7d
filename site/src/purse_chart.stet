// The player's purse and the advisor's, turn by turn.
import ./accounts { starting_purse }
import ./schedule { last_turn }

const left = 30
const turn_width = 13
const top = 8
const height = 110
const coins_between_gridlines = 150

// The coins at the bottom and the top of the plot.
type Scale { low: Int, high: Int }

fn Scale.new(amounts: [Int]) -> Scale {
  Scale { low: min(amounts.min() else 0, 0), high: max(amounts.max() else 0, starting_purse) }
}

fn Scale.y(self, coins: Int) -> Int { top + (@high - coins) * height / (@high - @low) }

fn x(turn: Int) -> Int { left + turn * turn_width }

fn Scale.points(self, history: [Int]) -> Text {
  List.filled_by(history.size, turn => "{x(turn)},{@y(history[turn])}").join(" ")
}

pub view PurseChart(yours: List<Int>, hers: List<Int>) {
  live scale = Scale(yours + hers)

  <figure>
    <figcaption>
      "Coins, turn by turn "
      <span class="yours">"━ You"</span> " "
      <span class="hers">"┅ Advisor"</span>
    </figcaption>
    <svg viewBox="0 0 350 136" role="img" aria-label="Your purse and the advisor's after each turn">
      for coins in 0..=@scale.high by coins_between_gridlines {
        <path d="M{left} {@scale.y(coins)} H{x(last_turn)}"/>
        <text x={left - 5} y={@scale.y(coins) + 4}>"{coins}"</text>
      }
      for turn in 6..=last_turn by 6 { <text x={x(turn) + 5} y="133">"{turn}"</text> }
      <polyline class="hers" points={@scale.points(hers)}/>
      <polyline class="yours" points={@scale.points(yours)}/>
    </svg>
  </figure>
}

expect Scale([150, -20, 200]).points([150, -20, 200]) == "30,33 43,118 56,8"
