// The figures on the advisor's tags.
import ./advisor { next_move }
import ./helpers { eyes, game_with, is_near, mold_of, play_all, wait_until }

// The desk, piece by piece

test "with the whole book on the desk, a piece gains 3 + 4 - 5 if it's needed, and else loses 5" {
  game = game_with(["moon moon", "bell"])
  expect appraise(game, mold_of("moon moon bell")) == 6
  expect appraise(game, mold_of("moon moon moon")) == -1
  expect appraise(game, mold_of("eye")) == -5
}

test "bronze saves no carving where there's wood already" {
  var game = game_with(["moon"])
  expect next_move(game) == :cast(0)
  play_all(edit game, [:carve(1)])
  expect appraise(game, mold_of("moon")) == -2 and next_move(game) == :print(1)
}

test "type that's tied up doesn't count toward a page on the desk, unless it's the last" {
  (pages, tag) = each((["moon", "moon", "bell"].list(), 2), (["moon", "moon"].list(), -5))
  var game = game_with(pages)
  play_all(edit game, [:cast(0), :print(1)])
  expect appraise(game, mold_of("moon")) == tag
}

test "wood that's tied up is no reason to pay for bronze that no page needs" {
  game = game_with(["bell"], printed: ["eye"], turn: 8)
  expect appraise(game, mold_of("eye")) == -5
}

test "on the last turn, she counts on only the one page that there's time for" {
  game = game_with(List.filled(15, "moon"), turn: 24)
  expect appraise(game, mold_of("moon moon")) == 3 - 10
}

// The pages to come

test "an unseen symbol is worth something while there are pages to come" {
  game = game_with(["moon"], turn: 1)

  // One sighting and twelve halves give Eye a chance of 1 in 14, of saving 7 coins.
  expect is_near(piece_gain(game, Forecast(game.seen_pages()), game.desk(), :eye, 1), 0.5 - 5.0)
}

test "her appraisal counts the sample, every page that's been printed and the desk" {
  printed = each(0..=11)
  game = game_with(eyes(15 - printed), printed: eyes(printed), turn: 7 + printed)

  // She has seen one Moon, in the sample, and an Eye on each other page. A Moon would be paid 3 in
  // each run of up to three unread pages that needed it, and save one carving at most.
  share = 1.5 / F64(1 + printed + 3 + 6)
  unread = F64(12 - printed)
  run = min(unread, 3.0)
  uses = (1.0 - (1.0 - share).pow(run)) * unread / run
  expect F64(appraise(game, mold_of("moon"))) == (3.0 * uses + 4.0 * min(uses, 1.0) - 5.0).round()
}

// A commission's seals

test "a tag counts the seal that a mold would win, until the page is late" {
  var game = game_with(["moon moon moon bell"], stock: 3, turn: 10, kind: :commission)
  expect appraise(game, mold_of("bell")) == 20 - 9 + 4 - 5
  wait_until(edit game, 11)
  expect appraise(game, mold_of("bell")) == 1 + 4 - 5
}

test "in a commission that can't be finished, a tag counts the seal but no carving" {
  pages = ["eye", "eye", "moon moon bell", "eye"]
  game = game_with(pages, stock: 2, printed: ["eye"], turn: 24, kind: :commission)
  expect appraise(game, mold_of("bell")) == 15 - 6 - 5
}
