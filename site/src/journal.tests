import json
import ./helpers { careless_moves }
import ./saves { after_waiting, pinned_save }
import ./shop { Shop }

test "only this turn's moves can be taken back, and refused ones aren't kept" {
  var journal = Journal { book: 1377 }
  for _ in 1..=8 { journal.take_step(:play(:cast(0))) }
  journal.take_step(:play(:carve(1)))
  expect journal.moves.size == 8
  for left in [7, 6, 6] {
    journal.take_step(:take_back)
    expect journal.moves.size == left
  }
}

test "any list of moves can be replayed" (book: BookNumber, kind: Kind, moves: List<Move>) {
  expect Journal { book, kind, moves }.replay().game.shop.turn <= 25
}

test "Undo takes back a move even if the save ends with refused ones" {
  var journal = after_waiting(6, then: [:cast(0), :cast(1)])
  expect journal.replay().game.purse() == 140
  journal.take_step(:take_back)
  expect journal.replay().game.purse() == 150
}

test "Undo steps back through a turn's purchases, and never past its start" (
  number: BookNumber,
  seed: u32,
) {
  // The shop as the turn began, and after each purchase since.
  kind = each(Kind.ordinary, Kind.commission)
  var journal = Journal { book: number, kind }, stages: List<Shop> = [Shop(kind)]
  for move in careless_moves(Book(number), seed, kind) {
    before = journal.moves.size
    journal.take_step(:play(move))
    if journal.moves.size == before { continue }
    now = journal.replay().game.shop
    if now.turn != stages[0].turn { stages.clear() }
    stages.push(now)

    var undone = copy journal
    for at in reverse 0..stages.size {
      undone.take_step(:take_back)
      expect undone.replay().game.shop == stages[max(at - 1, 0)]
    }
  }

  expect journal.replay().game.is_over()
}

test "a replay names the worst damage, which lasts until a step is allowed" {
  (text, damage) = each(
    (`{"book":1377,"moves":[{"print":1}]}`, Damage.refused_moves),
    (`{"book":1377,"moves":[{"print":1}],"note":1}`, Damage.partly_unreadable),
  )
  var journal = json.decode<Journal>(text)
  expect journal.replay(is_stand_in: true).damage == :unreadable
  journal.take_step(each(Step.take_back, Step.play(:print(1))))
  expect journal.replay().damage == damage
  journal.take_step(each(Step.play(:wait), Step.start(1377, :ordinary)))
  expect journal.replay().damage is none
}

// If this fails, a change to the rules or the books has rewritten the games that people have saved.
test "a game that was saved by an earlier version still plays out as it did" {
  (kind, purse) = each((Kind.ordinary, 304), (Kind.commission, 392))
  game = json.decode<Journal>(pinned_save(kind)).replay().game
  expect (game.shop.prints.size, game.purse()) == (15, purse)
}

test "a game is still saved in the same words, which name no kind if it's ordinary" {
  text = pinned_save(each(Kind.ordinary, Kind.commission))
  expect json.encode(json.decode<Journal>(text)) == text
}
