import ./helpers { careless_moves }
import ./shop { Shop }

test "only this turn's moves can be taken back, and refused ones aren't kept" {
  var journal = Journal { book: 1377 }
  for _ in 1..=8 { journal.add(:cast(0)) }
  journal.add(:carve(1))
  expect journal.moves.size == 8
  for left in [7, 6, 6] {
    journal.take_back()
    expect journal.moves.size == left
  }
}

test "any list of moves can be replayed" (journal: Journal) {
  expect journal.replay().shop.turn <= 25
}

test "Undo takes back a move even if the save ends with refused ones" {
  var journal = Journal {
    book: 1377,
    moves: List.filled(6, Move.wait) + [Move.cast(0), Move.cast(1)],
  }

  expect journal.replay().purse() == 140
  journal.take_back()
  expect journal.replay().purse() == 150
}

test "Undo steps back through a turn's purchases, and never past its start" (
  number: BookNumber,
  seed: u32,
) {
  // The shop as the turn began, and after each purchase since.
  var journal = Journal { book: number }, stages: List<Shop> = [Shop()]
  for move in careless_moves(Book(number), seed) {
    before = journal.moves.size
    journal.add(move)
    if journal.moves.size == before { continue }
    now = journal.replay().shop
    if now.turn != stages[0].turn { stages.clear() }
    stages.push(now)

    var undone = copy journal
    for at in reverse 0..stages.size {
      undone.take_back()
      expect undone.replay().shop == stages[max(at - 1, 0)]
    }
  }

  expect journal.replay().is_over()
}
