test "only this turn's moves can be taken back, and refused ones aren't kept" {
  var journal = Journal { book: 1377 }
  for _ in 1..=8 { journal.add(:cast(0)) }
  journal.add(:carve(1))
  expect journal.moves.size == 8
  for left in [7, 6, 6] {
    journal.take_back()
    expect journal.moves.size == left
  }
}

test "any list of moves can be replayed" (journal: Journal) {
  expect journal.replay().shop.turn <= 25
}
