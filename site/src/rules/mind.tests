fn fear_left(temperament: Fear, treatment: [(Reaction, Occasion)]) -> Fear {
  var mind = Mind(temperament)
  for (reaction, occasion) in treatment {
    mind.remember(:treated(Treatment { week: 1, reaction, occasion }))
  }

  mind.fear
}

test "each reaction's effect depends on the occasion" {
  expect Occasion.all.map(occasion => fear_left(5, [(:praise, occasion)])) == [6, 3, 7]
  expect Occasion.all.map(occasion => fear_left(5, [(:forgive, occasion)])) == [5, 4, 2]
  expect Occasion.all.map(occasion => fear_left(5, [(:blame, occasion)])) == [7, 9, 8]
}

test "goodwill can't be saved up against a later outburst" {
  expect fear_left(1, [(:forgive, :caught), (:forgive, :caught), (:blame, :bad_news)]) == 4
}

test "each mirror that's seen to be passed adds 2 to fear, which stops at 10" {
  var mind = Mind(5), fears = List<Fear>()
  for week in [3, 6, 9] {
    mind.remember(:saw_pass(:c2, week))
    fears.push(mind.fear)
  }

  expect fears == [7, 9, 10] and mind.memories.size == 3
}
