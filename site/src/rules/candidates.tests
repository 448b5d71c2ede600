import ./samples { large_trial }

test "a short search gets the 48 likeliest swaps, with at most 24 for one plant" (seed: u32) {
  survey = Survey(large_trial(seed, 15, 15, 0.7))
  guesser = Guesser(survey, :short)
  sources = survey.field.indexes_where(it => it.is_planted()).first_items(1 + Int(seed % 6))
  targets = List.filled_by(225, at => at).filter(at => not sources.has(at))

  var expected = List<Swap>()
  for guess in sources.flat_map(from => guesser.guesses_from(from, targets)).sorted() {
    if expected.size < 48 and expected.count(it => it.from == guess.from) < 24 {
      expected.push(Swap { from: guess.from, to: guess.to })
    }
  }

  expect guesser.swaps_between(sources, targets) == expected
}
