import system { FakeStdout }

test "the demo counts the parcels that plain arithmetic finds overweight" {
  var rng = random.new(1)
  contents = List.filled_by(1000, _ => rng.between(100, 31_000))
  expected = contents.map(grams => grams + rng.between(20, 2_000)).count(grams => grams > 30_000)

  var stdout = FakeStdout.new()
  with Console = edit stdout { report(1000) }
  expect stdout.out.utf8_lossy().starts_with("{expected} of 1,000 parcels are over 30000 g.\n")
}
