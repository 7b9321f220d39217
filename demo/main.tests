import system { FakeStdout }

// The counts are exact, so this also notices any change to the worlds that a seed gives.
test "the demo shows each kind of answer" {
  var stdout = FakeStdout.new()
  code = with Console = edit stdout { main() }
  expect code == 0
  printed = stdout.out.utf8_lossy()
  expect printed.contains("90% of trips take at most 88 minutes.")
  expect printed.lines().last_items(4) == [
    "With 57 minutes: no (happened: 20, did not: 44, excluded: 0)",
    "With 89 minutes: undecided (happened: 4555, did not: 445, excluded: 0)",
    "With 100 minutes: yes (happened: 310, did not: 10, excluded: 0)",
    "With 100 minutes, in a storm: no (happened: 148, did not: 39, excluded: 709)",
  ]
}
