import ./examples { towns }

test "a record with two faults is rejected once, and a blank line counts" {
  trial = Trial(towns(), ["001Rabat   ", "   Essaouir", "", "001Rabat   "])
  expect (trial.converted, trial.rejected) == (2, 2)
}

test "any lines are each counted once" (lines: List<Text>) {
  trial = Trial(towns(), lines.map(line => line.pad_end(11)))
  expect trial.converted + trial.rejected == lines.size
}
