import ./cast { name_of }

test "Lesson 2's advice names both guests in the trial that it's about" {
  trial = puzzle(2).clues[1].trial
  absent = trial.absent else panic("nobody steps out")
  expect advice(2)[0].contains(name_of(trial.source)) and advice(2)[0].contains(name_of(absent))
}
