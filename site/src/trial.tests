import random

// 0 - 1   2
//     |   |
// 6   7 - 8
const chain = Holds.along([[0, 1, 7, 8, 2]])

// 0 - 1 - 2
// |       |
// 6 - 7 - 8
const ring = Holds.along([[0, 1, 2, 8, 7, 6, 0]])

test "the tingle runs both ways along a chain" {
  ripple = Trial { source: 7 }.ripple(chain)
  expect [0, 1, 7, 8, 2, 6].map(guest => ripple.beats[guest] else 99) == [2, 1, 0, 1, 2, 99]
  expect ripple.counts() == [3, 2, 0, 0, 0, 0]
}

test "stepping out cuts a chain, but the tingle goes the long way round a ring" {
  trial = Trial { source: 0, absent: 1 }
  expect trial.counts(chain) == [1, 0, 0, 0, 0, 0]
  expect trial.counts(ring) == [2, 3, 0, 0, 0, 0]
  expect trial.ripple(ring).beats[2] == 4
  expect Trial { source: 0 }.ripple(ring).beats[2] == 2
}

test "a guest who holds no hands jumps alone" {
  expect Trial { source: 35 }.counts(chain) == [0, 0, 0, 0, 0, 1]
}

// A slow and plain ripple, which sweeps every handhold once for each beat.
fn swept_beats(holds: Holds, trial: Trial) -> [Size?; guest_count] {
  var beats: [Size?; guest_count] = [none; guest_count]
  beats[trial.source] = 0
  for beat in 0..guest_count {
    for gap in holds.gaps() {
      (a, b) = (grid.first_guest(gap), grid.second_guest(gap))
      if trial.absent == a or trial.absent == b { continue }
      if beats[a] == beat and beats[b] is none { beats[b] = beat + 1 }
      if beats[b] == beat and beats[a] is none { beats[a] = beat + 1 }
    }
  }

  beats
}

test "everyone jumps on the same beat as in a plain sweep" (seed: u16, trial: Trial) {
  var rng = random.new(seed), holds = Holds()
  for _ in 0..80 { holds.join(rng.below(grid.gap_count)) }
  expect trial.ripple(holds).beats == swept_beats(holds, trial)
}

test "a ripple can be stopped on any beat" {
  ripple = Trial { source: 7 }.ripple(chain)
  expect ripple.last_beat() == 2
  expect [-1, 0, 1, 2].map(beat => ripple.until(beat).counts().sum()) == [0, 1, 3, 5]
}
