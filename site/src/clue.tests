import ./grid { Crowd }
import ./helpers { between }

// 0 - 1   2
//     |
// 6   7   8
const secret = Holds.along([[0, 1, 7]])
const blank = Notes(Crowd { rows: 2, columns: 3 })
const clue = Clue.observe(Trial { source: 0, absent: 6 }, secret)

test "a clue turns on the next open gap, and never on one to the guest who stepped out" {
  expect clue.counts == [2, 1, 0, 0, 0, 0]
  expect clue.judge(blank) == :turns_on(between(0, 1))
}

test "a clue is contradicted when too many would jump, or when too few are hemmed in" {
  too_many = blank.deciding(between(0, 1), true).deciding(between(1, 2), true)
  expect clue.judge(too_many) == :contradicted
  expect clue.judge(blank.deciding(between(0, 1), false)) == :contradicted
}

test "a clue that's explained is only settled once the tingle has no way onward" {
  explained = blank.deciding(between(0, 1), true).deciding(between(1, 7), true)
  expect clue.is_explained_by(explained.holds)
  expect clue.judge(explained) == :turns_on(between(7, 8))
  expect clue.judge(explained.deciding(between(7, 8), false)) == :settled
}
