// Gaps 0, 1 and 31 are all beside Basil, and gap 6 is between Hattie and Ivor.
const crowd = Crowd { rows: 3, columns: 3 }

fn sheet_of(ink: [(Gap, Mark)], suppositions: [List<(Gap, Mark)>]) -> Worksheet {
  var sheet = Worksheet(Notes(crowd))
  for (gap, mark) in ink { expect sheet.set(none, gap, mark) }
  for pencil in suppositions {
    letter = sheet.suppose()
    for (gap, mark) in pencil { expect sheet.set(letter, gap, mark) }
  }

  sheet
}

test "a supposition takes the first free letter, and the others keep theirs" {
  var sheet = sheet_of([], [[], [], [(0, :held)], [], [], []])
  expect sheet.suppose() is none
  sheet.drop(2)
  sheet.drop(0)
  expect sheet.open_letters() == [1, 3, 4, 5] and sheet.staged(2) == 1 and sheet.staged(4) == 4
  expect sheet.suppose() == 0
  expect sheet.suppose() == 2
  expect sheet.count_marks(crowd) == 0
}

test "pencil can't change the ink, and shares its hands with the ink but not with other pencil" {
  var sheet = sheet_of([(0, :held), (6, :apart)], [[(1, :held)], []])
  expect not sheet.set(each(0, 1), each(0, 6), each(Mark.all))
  expect not sheet.set(0, 31, :held)
  expect sheet.set(1, 31, :held)
  expect sheet.ink == sheet_of([(0, :held), (6, :apart)], []).ink
}

test "the ink is counted once, and each supposition's pencil in full" {
  expect sheet_of([(0, :held)], [[(1, :held), (6, :apart)], [(1, :held)]]).count_marks(crowd) == 4
}

test "a gap is pencilled if the staged supposition marks it, and not if the ink or another does" {
  sheet = sheet_of([(0, :held), (5, :apart)], [[(1, :held), (6, :apart)], [(31, :held)]])
  expect sheet.pencilled(0, crowd) == [1, 6] and sheet.pencilled(none, crowd) == []
}

test "inking one supposition discards the rest" {
  sheet = sheet_of([(0, :held)], [[(1, :held)], [(31, :held), (6, :apart)]])
  expect sheet.inking(1) == sheet_of([(0, :held), (31, :held), (6, :apart)], [])
}

test "what they share is the handholds and crosses that are alike in every one" {
  a: List<(Gap, Mark)> = [(1, :held), (6, :apart), (5, :held), (10, :held)]
  b: List<(Gap, Mark)> = [(1, :held), (6, :apart), (5, :apart), (10, :held)]
  c: List<(Gap, Mark)> = [(1, :held), (6, :apart), (5, :held)]
  expect sheet_of([(0, :held)], [a, b, c]).inking_shared()
    == sheet_of([(0, :held), (1, :held), (6, :apart)], [])
  expect sheet_of([(0, :held)], [a]).inking_shared() is none
  expect sheet_of([(0, :held)], [a, b, []]).inking_shared() is none
}

test "new ink replaces the pencil on its gaps, and a supposition that's left empty stays open" {
  var sheet = sheet_of([], [[(0, :held)], [], [(0, :apart), (1, :held), (6, :apart)]])
  var wanted = sheet_of([(0, :held), (1, :apart)], [[], [], [(6, :apart)]])
  sheet.drop(1)
  wanted.drop(1)
  expect sheet.with_ink(wanted.ink) == wanted
}

test "ink that's rubbed out doesn't turn into pencil" {
  sheet = sheet_of([(0, :held), (6, :apart)], [[(1, :held)], []])
  expect sheet.with_ink(Notes(crowd)) == sheet_of([], [[(1, :held)], []])
}

test "new ink takes the hands that it needs from the pencil, and no more" {
  sheet = sheet_of([], [[(1, :held), (31, :held), (6, :held)], [(31, :held)], [(31, :apart)]])
  one_hand = sheet_of([(0, :held)], [[(1, :held), (6, :held)], [(31, :held)], [(31, :apart)]])
  both_hands = sheet_of([(0, :held), (1, :held)], [[(6, :held)], [], [(31, :apart)]])
  expect sheet.with_ink(one_hand.ink) == one_hand
  expect sheet.with_ink(both_hands.ink) == both_hands
}
