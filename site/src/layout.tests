test "each handhold gets an arm of its own" {
  expect arms_of(7, Holds()) == Arms { left: :rest, right: :rest }
  expect arms_of(7, Holds.along([[6, 7, 8]])) == Arms { left: :sideways, right: :sideways }
  expect arms_of(7, Holds.along([[1, 7, 13]])) == Arms { left: :up, right: :down }
  expect arms_of(7, Holds.along([[6, 7, 1]])) == Arms { left: :sideways, right: :up }
  expect arms_of(7, Holds.along([[6, 7, 13]])) == Arms { left: :sideways, right: :down }
  expect arms_of(7, Holds.along([[8, 7, 1]])) == Arms { left: :up, right: :sideways }
  expect arms_of(7, Holds.along([[8, 7, 13]])) == Arms { left: :down, right: :sideways }
}
