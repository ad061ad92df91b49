test "a process counts if it's in the group and hasn't exited, whatever its name" {
  expect may_be_running_in("8 (sleep) {each("R", "S", "D", "T")} 1 7 3 0", 7)
  expect may_be_running_in("8 (a) Z 1 9 (b) S 1 7 3 0", 7)
  expect not may_be_running_in("7 (sh) Z 1 7 3 0", 7)
  expect not may_be_running_in("7 (sh) S 7 70 7 0", 7)
}

test "a process that can't be made out may be in the group" {
  expect may_be_running_in(each("", "8 (sleep) S 1"), 7)
}
