import ./samples { Sample }

test "levels read back as they were written" (levels: List<Height>) {
  expect read_levels(write_levels(levels)) == levels
}

test "a sample is unchanged by going through the keeper's form" {
  for sample in Sample.all {
    expect Plan("Cove", sample.design()).design() == sample.design()
  }
}

test "a row can be pasted, but has to be whole numbers in range, and of the right length" {
  expect read_levels(" 0,1, 2\t3\n12 ") == [0, 1, 2, 3, 12]
  expect read_ground("0 1 2 3 4 5 6 12") is not none
  expect read_ground("0 1 2 3 4 5 6 {each("", "13", "-1", "1.5", "x", "99999999999999999999")}")
    is none
  expect read_ground("1 ".repeat(48)) is not none and read_ground("1 ".repeat(49)) is none
  expect read_tides("1 ".repeat(24)) is not none
    and read_tides("1 ".repeat(each(0, 23, 25))) is none
}
