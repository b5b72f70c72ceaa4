import ./samples { at }

test "three marks that form a triangle meet the rule" {
  expect shortfall([at(0, 0), at(700, 0), at(0, 500)]) is none
  expect shortfall([at(0, 0), at(0, 0), at(1, 0), at(2, 0), at(2, 1)]) is none
}

test "a repeated position counts once" {
  expect shortfall([]) == :too_few_positions
  expect shortfall([at(1, 1), at(1, 1), at(1, 1)]) == :too_few_positions
  expect shortfall([at(1, 1), at(2, 5), at(1, 1), at(2, 5)]) == :too_few_positions
}

test "a line is judged exactly, where floats would round" {
  expect shortfall([at(0.1, 0.3), at(0.2, 0.6), at(0.7, 2.1)]) == :on_one_line
  expect shortfall([at(0.1, 0.3), at(0.2, 0.6), at(0.7, 2.100001)]) is none

  ends = [at(-1_000_000, -1_000_000), at(1_000_000, 1_000_000)]
  expect shortfall([ends[0], ends[1], at(999_999.999999, 999_999.999999)]) == :on_one_line
  expect shortfall([ends[0], ends[1], at(999_999.999999, 1_000_000)]) is none
}

test "the center doesn't depend on where the marks crowd" {
  expect center([at(10, -5), at(11, 0), at(12, 0), at(691, 20)]) == at(350.5, 7.5)
}
