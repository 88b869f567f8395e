import glue

test "the old rounding takes each cell to the nearest piece, whatever the totals" {
  expect old_table([120], [1, 2, 2, 1]) == [[20, 40, 40, 20]]
  expect old_table([100, 50], [1, 1, 1]) == [[33, 33, 33], [17, 17, 17]]
}

test "the old rounding takes a half up" { expect old_table([1, 5], [1, 1]) == [[1, 1], [3, 3]] }

test "the allowance is rounded up in each cell, and an empty cell stays empty" {
  expect cutting_table([[0, 1, 33], [34, 100, 101]], 3) == [[0, 2, 34], [36, 103, 105]]
  expect cutting_table([[40, 41]], 2.5) == [[41, 43]]
  expect cutting_table([[7]], 0) == [[7]]
}

// In floating point, 100 * 1.1 is a little over 110.
test "the allowance is exact" { expect cutting_table([[100]], 10) == [[110]] }

test "a cutting quantity that's too large to count is refused" {
  expect cutting_table([[Int.max_value()]], 0) == [[Int.max_value()]]
  expect cutting_table([[Int.max_value()]], 0.01) fails TooManyPieces {}
  expect cutting_table([[1, 1], [1, Int.max_value()]], 0.01) fails TooManyPieces {}
}

test "an exception in the module is a failure that has its message" {
  _ = old_table([1], [0]) catch glue.LibraryError(error) {
    expect error.message.starts_with("ZeroDivisionError")
    return
  }

  panic("a ratio of 0 gave a table")
}

// `answer_next` sets the operation's next result, so these tests don't run the Python.
test "a table of the wrong shape is refused" {
  wrong: Table = each([], [[1]], [[1, 1, 1]], [[1, 1], [1, 1]])
  Factory.breakdown.answer_next(wrong)
  expect old_table([2], [1, 1]) fails WrongAnswer.wrong_shape
  Factory.with_allowance.answer_next(wrong)
  expect cutting_table([[1, 1]], 3) fails WrongAnswer.wrong_shape
}

test "an allowance that takes pieces away is refused" {
  Factory.with_allowance.answer_next([[11, 9]])
  expect cutting_table([[10, 10]], 3) fails WrongAnswer.cut_short
}
