test "a run of repeats can wrap around" {
  expect without_repeats([1, 1, 2, 3, 3, 1]) == [1, 2, 3]
  expect without_repeats([1, 2]) == [1, 2]
  expect without_repeats([7, 7, 7]) == [7]
  expect without_repeats(List<Int>()).is_empty()
}
