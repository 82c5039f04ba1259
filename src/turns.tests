test "the last ready item with the greatest key is taken, and a circle is left" {
  expect take_in_turn([[], [0], [], [], [4]], [0, 2, 1, 1, 2]) == [3, 2, 0, 1]
}
