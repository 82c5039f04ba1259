test "the ready item with the least key is taken, and a circle is left" {
  expect take_in_turn([[], [0], [], [], [4]], [2, 0, 1, 1, 0]) == [2, 3, 0, 1]
}
