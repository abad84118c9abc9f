test of_square {
  10, 11, 10, 10 => -1
  10, 10, 10, 13 => 3
  0, 50, 30, 80  => 0
}
