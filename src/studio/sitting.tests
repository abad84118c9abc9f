test "an order for no work is a plain crop" {
  original_file = photograph(20, 30)
  original = picture.parse(original_file)
  finished_file =
    finish(original_file, Order { area: Rectangle { x: 3, y: 7, width: 10, height: 12 } })
  finished = picture.parse(finished_file)
  for y in 0..12 {
    expect finished.span(0, y, 10) == original.span(3, 7 + y, 10)
  }
}
