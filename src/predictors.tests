test from_neighbors {
  10, 20, 5     => 20  // An edge: the corner is darker than both.
  10, 20, 200   => 10
  10, 20, 12    => 18  // A slope: left + above - corner.
  255, 250, 251 => 254
}

test drift {
  0, 0, 0, 2         => 0
  0, 1, 1, 1         => 1
  255, 255, 0, 0     => 0
  255, 255, 255, 0   => 255
  7, 7, 7, 7         => 7
  128, 128, 128, 128 => 128
}

// Each row is two pixels wide, and each pixel has a predictor of its own.
data TestRow { finished: [u8; 6], painted: [u8; 6], predictors: [Predictor; 2] }

test "rebuilding from the errors gives the pixels, whichever predictors are mixed" (
  picture: List<TestRow>,
) {
  var encoder = History.new(2), decoder = History.new(2), errors = [u8(0); 6]
  for row in picture {
    encoder.next_row()
    decoder.next_row()
    encoder.set_row(row.finished, row.painted)
    for x, predictor in row.predictors {
      encoder.find_errors(predictor, edit errors)
      decoder.rebuild(predictor, 3 * x, row.painted.chunk(x, 3), errors.chunk(x, 3))
    }

    expect decoder.row() == row.finished[..]
  }
}

test "a row is rebuilt when its last run is short" (row: TestRow) {
  expect rebuilds_row(History.new(2), History.new(2), row.finished, row.painted, row.predictors, 4)
}

test "an area that's evenly brightened has no errors inside it" {
  var history = History.new(3), errors = [u8(0); 9]
  for painted in [[u8(5), 90, 17, 200, 3, 44, 8, 8, 120], [u8(70), 1, 33, 9, 150, 61, 0, 99, 2]] {
    history.next_row()
    history.set_row(painted.map(sample => sample + 12), painted)
  }

  history.find_errors(:original, edit errors)
  expect errors.chunk(1, 3) == [0, 0, 0]
}
