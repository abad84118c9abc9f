// Each row has two tiles, of two pixels each.
data TestRow { modes: [Mode; 2], errors: [[u8; 6]; 2] }

test "modes and errors read back" (picture: List<TestRow>) {
  var writer = Writer.new(), writing = Contexts.new(4)
  for row in picture {
    writing.next_row()
    for column, mode in row.modes {
      writing.put_mode(edit writer, mode)
      writing.put_errors(edit writer, mode, 6 * column, row.errors[column])
    }
  }

  stream = writer.finish()
  var reader = Reader.new(stream), reading = Contexts.new(4), errors = [u8(0); 6]
  for row in picture {
    reading.next_row()
    for column, mode in row.modes {
      expect reading.next_mode(edit reader) == mode
      reading.next_errors(edit reader, mode, 6 * column, edit errors)
      expect errors == if mode.form is :exact { [u8(0); 6] } else { row.errors[column] }
    }
  }

  expect reader.finish() succeeds
}

test "a symbol that isn't a mode is refused" {
  var writer = Writer.new(), model = Model.new()
  writer.put_symbol(edit model, 6)
  stream = writer.finish()
  var reader = Reader.new(stream), contexts = Contexts.new(1)
  expect contexts.next_mode(edit reader) fails coder.BadStream {}
}
