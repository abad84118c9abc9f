import random

fn written(codes: [Code]) -> List<u8> {
  var writer = Writer.new(), model = Model.new()
  for code in codes { writer.put_code(edit model, code) }
  writer.finish()
}

fn read_back(stream: [u8], count: Size) -> List<Code> {
  var reader = Reader.new(stream), model = Model.new()
  codes = List.filled_by(count, _ => reader.next_code(edit model))
  reader.finish()
  codes
}

test to_code {
  0   => 0
  255 => 1
  1   => 2
  127 => 254
  128 => 255
}

test "the groups cover every code once" {
  for symbol in 0..16 {
    end = if symbol == 15 { 256 } else { Int(first_codes[symbol + 1]) }
    expect Int(first_codes[symbol]) + (1 << plain_bits[symbol]) == end
  }
}

test "codes read back" (codes: List<Code>) { expect read_back(written(codes), codes.size) == codes }

test "symbols and codes read back, with a model for each context" (message: List<Item>) {
  expect reads_back(message, [Model.new(); 256])
}

// Long runs push a model to its extremes, and the code after one gets the narrowest range there is.
test "long runs and surprises read back" (seed: u8) {
  var rng = random.new(seed), codes = List<Code>()
  for _ in 0..20 {
    codes.grow_by(rng.below(600), rng.choice([u8(0), 1, 7, 255]) else 0)
    codes.append(rng.bytes(rng.below(30)))
  }

  expect read_back(written(codes), codes.size) == codes
}

test "a carry runs through bytes that are full" {
  var bytes: List<u8> = [1, 2, 255, 255]
  carry(edit bytes)
  expect bytes == [1, 3, 0, 0]
}

test "every symbol keeps a share, whatever the model has seen" (runs: List<(Symbol, u8)>) {
  var model = Model.new()
  for (symbol, length) in runs {
    for _ in 0..8 * Int(length) { model.learn(symbol) }
    expect model.starts[0] == 0 and model.starts[16] == all_shares
    for k in 0..16 { expect model.starts[k] < model.starts[k + 1] }
  }
}

test "the size is close to the entropy" {
  expect 80_000 / max_symbols_per_byte < written(List.filled(80_000, u8(0))).size <= 16

  // One code in ten is 1, which is 0.469 bits a code, or 4,690 bytes.
  var rng = random.new(1)
  expect written(List.filled_by(80_000, _ => u8(Int(rng.chance(0.1))))).size < 4800
}

test "the position only rises, and ends within the stream's last word" (codes: List<Code>) {
  stream = written(codes)
  var reader = Reader.new(stream), model = Model.new()
  expect reader.position() == 0
  for _ in codes {
    before = reader.position()
    _ = reader.next_code(edit model)
    expect reader.position() >= before
  }

  expect 0 <= stream.size * parts_per_byte - reader.position() <= 4 * parts_per_byte
}

test "a stream that's too short or too long is refused" {
  var rng = random.new(2)
  stream = written(rng.bytes(100))
  for size in 0..stream.size - 4 { expect read_back(stream[..size], 100) fails BadStream {} }
  expect read_back(concat([stream, [0, 0, 0, 0]]), 100) fails BadStream {}
}

test "any bytes are read or refused, without a panic" (stream: List<u8>) {
  codes = read_back(stream, 8) catch _ { return }
  expect codes.size == 8
}
