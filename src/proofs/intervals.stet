// What a stream means, in exact arithmetic, and why a writer's stream means what it was given.
part of coder

// The streams whose first `size` bytes are a number from `low` up to `low + range`.
spec data Interval { size: Int, low: Int, range: Int }

spec fn everything() -> Interval { Interval { size: 8, low: 0, range: (1 << 64) - 1 } }

// The first `size` bytes of a stream, as one number. Words past its end are zero.
spec fn leading(stream: [u8], size: Int) -> Int {
  decreases size

  if size < 4 { return 0 }
  word = if size <= stream.size { big_endian(stream[size - 4..size]) } else { 0 }
  leading(stream, size - 4) * (1 << 32) + word
}

spec fn Interval.holds(self, stream: [u8]) -> Bool {
  stream.size % 4 == 0
    and @size % 4 == 0
    and @size <= stream.size + 4
    and @low <= leading(stream, @size) < @low + @range
}

// A symbol's shares, and one of the 2^bits places in them.
data Step { start: u16, end: u16, bits: PlainBits, place: u8 }

spec fn Step.is_valid(self) -> Bool { @start < @end <= all_shares and @place < 1 << @bits }

spec fn Model.step(self, symbol: Symbol, place: u8, bits: PlainBits) -> Step {
  Step { start: @starts[symbol], end: @starts[symbol + 1], bits, place }
}

// The step's part of a range is this wide, and starts this far into it.
spec fn Step.width(self, range: Int) -> Int { range / all_shares * (@end - @start) / (1 << @bits) }
spec fn Step.rise(self, range: Int) -> Int { range / all_shares * @start + @width(range) * @place }

spec fn Interval.after(self, step: Step) -> Interval {
  opaque
  (low, range) = (@low + step.rise(@range), step.width(@range))
  if range >= min_range { return Interval { size: @size, low, range } }
  Interval { size: @size + 4, low: low * (1 << 32), range: range * (1 << 32) }
}

// The number that has these bytes, and then these 64 bits.
spec fn joined(bytes: [u8], low: u64) -> Int { big_endian(bytes) * (1 << 64) + low }

spec fn Writer.interval(self) -> Interval {
  Interval { size: @bytes.size + 8, low: joined(@bytes, @low), range: @range }
}

spec fn Reader.interval(self) -> Interval {
  Interval { size: @at, low: leading(@bytes, @at) - @offset, range: @range }
}

// The symbol and the place that a reader comes to next.
spec fn Reader.reads(self, model: Model, is_code: Bool) -> (Symbol, u8) fails BadStream {
  share = @range / all_shares
  if @offset / share >= all_shares { fail BadStream {} }

  symbol = model.symbol_at(u16(@offset / share))
  bits = bits_of(symbol, is_code)
  width = model.step(symbol, 0, bits).width(@range)
  if width <= 0 { fail BadStream {} }
  place = (@offset - share * model.starts[symbol]) / width
  if place < 0 or place >= 1 << bits { fail BadStream {} }
  if width < min_range and @at != @bytes.size and @at + 4 > @bytes.size { fail BadStream {} }
  (symbol, u8(place))
}

// A reader takes the step that the writer took, since no other step's interval holds the stream.
proof fn follows(reader: Reader, model: Model, symbol: Symbol, place: u8, is_code: Bool) {
  spec step = model.step(symbol, place, bits_of(symbol, is_code))

  require step.is_valid(), reader.interval().after(step).holds(reader.bytes)

  claim reader.reads(model, is_code) == (symbol, place)

  nests(reader.interval(), step, reader.bytes)
  narrows(reader.range, step.start, step.end, step.bits, place)
  spec share = reader.range / all_shares
  prove step.start <= reader.offset / share < step.end
  prove every j in 0..=16 {
    every k in j..=16 { model.starts[j] <= model.starts[k] }
  }

  prove model.symbol_at(u16(reader.offset / share)) == symbol
  prove (reader.offset - share * step.start) / step.width(reader.range) == place
}

// A stream that's in a step's interval is in that step's part of the one before.
proof fn nests(outer: Interval, step: Step, stream: [u8]) {
  require min_range <= outer.range < 1 << 64, outer.size >= 0, step.is_valid()
  claim min_range <= outer.after(step).range < 1 << 64 and outer.after(step).size >= 0
  claim if outer.after(step).holds(stream) {
    outer.holds(stream)
      and 0
        <= leading(stream, outer.size) - outer.low - step.rise(outer.range)
        < step.width(outer.range)
  }

  narrows(u64(outer.range), step.start, step.end, step.bits, step.place)
}

proof fn one_more_word(bytes: [u8], word: u32) {
  claim big_endian(bytes + big_endian_bytes(word, 4)) == big_endian(bytes) * (1 << 32) + word
  claim pow256(bytes.size + 4) == pow256(bytes.size) * (1 << 32)
}

proof fn leading_words(stream: [u8], size: Int) {
  require 0 <= size <= stream.size, size % 4 == 0
  decreases size
  claim leading(stream, size) == big_endian(stream[..size])

  if size > 0 { leading_words(stream, size - 4) }
}

proof fn one_byte_changed(before: [u8], after: [u8], at: Int) {
  require 0 <= at < before.size, after.size == before.size
  require every k in 0..before.size { k == at or after[k] == before[k] }
  claim big_endian(after) - big_endian(before)
    == (after[at] - before[at]) * pow256(before.size - at - 1)

  last = before.size - 1
  if at < last { one_byte_changed(before[..last], after[..last], at) }
}
