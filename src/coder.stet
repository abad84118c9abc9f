// An adaptive range coder for small signed numbers.
//
// The stream is one long fraction, written 32 bits at a time. Each symbol narrows a range around
// that fraction in proportion to how often its model has seen it, so a symbol that's nearly certain
// costs a small part of a bit.

must not panic

part proofs/intervals, proofs/models, proofs/reading_back

// A signed byte, renumbered so that small ones come first: 0, -1, 1, -2, 2…
pub type Code = u8

pub type Symbol = Int where 0 <= it < 16

// The stream ended early, or holds something that no writer makes.
pub data BadStream {}

pub inline fn to_code(error: u8) -> Code {
  claim from_code(result) == error by bits
  claim (result == 0) == (error == 0) by bits

  (error <<% 1) ^ u8.wrap(i8.wrap(error) >> 7)
}

pub inline fn from_code(code: Code) -> u8 { (code >> 1) ^ (u8(0) -% (code & 1)) }

// A code is written as the symbol of its group, and then its place in the group as plain bits.
type PlainBits = Int where 0 <= it <= 7

const first_codes: [u8; 16] = [0, 1, 2, 3, 4, 5, 6, 7, 8, 12, 16, 24, 32, 48, 64, 128]
const plain_bits: [PlainBits; 16] = [0, 0, 0, 0, 0, 0, 0, 0, 2, 2, 3, 3, 4, 4, 6, 7]
const groups: [u8; 256] = group_of_each_code()

fn group_of_each_code() -> [u8; 256] {
  var symbols = [u8(0); 256]
  for symbol, first in first_codes { symbols[Int(first)..].fill(u8(symbol)) }
  symbols
}

inline fn bits_of(symbol: Symbol, is_code: Bool) -> PlainBits {
  if is_code { plain_bits[symbol] } else { 0 }
}

const share_bits = 15
const all_shares = 1 << share_bits

// A symbol never gets the last 15 shares, so it takes at least 0.00066 bits.
pub const max_symbols_per_byte = 12_200

// How likely each symbol is. Symbol s has the shares from starts[s] up to starts[s + 1], and always
// has at least one.
pub type Model { starts: [u16; 17], seen: u8 }
  claim @starts[0] == 0 and @starts[16] == all_shares
  claim every k in 0..16 { @starts[k] < @starts[k + 1] }

pub fn Model.new() -> Model {
  var starts = [u16(0); 17]
  for symbol in 0..=16 { starts[symbol] = u16(symbol * all_shares / 16) }
  Model { starts, seen: 0 }
}

type Rate = Int where 1 <= it <= 7

// Moves the shares part of the way toward `symbol`: half at first, and 1/128 once it has settled.
inline fn Model.learn(edit self, symbol: Symbol) {
  rate = min(u64(@seen).bit_width() + 1, 7)
  @seen = min(@seen, 254) + 1

  spec before = @starts
  var starts = [i16(0); 16]
  for k in 0..16 { starts[k] = i16.wrap(@starts[k]) }

  for k in 0..16 {
    starts[k] = moved(starts[k], certain_starts[symbol][k], rate)
  }

  for k in 0..16 { @starts[k] = u16.wrap(starts[k]) }

  prove every k in 0..16 { @starts[k] < @starts[k + 1] } by {
    keeps_a_share(before, symbol, rate, k)
  }
}

spec fn Model.after(self, symbol: Symbol) -> Model {
  opaque
  var model = self
  model.learn(symbol)
  model
}

// A step is rounded away from zero, or a model would stall short of being certain.
inline fn moved(start: i16, goal: i16, rate: Rate) -> i16 {
  claim if start >= 0 and goal >= 0 { min(start, goal) <= result <= max(start, goal) } by bits

  gap = goal -% start
  start +% (gap >> rate) +% if gap > 0 { i16(1) } else { 0 }
}

// For each symbol, the starts of a model that has seen nothing else.
const certain_starts: [[i16; 16]; 16] = starts_when_certain()

fn starts_when_certain() -> [[i16; 16]; 16] {
  var starts = [[i16(0); 16]; 16]
  for symbol in 0..16 {
    for k in 0..16 {
      starts[symbol][k] = i16(if k > symbol { all_shares - 16 + k } else { k })
    }
  }

  starts
}

inline fn Model.symbol_at(self, share: u16) -> Symbol {
  proved require share < all_shares
  claim @starts[result] <= share < @starts[result + 1]

  var passed = u16(0)
  for k in 0..16 {
    passed |= if @starts[k] <= share { u16(1) << k } else { 0 }
  }

  u64(passed >> 1).bit_width()
}

// The range is kept at least this wide, so that every share and plain bit has room in it.
const min_range: u64 = 1 << 32

pub type Writer { bytes: List<u8> = [], low: u64 = 0, range: u64 = u64.max_value() }
  claim @range >= min_range and @bytes.size % 4 == 0

  // The fraction stays below 1, so a carry never runs off the front.
  claim joined(@bytes, @low) + @range <= pow256(@bytes.size) * (1 << 64)

pub fn Writer.new() -> Writer {
  claim result.interval() == everything()

  Writer {}
}

pub inline fn Writer.put_symbol(edit self, edit model: Model, symbol: Symbol) {
  @put(edit model, symbol, 0, 0)
}

pub inline fn Writer.put_code(edit self, edit model: Model, code: Code) {
  symbol = Int(groups[Int(code)])
  @put(edit model, symbol, code - first_codes[symbol], plain_bits[symbol])
}

inline fn Writer.put(edit self, edit model: Model, symbol: Symbol, place: u8, bits: PlainBits) {
  proved require Int(place) < 1 << bits
  claim @interval() == (old self).interval().after((old model).step(symbol, place, bits))
  claim model == (old model).after(symbol)

  share = @range >> share_bits
  start = model.starts[symbol]
  proof narrows(@range, start, model.starts[symbol + 1], bits, place)
  @range = (share * u64(model.starts[symbol + 1] - start)) >> bits
  raise(edit @bytes, edit @low, share * u64(start) + @range * u64(place))
  model.learn(symbol)
  if @range < min_range {
    proof one_more_word(@bytes, u32(@low >> 32))
    @bytes.put_be32(u32(@low >> 32))
    @low = @low <<% 32
    @range <<= 32
  }
}

// Adds to the number whose last 64 bits are `low`.
inline fn raise(edit bytes: [u8], edit low: u64, amount: u64) {
  proved require joined(bytes, low) + amount < pow256(bytes.size) * (1 << 64)
  claim joined(bytes, low) == joined(old bytes, old low) + amount

  low = low +% amount
  if low < amount { carry(edit bytes) }
}

// Adds 1 to the number that has been written so far.
fn carry(edit bytes: [u8]) {
  proved require big_endian(bytes) + 1 < pow256(bytes.size)
  claim big_endian(bytes) == big_endian(old bytes) + 1

  for at in reverse 0..bytes.size {
    invariant big_endian(bytes) + pow256(bytes.size - at) == big_endian(old bytes) + 1

    spec before = bytes
    bytes[at] = bytes[at] +% 1
    proof one_byte_changed(before, bytes, at)
    if bytes[at] != 0 { return }
  }
}

// Ends the stream with a fraction that's in the range and whose last word is zero, and omits that.
pub fn Writer.finish(take self) -> List<u8> {
  claim (old self).interval().holds(result) and result.size + 4 == (old self).interval().size

  var writer = self
  raise(edit writer.bytes, edit writer.low, min_range - 1)
  writer.bytes.put_be32(u32(writer.low >> 32))
  proof leading_words(writer.bytes, writer.bytes.size)
  writer.bytes
}

// `offset` is how far the stream's fraction is above the low end of the range.
pub type Reader { pub readonly bytes: [u8], at: Size, offset: u64, range: u64 }
  claim @range >= min_range
  claim 8 <= @at <= @bytes.size + 4
  claim every method { @bytes == old @bytes and @position() >= old @position() }

pub fn Reader.new(bytes: [u8]) -> Reader fails BadStream {
  claim if succeeds { result.bytes == bytes and result.position() == 0 }
  claim if everything().holds(bytes) { succeeds and result.interval() == everything() }

  offset = (word_at(bytes, 0) << 32) | word_at(bytes, 4)
  Reader { bytes, at: 8, offset, range: u64.max_value() }
}

inline fn word_at(bytes: [u8], at: Size) -> u64 fails BadStream {
  claim succeeds == (at + 4 <= bytes.size or at == bytes.size)
  claim if succeeds {
    leading(bytes, at + 4) == leading(bytes, at) * (1 << 32) + result
  }

  if bytes.be32(at) is some(word) { return word }
  if at != bytes.size { fail BadStream {} }
  0
}

pub inline fn Reader.next_symbol(edit self, edit model: Model) -> Symbol fails BadStream {
  @next(edit model, false).0
}

pub inline fn Reader.next_code(edit self, edit model: Model) -> Code fails BadStream {
  (symbol, place) = @next(edit model, true)
  first_codes[symbol] + place
}

// Finds the symbol whose shares hold the stream's fraction, and then any place in its group, and
// narrows the range to them.
inline fn Reader.next(edit self, edit model: Model, is_code: Bool) -> (Symbol, u8) fails BadStream {
  claim if succeeds { Int(result.1) < 1 << plain_bits[result.0] }

  // These say what it reads, and `follows` shows that it's what was written.
  claim if (old self).reads(old model, is_code) succeeds { succeeds }
  claim if succeeds {
    result == (old self).reads(old model, is_code)
      and @interval() == (old self).interval()
        .after((old model).step(result.0, result.1, bits_of(result.0, is_code)))
  }

  claim if succeeds { model == (old model).after(result.0) }

  share = @range >> share_bits
  found = @offset / share
  if found >= all_shares { fail BadStream {} }

  symbol = model.symbol_at(u16(found))
  start = model.starts[symbol]
  bits = bits_of(symbol, is_code)
  proof narrows(@range, start, model.starts[symbol + 1], bits, 0)
  var offset = @offset - share * u64(start), range = share * u64(model.starts[symbol + 1] - start)
  model.learn(symbol)

  var place = u64(0)
  if bits > 0 {
    range >>= bits
    place = offset / range
    if place >> bits != 0 { fail BadStream {} }
    offset -= place * range
  }

  spec step = (old model).step(symbol, u8(place), bits)
  prove range == step.width(@range)
  prove offset == @offset - step.rise(@range)
  prove place == (@offset - share * start) / range
  proof narrower_is_further(@range, range)
  if range < min_range {
    offset = (offset << 32) | word_at(@bytes, @at)
    range <<= 32
    @at += 4
  }

  (@offset, @range) = (offset, range)
  (symbol, u8(place))
}

// `Reader.position` counts in parts of a bit, and a byte has this many.
pub const parts_per_byte = 8 * 256

// Returns how much of the stream the symbols so far have used up. It takes the logarithm of the
// range as a straight line between powers of two, so it's within a tenth of a bit.
pub inline fn Reader.position(self) -> Int {
  claim 0 <= result < @bytes.size * parts_per_byte

  (@at - 8) * parts_per_byte + narrowness(@range)
}

// How many times a range has been halved, in parts of a bit.
inline fn narrowness(range: u64) -> Int {
  claim if range >= min_range { 0 <= result < 4 * parts_per_byte } by bits

  zeros = range.leading_zeros()
  fraction = Int((range <<% zeros) >> 55) - 256
  256 * zeros + 255 - fraction
}

// Returns how much of the stream is past the position. At the end, that's the last word's padding.
pub fn Reader.unused(self) -> Int {
  claim never panics

  @bytes.size * parts_per_byte - @position()
}

// Fails if the stream has bytes that weren't needed.
pub fn Reader.finish(self) fails BadStream {
  claim if succeeds { @unused() <= 4 * parts_per_byte }

  if @at != @bytes.size + 4 { fail BadStream {} }
}
