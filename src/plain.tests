// A slow, plain decoder of difference files, which calls none of the program's code. It pins the
// format, since a round trip still passes if the encoder and the decoder change together.
import cursor

// The range coder. A model is the first share of each symbol, out of 32,768.
type Model { starts: List<Int> = List.filled_by(17, k => 2048 * k), seen: Int = 0 }

// `bits` adds up the information in what has been read. It comes from each symbol's odds, where the
// program's count comes from the range.
type Stream {
  bytes: List<u8>,
  at: Int,
  offset: i128,
  range: i128,
  models: Map<Text, Model> = Map(),
  bits: F64 = 0.0,
}

fn Stream.new(bytes: [u8]) -> Stream {
  padded = concat([bytes, [0, 0, 0, 0]])
  offset = i128(padded.load_be64(0))
  Stream { bytes: padded, at: 8, offset, range: i128(u64.max_value()) }
}

fn Stream.refill(edit self) {
  if @range >= 1 << 32 { return }
  @offset = @offset * (1 << 32) + i128(@bytes.load_be32(@at))
  @range *= 1 << 32
  @at += 4
}

fn Stream.narrow(edit self, context: Str) -> Int {
  edit model = @models.get_or_insert(context, Model {})
  share = @range / 32768
  var symbol = 0
  while share * i128(model.starts[symbol + 1]) <= @offset { symbol += 1 }
  @offset -= share * i128(model.starts[symbol])
  @range = share * i128(model.starts[symbol + 1] - model.starts[symbol])
  @bits += (32768.0 / F64(model.starts[symbol + 1] - model.starts[symbol])).log2()

  var divisor = 2
  while divisor < 128 and divisor <= 2 * model.seen { divisor *= 2 }
  model.seen += 1
  for k in 0..16 {
    gap = (if k > symbol { 32752 + k } else { k }) - model.starts[k]
    model.starts[k] += gap.floor_div(divisor) + Int(gap > 0)
  }

  symbol
}

fn Stream.symbol(edit self, context: Str) -> Int {
  symbol = @narrow(context)
  @refill()
  symbol
}

fn Stream.code(edit self, context: Str) -> Int {
  firsts = [0, 1, 2, 3, 4, 5, 6, 7, 8, 12, 16, 24, 32, 48, 64, 128, 256]
  symbol = @narrow(context)
  @range /= i128(firsts[symbol + 1] - firsts[symbol])
  @bits += F64(firsts[symbol + 1] - firsts[symbol]).log2()
  place = Int(@offset / @range)
  @offset %= @range
  @refill()
  firsts[symbol] + place
}

fn error_of(code: Int) -> Int {
  if code % 2 == 0 { code / 2 } else { -(code + 1) / 2 }
}

fn signed(value: Int, modulus: Int) -> Int {
  (value + modulus / 2).floor_mod(modulus) - modulus / 2
}

// Returns the three tone tables, the three rows of the mix and the three tables of steps.
fn read_colors(bytes: [u8]) -> List<List<Int>> {
  var stream = Stream.new(bytes)
  [256, 256, 256, 3, 3, 3, 255, 255, 255].map(size => {
    scale = 1 << stream.symbol("shift")
    var value = 0, slope = 0
    List.filled_by(size, _ => {
      low = error_of(stream.code("low"))
      slope += scale * (low + 256 * error_of(stream.code("high")))
      value = signed(value + slope, 65536)
      value
    })
  })
}

fn paint(colors: [List<Int>], pixel: [u8], channel: Int) -> Int {
  total = [0, 1, 2].sum(from => colors[3 + channel][from] * colors[from][Int(pixel[from])])
  level = total.floor_div(8192).clamp(-32768, 32767)
  colors[6 + channel].count(step => step <= level)
}

// A number for each x, y and channel of a band. Those outside it are zero.
type Grid = Map<(Int, Int, Int), Int>

// Returns the numbers to the left, above left, above, and above right.
fn around(grid: Grid, x: Int, y: Int, channel: Int) -> List<Int> {
  [(-1, 0), (-1, -1), (0, -1), (1, -1)].map(
    ((dx, dy)) => grid.get((x + dx, y + dy, channel)) else 0
  )
}

fn from_neighbors(near: [Int]) -> Int {
  (left, corner, above) = (near[0], near[1], near[2])
  if corner >= max(left, above) { return min(left, above) }
  if corner <= min(left, above) { return max(left, above) }
  left + above - corner
}

fn drift(misses: [Int]) -> Int { misses.sum().sign() * ((misses.sum().abs() + 1) / 4) }

// Returns the cost of a pixel's errors as they are, and with green's taken from the other two.
fn costs_of(errors: [Int; 3]) -> List<Int> {
  [0, errors[1]].map(base => [errors[0] - base, errors[1], errors[2] - base].sum(error => {
    (16.0 * F64(2 * signed(error, 256).abs() + 1).log2()).round().to_int_clamped(0, 1000)
  }))
}

pub data Tile { uses_original: Bool, is_exact: Bool, bits: F64 }

// The finished picture's file, and where the difference's bytes went.
pub data Reading {
  finished: List<u8>,
  tiles: List<Tile> = [],
  colors_size: Int = 0,
  band_sizes: List<Int> = [],
}

// It also measures both predictors in each tile, and expects that the cheaper one was used.
// Modes 0 to 2 use the original, and 3 to 5 the neighbors. Each three are exact, separate and
// linked.
fn read_band(
  bytes: [u8],
  width: Int,
  rows: Int,
  has_crop: Bool,
  edit reading: Reading,
  painted: fn(Int, Int, Int) -> Int,
) {
  var stream = Stream.new(bytes), modes: List<Int> = [0], bits = List<F64>()
  var samples: Grid = Map(), misses: Grid = Map(), codes: Grid = Map()
  columns = (width + 15) / 16
  var costs = List.filled(columns * ((rows + 15) / 16), [0; 4])
  for y in 0..rows {
    if y % 16 == 0 {
      for _ in 0..columns {
        modes.push(stream.symbol("mode after {modes[modes.size - 1]}"))
        bits.push(replace(edit stream.bits, 0.0))
      }
    }

    for x in 0..width {
      tile = y / 16 * columns + x / 16
      mode = modes[1 + tile]
      var errors = [0; 3], recent = codes.get((x - 1, y, 2)) else 0
      for channel in [1, 0, 2] {
        if mode % 3 == 0 { break }
        near = around(codes, x, y, channel)
        nearby = 2 * near[0] + near[1] + 2 * near[2] + near[3]
        crowding = [1, 2, 4, 7, 11, 17, 26, 40, 64, 110, 200].count(start => start <= nearby)
        recent =
          stream.code("{mode} {channel} {crowding} {[1, 3, 9].count(start => start <= recent)}")
        codes[(x, y, channel)] = recent
        errors[channel] = error_of(recent) + if mode % 3 == 2 { errors[1] } else { 0 }
      }

      bits[tile] += replace(edit stream.bits, 0.0)
      var by_original = [0; 3], by_neighbors = [0; 3]
      for channel in 0..3 {
        first = painted(x, y, channel) + drift(around(misses, x, y, channel))
        second = from_neighbors(around(samples, x, y, channel))
        sample = ((if mode < 3 { first } else { second }) + errors[channel]).floor_mod(256)
        (by_original[channel], by_neighbors[channel]) = (sample - first, sample - second)
        samples[(x, y, channel)] = sample
        misses[(x, y, channel)] = signed(sample - painted(x, y, channel), 256)
        reading.finished.push(u8(sample))
      }

      for way, cost in costs_of(by_original) + costs_of(by_neighbors) { costs[tile][way] += cost }
    }
  }

  for tile, cost in costs {
    mode = modes[1 + tile]
    expect (mode < 3) == (has_crop and min(cost[0], cost[1]) <= min(cost[2], cost[3]))
    reading.tiles.push(Tile { uses_original: mode < 3, is_exact: mode % 3 == 0, bits: bits[tile] })
  }

  reading.band_sizes.push(bytes.size)
}

// Returns the width and the height of a PPM file whose header is short.
fn size_of(file: [u8]) -> (Int, Int) {
  words = file.first_items(100).split('\n').list().flat_map(line => line.cut('#').0.words().list())
  numbers = words[1..3].map(word => word.to_int() else panic("a size is a number"))
  (numbers[0], numbers[1])
}

// It doesn't look for damage.
pub fn unpack(original: [u8], file: [u8]) -> Reading {
  var rest = cursor.new(file[20..file.size - 8])
  var reading = Reading { finished: rest.length_prefixed() }
  (width, height) = size_of(reading.finished)
  (original_width, original_height) = size_of(original)
  pixels = original.last_items(3 * original_width * original_height)
  crop = if rest.u8() == 1 { some((rest.varint_size(), rest.varint_size())) } else { none }
  color_bytes = rest.length_prefixed()
  reading.colors_size = color_bytes.size
  colors = read_colors(color_bytes)
  for top in 0..height by 256 {
    read_band(
      rest.length_prefixed(),
      width,
      min(256, height - top),
      crop is not none,
      edit reading,
      (x, y, channel) => {
        some((left, upper)) = crop else return 0
        paint(colors, pixels.chunk((upper + top + y) * original_width + left + x, 3), channel)
      },
    )
  }

  reading
}
