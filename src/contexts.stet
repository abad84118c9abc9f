// Writes and reads tiles' modes and errors, each with a model that's chosen by what's around it.
// Errors come in crowds, so their neighbors say a lot about how large they'll be.
import ./coder { Code, Model, Reader, Writer }
import ./rows { Rows, margin }
import ./tiles { Mode }

const all_modes: [Mode; 6] = [
  Mode { predictor: :original, form: :exact },
  Mode { predictor: :original, form: :separate },
  Mode { predictor: :original, form: :linked },
  Mode { predictor: :neighbors, form: :exact },
  Mode { predictor: :neighbors, form: :separate },
  Mode { predictor: :neighbors, form: :linked },
]

type ModeNumber = Int where 0 <= it < 6

fn number(mode: Mode) -> ModeNumber { 3 * Int(mode.predictor) + Int(mode.form) }

// A code's model depends on the four nearest codes of its channel, and on the code just before it.
type ChannelModels = [[Model; 4]; 12]

// Each level starts at one of these values.
const crowdings: [u8; 2048] = levels<2048>([1, 2, 4, 7, 11, 17, 26, 40, 64, 110, 200])
const recents: [u8; 256] = levels<256>([1, 3, 9])

fn levels<n>(starts: [Int]) -> [u8; n] {
  var found = [u8(0); n]
  for level, start in starts { found[start..].fill(u8(level + 1)) }
  found
}

pub type Contexts {
  modes: [Model; 6],  // by the previous tile's mode
  previous_mode: ModeNumber,
  errors: List<[ChannelModels; 3]>,  // by the tile's mode, and then the channel
  codes: Rows,
}
  claim @errors.size == all_modes.size and @codes.has_stride(@stride())

pub spec fn Contexts.stride(self) -> Int { @codes.current.size - 2 * margin }

pub fn Contexts.new(width: Size) -> Contexts {
  claim result.stride() == 3 * width

  Contexts {
    modes: [Model.new(); 6],
    previous_mode: 0,
    errors: List.filled(all_modes.size, [[[Model.new(); 4]; 12]; 3]),
    codes: Rows.new(width),
  }
}

pub fn Contexts.put_mode(edit self, edit writer: Writer, mode: Mode) {
  writer.put_symbol(edit @modes[@previous_mode], number(mode))
  @previous_mode = number(mode)
}

pub fn Contexts.next_mode(edit self, edit reader: Reader) -> Mode fails coder.BadStream {
  symbol = reader.next_symbol(edit @modes[@previous_mode])
  @previous_mode = ModeNumber.of(symbol) else fail coder.BadStream {}
  all_modes[@previous_mode]
}

pub fn Contexts.next_row(edit self) {
  @codes.advance()
  @codes.current.fill(0)  // An exact tile leaves these as they are.
}

// Writes a tile's part of the current row, which begins at byte `start`.
pub simd fn Contexts.put_errors(
  edit self,
  edit writer: Writer,
  mode: Mode,
  start: Size,
  errors: [u8],
) {
  @each_code(mode, start, errors.size, (edit model, at, base) => {
    code = coder.to_code(errors[at] -% base)
    writer.put_code(edit model, code)
    code
  })
}

pub simd fn Contexts.next_errors(
  edit self,
  edit reader: Reader,
  mode: Mode,
  start: Size,
  edit errors: [u8],
) {
  proved require start + errors.size <= @stride()
  claim never panics
  claim @stride() == old @stride()
  claim reader.bytes == old reader.bytes and reader.position() >= old reader.position()

  if mode.form is :exact { errors.fill(0) }
  @each_code(mode, start, errors.size, (edit model, at, base) => {
    invariant reader.bytes == old reader.bytes and reader.position() >= old reader.position()

    code = reader.next_code(edit model)
    errors[at] = coder.from_code(code) +% base
    code
  })
}

// Visits the errors in the order of the stream: green, red and blue for each pixel. `transfer` gets
// an error's model, its position and what's subtracted from it, and writes or reads its code.
inline fn Contexts.each_code<E>(
  edit self,
  mode: Mode,
  start: Size,
  size: Size,
  transfer: fn(edit Model, Int, u8) -> Code fails E,
) {
  if mode.form is :exact { return }

  edit models = @errors[number(mode)]
  above = @codes.above[start..start + size + 2 * margin]
  edit codes = @codes.current[start..start + size + 2 * margin]
  link: u8 = if mode.form is :linked { 255 } else { 0 }
  var recent = codes[margin - 1]
  for pixel in 0..size / 3 {
    at = 3 * pixel
    green = transfer(edit pick(edit models[1], above, codes, at + 1, recent), at + 1, 0)
    base = coder.from_code(green) & link
    red = transfer(edit pick(edit models[0], above, codes, at, green), at, base)
    blue = transfer(edit pick(edit models[2], above, codes, at + 2, red), at + 2, base)
    (codes[at + 3], codes[at + 4], codes[at + 5]) = (red, green, blue)
    recent = blue
  }
}

inline fn pick(
  models: ChannelModels,
  above: [Code],
  codes: [Code],
  at: Size,
  recent: Code,
) -> edit Model {
  (left, corner, up, ahead) = (codes[at], above[at], above[at + 3], above[at + 6])
  nearby = 2 * (Int(left) + Int(up)) + Int(corner) + Int(ahead)
  models[Int(crowdings[nearby])][Int(recents[Int(recent)])]
}
