// The pixels that a picture's colors are learned from.

// The same pixel in both pictures.
pub data Pair { original: [u8; 3], finished: [u8; 3] }

// A patch is a square of neighboring pixels, row by row.
pub const side = 4
pub const patch_size = side * side
pub type Patch = [Pair; patch_size]

// A loose pair needn't be near any other. They all stand for a picture of `pixel_count` pixels.
pub data Evidence { patches: List<Patch>, loose: List<Pair>, pixel_count: Size }

pub fn Evidence.pair_count(self) -> Size { patch_size * @patches.size + @loose.size }

// For work that takes each pair by itself. Those of the patches come first.
pub fn Evidence.each_pair(self, visit: fn(Pair)) {
  for patch in @patches {
    for pair in patch { visit(pair) }
  }

  for pair in @loose { visit(pair) }
}

// Copies them into one list, as a fit needs them.
pub fn Evidence.pairs(self) -> List<Pair> {
  var pairs = List<Pair>()
  pairs.reserve(@pair_count())
  for patch in @patches { pairs.extend(patch) }
  pairs.extend(@loose)
  pairs
}

// A patch, or a run of loose pairs that stands in for one. Only the last run can be short.
pub type Block = [Pair]

// For work that compares pairs with their neighbors. Loose pairs have none, so they're compared
// with each other, and any miss among them looks uneven.
pub fn Evidence.blocks(self) -> List<Block> {
  var blocks = List<Block>()
  blocks.reserve(@pair_count().ceil_div(patch_size))
  for patch in @patches { blocks.push(patch) }
  for run in @loose.chunks(patch_size) { blocks.push(run) }
  blocks
}

// Returns up to this many of the pairs, evenly spaced and all loose.
pub fn Evidence.scattered(self, max_count: Size) -> Evidence {
  count = min(@pair_count(), max_count)
  loose = List.filled_by(count, at => @pair(at * @pair_count() / count))
  Evidence { patches: [], loose, pixel_count: @pixel_count }
}

fn Evidence.pair(self, at: Size) -> Pair {
  in_patches = patch_size * @patches.size
  if at < in_patches { @patches[at / patch_size][at % patch_size] } else { @loose[at - in_patches] }
}

pub fn Evidence.edit_pairs(edit self, change: fn(edit Pair)) {
  for edit patch in @patches {
    for edit pair in patch { change(edit pair) }
  }

  for edit pair in @loose { change(edit pair) }
}
