// Learns a tone table for each channel, with no mix. That's exact for curves, levels and white
// balance.
import ./colors { Adjustment }
import ./evidence { Block, Evidence }

// What each of the original's samples becomes, if the pairs show it.
type Entries = List<Int?>

fn for_each_channel(entries_for: pure fn(Int) -> Entries) -> Adjustment {
  var learned = Adjustment.unchanged()
  learned.tones.parallel_each((channel, edit tones) => {
    entries = entries_for(channel)
    for sample in 0..256 {
      tones[sample] = colors.tone_of(seen_or_between(entries, sample))
    }
  })

  learned
}

// Each entry is the median of what that sample became. This ignores retouching, unless most of the
// pixels with that sample were retouched.
pub fn from_medians(evidence: Evidence) -> Adjustment {
  for_each_channel(channel => {
    var counts = List.filled(256 * 256, u32(0))
    evidence.each_pair(pair => {
      counts[256 * Int(pair.original[channel]) + Int(pair.finished[channel])] += 1
    })

    counts.chunks(256).map(outcomes => median(outcomes))
  })
}

// Dodging a face or burning the corners can move every pixel that has some sample. But it moves
// their neighbors too, so this goes by how much the finished samples rise within each block.
pub fn from_rises(evidence: Evidence) -> Adjustment {
  blocks = evidence.blocks()
  for_each_channel(channel => {
    rises = rises_to_each_sample(blocks, channel)
    entries = chained(rises)
    group_of = groups(entries, rises)

    // The rises don't say how high a group is, so it's lifted to suit the most pairs.
    var misses = List.filled(256, List<u8>()), is_seen = [false; 256]
    evidence.each_pair(pair => {
      sample = Int(pair.original[channel])
      misses[group_of[sample]].push(pair.finished[channel] -% entries[sample])
      is_seen[sample] = true
    })

    lifts = misses.map(own => commonest(own))
    List.filled_by(256, sample => {
      if is_seen[sample] { Int(entries[sample] +% lifts[group_of[sample]]) } else { none }
    })
  })
}

// A step between neighboring pixels, which have the samples `from` and `to` in the original. The
// finished sample goes up by `amount`, which wraps as the coder's errors do.
data Rise { from: u8, to: u8, amount: u8 }

fn Rise.miss(self, entries: [u8; 256]) -> u8 { entries[Int(@from)] +% @amount -% entries[Int(@to)] }

fn rises_to_each_sample(blocks: [Block], channel: Int) -> List<List<Rise>> {
  var rises = List.filled(256, List<Rise>())
  for block in blocks {
    for at in 1..block.size {
      (first, second) = (block[at - 1].original[channel], block[at].original[channel])
      if first == second { continue }

      amount = block[at].finished[channel] -% block[at - 1].finished[channel]
      rises[Int(second)].push(Rise { from: first, to: second, amount })
      rises[Int(first)].push(Rise { from: second, to: first, amount: 0 -% amount })
    }
  }

  rises
}

// Returns a table that has these rises, at any height.
fn chained(rises: [List<Rise>]) -> [u8; 256] {
  // Each entry hangs on those below it.
  var entries = [u8(0); 256]
  for sample in 1..256 {
    entries[sample] = entries[sample - 1] +% 1
    shift(edit entries, sample, sample, rises[sample].filter(rise => rise.from < sample))
  }

  // A rare sample can throw off all that are above it, so the rises that jump over it have a say.
  var crossing = List<Rise>()
  for sample in reverse 1..256 {
    crossing.extend(rises[sample])
    crossing.retain(rise => rise.from < sample)
    shift(edit entries, sample, 255, crossing)
  }

  // Those can outvote its own rises, so last, each entry goes by just its own.
  for sample in reverse 0..256 { shift(edit entries, sample, sample, rises[sample]) }
  entries
}

// Moves the entries from `first` to `last` to suit the most of these rises, which end among them.
fn shift(edit entries: [u8; 256], first: Int, last: Int, rises: [Rise]) {
  miss = commonest(rises.map(rise => rise.miss(entries)))
  for edit entry in entries[first..=last] { entry = entry +% miss }
}

// Fewer rises than this may be from a patch of a new backdrop that matched by chance.
const enough_rises = 4

// Sorts the samples into groups that hang together, and returns each one's group. Two are joined if
// the table has enough of the rises between them, or for a rare sample, most of those that it has.
fn groups(entries: [u8; 256], rises: [List<Rise>]) -> List<Int> {
  var group_of = List.filled_by(256, sample => sample), sizes = rises.map(own => own.size)
  var ties = List.filled(256, [0; 256])
  for sample, own in rises {
    for rise in own { ties[sample][Int(rise.from)] += Int(rise.miss(entries) == 0) }
  }

  var is_growing = true
  while replace(edit is_growing, false) {
    for group in 0..256 {
      var counts = [0; 256]
      for sample, count in ties[group] { counts[group_of[sample]] += count }
      counts[group] = 0
      other = counts.find_max_by(count => count) else panic("there are 256")
      if counts[other] < min(enough_rises, sizes[group] / 2 + 1) { continue }

      for sample in 0..256 {
        if group_of[sample] == group { group_of[sample] = other }
        count = replace(edit ties[group][sample], 0)
        ties[other][sample] += count
      }

      sizes[other] += sizes[group]
      is_growing = true
    }
  }

  group_of
}

// Zero wins a tie.
fn commonest(values: [u8]) -> u8 {
  var counts = [0; 256], best = 0
  for value in values { counts[Int(value)] += 1 }
  for value, count in counts {
    if count > counts[best] { best = value }
  }

  u8(best)
}

// Returns the median of a histogram, or none if it's empty.
fn median(counts: [u32]) -> Int? {
  total = counts.sum(count => Int(count))
  var passed = 0
  for value, count in counts {
    passed += count
    if 2 * passed > total { return value }
  }

  none
}

// Fills a gap in a table with a straight line. The table's ends are taken to be black and white.
fn seen_or_between(entries: [Int?], sample: Int) -> Int {
  if entries[sample] is some(seen) { return seen }

  low = entries[..sample].find_last_where(entry => entry is not none) else 0
  high = sample + (entries[sample..].find_where(entry => entry is not none) else (255 - sample))
  (from, to) = (entries[low] else 0, entries[high] else 255)
  from + (2 * (to - from) * (sample - low) + high - low).floor_div(2 * (high - low))
}
