// Why a model always gives each symbol a share, and each share a part of the range.
part of coder

spec fn next_start(starts: [u16; 17], symbol: Symbol, rate: Rate, k: Symbol) -> i16 {
  opaque
  moved(i16.wrap(starts[k]), certain_starts[symbol][k], rate)
}

// Learning keeps the starts in order, so no symbol loses its last share.
proof fn keeps_a_share(starts: [u16; 17], symbol: Symbol, rate: Rate, k: Symbol) {
  require starts[0] == 0, starts[16] == all_shares, every j in 0..16 { starts[j] < starts[j + 1] }
  claim next_start(starts, symbol, rate, 0) == 0
  claim 0 <= next_start(starts, symbol, rate, k)
  claim k == 15 or next_start(starts, symbol, rate, k) < next_start(starts, symbol, rate, k + 1)

  prove every j in 0..16 {
    certain_starts[symbol][j] == if j > symbol { all_shares - 16 + j } else { j }
  }

  if k < 15 {
    moves_in_order(
      i16.wrap(starts[k]),
      i16.wrap(starts[k + 1]),
      certain_starts[symbol][k],
      certain_starts[symbol][k + 1],
      rate,
    )
  }
}

proof fn moves_in_order(low: i16, high: i16, low_goal: i16, high_goal: i16, rate: Rate) {
  require 0 <= low < high, 0 <= low_goal < high_goal
  claim 0 <= moved(low, low_goal, rate) < moved(high, high_goal, rate) by bits
}

// A symbol's part of a range lies inside it, and so does a place's part of that. Neither is empty.
proof fn narrows(range: u64, start: u16, end: u16, bits: PlainBits, place: u8) {
  require range >= min_range, start < end <= all_shares, Int(place) < 1 << bits

  spec share = range / all_shares
  spec width = share * (end - start) / (1 << bits)
  claim width >= 1
  claim share * start + width * place + width <= share * end <= range
}

// A reader's position never goes back, and reading another word doesn't move it.
proof fn narrower_is_further(wide: u64, narrow: u64) {
  require 0 < narrow <= wide
  claim narrowness(wide) <= narrowness(narrow) by bits
  claim narrow >= min_range
    or narrowness(narrow <<% 32) == narrowness(narrow) - 4 * parts_per_byte by bits
}
