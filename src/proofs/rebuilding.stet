// The predictors' round trip, proved for every row. Only the prover and the tests run this.
part of predictors

// Turns a row into errors and rebuilds it, with a predictor for each run of `run` bytes. The
// decoder starts with only the encoder's row above, and ends with this one too, ready for the next.
pub fn rebuilds_row(
  take encoder: History,
  take decoder: History,
  finished: [u8],
  painted: [u8],
  predictors: [Predictor],
  run: Size,
) -> Bool {
  proved require encoder.stride() == finished.size and decoder.agrees_with(encoder, 0)
  require painted.size == finished.size, finished.size <= predictors.size * run
  claim result

  var writing = encoder, reading = decoder, errors = copy finished, start = 0
  writing.set_row(finished, painted)
  for at, predictor in predictors {
    invariant start == min(at * run, finished.size) and errors.size == finished.size

    // The decoder has everything to the left of this run.
    invariant reading.agrees_with(writing, start)

    end = min(start + run, finished.size)
    writing.find_errors(predictor, edit errors)
    reading.rebuild(predictor, start, painted[start..end], errors[start..end])
    proof same_errors_same_samples(writing, reading, predictor, painted, start, end)
    start = end
  }

  reading == writing and reading.row() == finished
}

// Whether two histories are the same, apart from the current row's samples from `end` on.
pub spec fn History.agrees_with(self, other: History, end: Int) -> Bool {
  @is_same_outside(other, end, @stride())
}

// A prediction uses only earlier samples, so each error leaves just one choice for its sample.
proof fn same_errors_same_samples(
  a: History,
  b: History,
  predictor: Predictor,
  painted: [u8],
  start: Int,
  end: Int,
) {
  require 0 <= start <= end <= painted.size, painted.size == a.stride(), b.agrees_with(a, start)
  require every at in start..end {
    a.error_at(predictor, at) == b.error_at(predictor, at)
      and a.painted_at(at) == painted[at]
      and b.painted_at(at) == painted[at]
  }

  decreases end - start
  claim b.agrees_with(a, end)

  if start < end {
    same_errors_same_samples(a, b, predictor, painted, start + 1, end)
  }
}
