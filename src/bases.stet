// Chooses each version's base, and makes its difference.
//
// Packing every pair would take too long. So each version is packed against the original, and its
// cost against the others is guessed. Then, in each of a few rounds, it's packed against one more
// base, and that size replaces the guess. The final choice goes by real sizes alone.
import parallel
import ./chains { Base }
import ./cheapest { Costs }
import ./container
import ./crop { Crop }
import ./difference
import ./estimate
import ./picture { Picture }
import ./places

pub data Stored { base: Base, difference: List<u8> }

// Archiving may take six times as long as packing, and a round can take nearly as long as that
// does.
const rounds = 3

// Every file has to be a picture. Ties are broken by the files' order.
pub fn store(original_file: [u8], files: [[u8]]) -> List<Stored> {
  claim result.size == files.size

  // A version uses another only if that's smaller than using the original.
  claim every at, own in result {
    plain = encode(original_file, files[at])
    if own.base is none { own.difference == plain } else { own.difference.size < plain.size }
  }

  var choices = parallel.map(files, file => Choice.new(encode(original_file, file)))
  var guesses = guess(picture_of(original_file), files.map(file => picture_of(file)), choices)
  for _ in 0..rounds {
    planned = cheapest.bases(List.filled_by(files.size, at => choices[at].costs(guesses[at])))
    trials = List.filled_by(files.size, at => choices[at].next_trial(planned[at], guesses[at]))
    differences = parallel.filled_by(files.size, at => {
      trials[at].map(base => encode(files[base], files[at]))
    })

    for at, trial in trials {
      if trial is some(base) and differences[at] is some(made) {
        choices[at].offer(base, made)
        guesses[at][base] = none
      }
    }
  }

  unknown = List<Int?>.filled(files.size, none)
  chosen = cheapest.bases(choices.map(choice => choice.costs(unknown)))
  List.filled_by(files.size, at => {
    Stored { base: chosen[at], difference: choices[at].difference(chosen[at]) }
  })
}

// Returns the bytes that each version might take against each other one that it lies inside.
fn guess(original: Picture, versions: [Picture], choices: [Choice]) -> List<List<Int?>> {
  crops = choices.map(choice => choice.crop())
  found = places.find(original, crops, versions)
  parallel.filled_by(versions.size, at => {
    // If the guess for the original is too high, the same colors will mislead the others.
    own_guess = crops[at].map(crop => estimate.bytes(original, crop, versions[at])) else 0.0
    excess = max(own_guess / F64(choices[at].from_original.size), 1.0)
    parallel.filled_by(versions.size, base => {
      if base == at { return none }
      crop = try places.crop_between(versions, found, base, at)
      (estimate.bytes(versions[base], crop, versions[at]) / excess).to_int()
    })
  })
}

// A version's differences so far: from the original, and from the bases that gave smaller ones.
type Choice { from_original: List<u8>, smaller: Map<Int, List<u8>> }
  claim every _, made in @smaller { made.size < @from_original.size }

fn Choice.new(take from_original: List<u8>) -> Choice { Choice { from_original, smaller: Map() } }

fn Choice.offer(edit self, base: Size, made: [u8]) {
  if made.size < @from_original.size { @smaller[base] = made }
}

fn Choice.difference(self, base: Base) -> [u8] {
  other = base else return @from_original
  @smaller.get(other) else panic("only a base with a smaller difference is chosen")
}

fn Choice.crop(self) -> Crop? {
  (container.parse(@from_original) catch _ { panic("it's a new difference") }).contents.crop
}

// A base that's been tried has no guess.
fn Choice.costs(self, guesses: [Int?]) -> Costs {
  var versions = copy guesses
  for base, made in @smaller { versions[base] = made.size }
  Costs { original: @from_original.size, versions }
}

// If the planned base has been tried, the best of the rest gets a turn, since its guess may be too
// high.
fn Choice.next_trial(self, planned: Base, guesses: [Int?]) -> Size? {
  if planned is some(base) and guesses[base] is not none { return base }

  best = try guesses.find_min_by(bytes => bytes else Int.max_value())
  limit = min(2 * @difference(planned).size, @from_original.size)
  if (try guesses[best]) < limit { best } else { none }
}

fn encode(base_file: [u8], file: [u8]) -> List<u8> {
  difference.encode(base_file, file) catch _ { panic("both are pictures") }
}

fn picture_of(file: [u8]) -> Picture {
  picture.parse(file) catch _ { panic("it's a picture") }
}
