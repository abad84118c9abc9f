// Compares adjustments by the size of file that each should give.
import ./colors { Adjustment }
import ./evidence { Evidence }
import ./rehearsal

// `bytes` is the adjustment's own size, plus that of its errors over the whole picture.
pub data Candidate { adjustment: Adjustment, bytes: F64 }

pub fn Candidate.of(take adjustment: Adjustment, evidence: Evidence) -> Candidate {
  bits = rehearsal.bits(adjustment, evidence)
  for_errors = bits / 8.0 * F64(evidence.pixel_count) / F64(evidence.pair_count())
  Candidate { adjustment, bytes: F64(adjustment.encode().size) + for_errors }
}

pub fn Candidate.bytes_for_errors(self) -> F64 { @bytes - F64(@adjustment.encode().size) }

// The first wins a tie.
pub fn cheaper(take first: Candidate, take second: Candidate) -> Candidate {
  if second.bytes < first.bytes { second } else { first }
}
