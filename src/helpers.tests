// What the tests of several modules share.
import random
import xxh
import ./picture { Side }

// Returns the PPM file of a picture of random pixels.
pub fn noisy_file(seed: u8, width: Side, height: Side) -> List<u8> {
  var rng = random.new(seed)
  picture.to_file(width, height, rng.bytes(3 * width * height))
}

// Ends a difference or an archive with a good checksum.
pub fn sealed(body: [u8]) -> List<u8> { concat([body, xxh.xxh64(body, 0).le_bytes()]) }
