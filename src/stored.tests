// The files in stored/ stand for those in a customer's archive. The first version made them, and
// every later one has to unpack them. So never remake one: if a test here fails, mend the decoder.
// A new format adds files of its own.
//
//   proof      tone tables alone, and every tile exact
//   sepia      a crop, and a mix with curves on both sides
//   backdrop   the same, with both predictors
//   larger     no crop, two bands, long flat runs, and a header with a comment
//   patchwork  all six modes, errors of every size, and a crop across two bands
//   extreme    random tables, and a mix that clips at both ends
//
// A line of list.txt has a difference, its original, and the SHA-256 of the finished picture.
//
// sitting.rpa is an archive for portrait.ppm, with a chain of three whose bases lie on both sides.
// sitting.txt has each of its versions' SHA-256 and name.
import codec
import sha256
import ./archive
import ./audit
import ./difference

const files = embed "stored/"

fn stored(wanted: Str) -> [u8] {
  (_, bytes) = files.first_where(((name, _)) => name == wanted) else panic("it's stored")
  bytes
}

data Entry { file: [u8], original: [u8], digest: Str }

fn entries() -> List<Entry> {
  list = stored("list.txt").utf8() else panic("the list is text")
  list.lines().map(line => {
    words = line.words().list()
    Entry { file: stored(words[0]), original: stored(words[1]), digest: words[2] }
  })
}

fn digest_of(file: [u8]) -> Text { codec.hex(sha256.sha256(file)) }

test "every stored difference gives its finished picture" {
  expect entries().size == files.count(((name, _)) => name.ends_with(".rpd"))
  for entry in entries() {
    expect digest_of(difference.unpack(entry.original, entry.file).finished_file) == entry.digest
  }
}

// This keeps the plain decoder from following a change to the real one.
test "the plain decoder reads the stored differences too, and counts the same bytes" {
  set_time_limit(120s)
  for entry in entries() {
    expect digest_of(audit.agreed_picture(entry.original, entry.file)) == entry.digest
  }
}

test "the first version's files haven't been remade" {
  names = ["proof", "sepia", "backdrop", "larger", "patchwork", "extreme"]
  expect digest_of(names.flat_map(name => copy stored("{name}.rpd")))
    == "7881aadcb2165b237cd25f9dca335da993d27b37cdb278f1694f6fbe18663859"
}

test "the stored archive gives its versions and its list, and hasn't been remade" {
  file = stored("sitting.rpa")
  expect digest_of(file) == "0a93e2f1898d7bdd28180bfebfd503d6311d9404a4b3f496a680d32ae975f182"

  versions = archive.unpack(stored("portrait.ppm"), file)
  expect versions.flat_map(version => concat([digest_of(version.file), "  ", version.name, "\n"]))
    == stored("sitting.txt")
  expect archive.list(file) == """
          bytes
            270  5x7.ppm, 60 x 90, from second pass.ppm
            240  Zoë.ppm, 80 x 120, from the original
            913  master.ppm, 64 x 96, from the original
            466  second pass.ppm, 64 x 96, from master.ppm
             77  names and checksums
          1,966  in all

    """
}
