// Accounts for the bytes of an archive.
import ./catalog { Catalog, Entry, Parsed }
import ./ledger

// Each line is counted by itself, and only the last is taken from the file's size.
pub fn as_text(parsed: Parsed, file_size: Size) -> Text {
  stored = parsed.catalog
  var lines: List<(Int, Text)> =
    stored.entries.map(entry => (entry.difference.size, describe(stored, entry)))
  lines.push((parsed.framing_size, "names and checksums"))
  lines.push((file_size, "in all"))
  ledger.byte_table(lines)
}

fn describe(stored: Catalog, entry: Entry) -> Text {
  header = entry.header() else panic("a parsed archive's versions have headers")
  base = if entry.base is some(at) { stored.entries[at].name.utf8_lossy() } else { "the original" }
  "{entry.name.utf8_lossy()}, {header.width} x {header.height}, from {base}"
}
