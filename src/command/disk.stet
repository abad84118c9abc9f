// Reads the files that the command line names, and saves and prints the results.
import cli
import system

// Returns the last part of the path, as it was typed.
pub fn name_of(input: cli.File) -> List<u8> {
  (first, last) = input.text().cut_last('/')
  system.raw_name_bytes(last else first)
}
