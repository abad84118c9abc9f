// What the Stet scripts in test/ and slow/ share.
import /src/difference

// Returns what a picture takes with no original to lean on.
pub fn size_alone(finished: [u8]) -> Size { difference.pack("P6 1 1 255\nabc", finished).file.size }

// The gate only has time for some cases. slow/edits.sh passes an argument, which asks for them all.
pub fn to_run<T: Copy>(cases: [T], is_in_gate: fn(T) -> Bool) -> List<T> {
  wants_all = not Env.args().is_empty()
  cases.filter(case => wants_all or is_in_gate(case))
}

// Prints a line for each thing that's wrong, and returns the script's exit code.
pub fn report(faults: [Text]) -> u8 {
  for fault in faults { Console.print(fault) }
  if faults.is_empty() { 0 } else { 1 }
}
