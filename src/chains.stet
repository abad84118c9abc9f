// Follows the bases of an archive's versions. A version is known by its position.

must not panic

// The version that another is stored against, or none for the original.
pub type Base = Size?

// Returns every version, each after its base, or none if a chain doesn't end at the original.
pub fn bases_first(bases: [Base]) -> List<Size>? {
  var order = List<Size>(), is_done = List.filled(bases.size, false)
  for version in 0..bases.size {
    for link in try unfinished_chain(bases, version, is_done) {
      is_done[link] = true
      order.push(link)
    }
  }

  order
}

// Returns the versions that lead from the original to this one, which comes last, or none if its
// chain doesn't end at the original.
pub fn leading_to(bases: [Base], version: Size) -> List<Size>? {
  unfinished_chain(bases, version, List.filled(bases.size, false))
}

fn unfinished_chain(bases: [Base], version: Size, is_done: [Bool]) -> List<Size>? {
  require is_done.size == bases.size

  var chain = List<Size>(), next: Base = version
  while next is some(link) {
    if link >= bases.size { return none }
    if is_done[link] { break }
    if chain.size == bases.size { return none }  // It has gone around a loop.
    chain.push(link)
    next = bases[link]
  }

  chain.reversed()
}
