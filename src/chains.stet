// Follows the bases of an archive's versions. A version is known by its position.

must not panic

// The version that another is stored against, or none for the original.
pub type Base = Size?

// Returns every version, each after its base, or none if a chain doesn't end at the original.
pub fn bases_first(bases: [Base]) -> List<Size>? {
  claim if result is some(found) {
    every version in 0..bases.size { found.has(version) }
  }

  var order = List<Size>(), is_done = List.filled(bases.size, false)
  for version in 0..bases.size {
    invariant every at, done in is_done {
      if done { order.has(at) }
    }

    chain = try unfinished_chain(bases, version, is_done)
    order.extend(chain)
    for link in chain { is_done[link] = true }
  }

  order
}

// Returns the versions that lead from the original to this one, which comes last, or none if its
// chain doesn't end at the original.
pub fn leading_to(bases: [Base], version: Size) -> List<Size>? {
  claim if result is some(found) { found.last() == version }

  unfinished_chain(bases, version, List.filled(bases.size, false))
}

fn unfinished_chain(bases: [Base], version: Size, is_done: [Bool]) -> List<Size>? {
  require is_done.size == bases.size
  claim if result is some(found) {
    every link in found { link < bases.size }
  }

  claim if result is some(found) {
    version < bases.size and (is_done[version] or found.last() == version)
  }

  var chain = List<Size>(), next: Base = version
  while next is some(link) {
    invariant if chain.is_empty() { next == version } else { chain[0] == version }

    if link >= bases.size { return none }
    if is_done[link] { break }
    if chain.size == bases.size { return none }  // It has gone around a loop.
    chain.push(link)
    next = bases[link]
  }

  chain.reversed()
}
