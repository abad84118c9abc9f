import random

// Returns none unless the bases are allowed, and every chain ends at the original.
fn total(costs: [Costs], chosen: [Base]) -> Int? {
  _ = try chains.bases_first(chosen)
  var sum = 0
  for version, own in costs {
    sum += if chosen[version] is some(base) { try own.versions[base] } else { own.original }
  }

  sum
}

fn lowest_total(costs: [Costs]) -> Int? {
  choices = costs.size + 1
  totals = List.filled_by(choices.pow(costs.size), number => {
    total(costs, List.filled_by(costs.size, at => Size.of(number / choices.pow(at) % choices - 1)))
  })

  totals.filter_map(sum => sum).min()
}

test "no other choice of bases is cheaper, and a tie goes to the original" {
  set_time_limit(120s)
  var rng = random.new(1)
  for round in 0..500 {
    (count, limit) = (1 + round % 5, [3, 10, 1000][round % 3])
    costs = List.filled_by(count, _ => Costs {
      original: rng.below(3 * limit),
      versions: List.filled_by(count, _ => if rng.chance(0.8) { rng.below(limit) } else { none }),
    })

    chosen = bases(costs)
    expect total(costs, chosen) == lowest_total(costs)
    for version, own in costs {
      if chosen[version] is some(base) { expect (try own.versions[base]) < own.original }
    }
  }
}

test "twins pay for their retouching once" {
  costs = [
    Costs { original: 101, versions: [none, 1, 50] },
    Costs { original: 100, versions: [1, none, 60] },
    Costs { original: 110, versions: [90, 90, none] },
  ]
  expect bases(costs) == [2, 0, none]
}
