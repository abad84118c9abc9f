// Finds the bases that cost least in all, by Edmonds' algorithm for the cheapest arborescence.
//
// A version can't just take its cheapest base, since two that are alike would take each other. So
// versions that form a loop become a group, which is offered the cheapest way in from outside.
import ./chains { Base }

// What a version costs against the original, and against each version that could be its base.
pub data Costs { original: Int, versions: List<Int?> }

// Every chain ends at the original, and a version uses another only if that's cheaper.
pub fn bases(costs: [Costs]) -> List<Base> {
  offers = find_offers(costs)
  var chosen = List<Base>.filled(costs.size, none), is_placed = List.filled(costs.size, false)
  for _ in 0..costs.size {
    next = offers.first_where(offer => {
      not is_placed[offer.version] and (offer.base.map(base => is_placed[base]) else true)
    }) else panic("every group has a way in")

    (chosen[next.version], is_placed[next.version]) = (next.base, true)
  }

  chosen
}

// A base for a version, and how much more it costs than the offers that it would displace.
data Offer { version: Size, base: Base, extra: Int }

// Returns the offers to each version and group, with a group's after those of its members.
fn find_offers(costs: [Costs]) -> List<Offer> {
  var offers = List<Offer>(), members = List.filled_by(costs.size, group => Member { group })
  for group in 0..costs.size {
    loop {
      offer = way_in(costs, members, group)
      offers.push(offer)
      for edit member in members {
        if member.group == group {
          member.paid += offer.extra
          member.way_in = offer.base
        }
      }

      others = loop_through(members, group) else break
      for edit member in members {
        if others.has(member.group) { member.group = group }
      }
    }
  }

  offers
}

// What's known of a version so far. A group has the number of one of its members.
data Member {
  group: Size,
  paid: Int = 0,        // the extras of the offers to all the groups that it has been in
  way_in: Base = none,  // the base of its group's offer
}

fn way_in(costs: [Costs], members: [Member], group: Size) -> Offer {
  var offers = List<Offer>()
  for version, member in members {
    if member.group != group { continue }
    var best: Base = none, lowest = costs[version].original
    for base, known in costs[version].versions {
      if known is some(cost) and cost < lowest and members[base].group != group {
        (best, lowest) = (base, cost)
      }
    }

    offers.push(Offer { version, base: best, extra: lowest - member.paid })
  }

  offers.min_by(offer => offer.extra) else panic("a group has a member")
}

// Returns the other groups on the way, if following the ways in leads back to this one.
fn loop_through(members: [Member], group: Size) -> List<Size>? {
  var others = List<Size>(), next = group
  loop {
    next = members[try members[next].way_in].group
    if next == group { return others }
    others.push(next)
  }
}
