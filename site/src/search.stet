// Follows the links out from one date, to find the most that they say about each of the others.
import ./chain { Chain }
import ./clues { Dating, year_of }
import ./links { Link }

part search_proofs

// A forward search finds chains that start at its origin, and a backward one those that end there.
pub type Direction = forward | backward

// The strongest chain between the origin and each date that has been reached.
pub type Chains = Map<Int, Chain>

pub data Contradiction { chain: Chain }

// This is the Bellman-Ford algorithm. Each round makes the chains one link longer, so the first
// contradiction that it meets is the shortest, which is the easiest for a person to follow.
pub fn strongest_chains(links: [Link], origin: Int, direction: Direction) -> Chains {
  proved require can_hold_away_from(links, origin)
  claim terminates
  claim never panics
  claim if succeeds { are_drawn_from(result, links, origin, direction) }
  claim if succeeds {
    result.get(origin)?.gap == 0 and is_settled(result, links, direction)
  }

  claim if fails Contradiction { chain } {
    chain.is_absurd() and uses_only(chain, links) and visits_once(chain, direction)
  }

  var chains: Chains = Map()
  chains[origin] = Chain.empty(origin)
  spec var rounds = 0
  while links.any(link => gains_by(link, chains, chains, direction)) {
    invariant are_drawn_from(chains, links, origin, direction) and chains.get(origin)?.gap == 0
    invariant is_on_course(chains, links, origin, direction, rounds)
    invariant every _, chain in chains { chain.links.size <= chains.size }
    decreases links.size + 1 - rounds

    proof rounds_are_limited(chains, links, origin, direction, rounds)
    spec known = chains
    chains = lengthened(chains, links, origin, direction)
    proof round_keeps_course(chains, known, links, origin, direction, rounds)
    spec rounds += 1
    if chains.get(origin) is some(chain) and chain.is_absurd() { fail Contradiction { chain } }
    proof chains_are_short(chains, links, origin, direction, rounds)
  }

  chains
}

fn lengthened(known: Chains, links: [Link], origin: Int, direction: Direction) -> Chains {
  proved require are_drawn_from(known, links, origin, direction)
  proved require every _, chain in known { chain.links.size <= known.size }
  claim never panics
  claim is_next_round(result, known, links, origin, direction)
  claim every link in links { is_spent(link, known, result, direction) }

  var best = copy known
  for link in links {
    invariant is_next_round(best, known, links, origin, direction)

    if not gains_by(link, known, best, direction) { continue }
    (near, far) = direction.order(link.from, link.to)
    chain = known.get(near) else continue
    best[far] = if direction == :forward {
      chain.followed_by(link)
    } else {
      chain.preceded_by(link)
    }
  }

  best
}

// Whether adding the link to a known chain gives a stronger one than the best so far.
fn gains_by(link: Link, known: Chains, best: Chains, direction: Direction) -> Bool {
  (near, far) = direction.order(link.from, link.to)
  chain = known.get(near) else return false
  rival = best.get(far) else return true
  chain.gap + link.gap > rival.gap
}

// The two ends of a link or a chain, in the order that a search meets them.
fn Direction.order(self, start: Int, end: Int) -> (Int, Int) {
  if self == :forward { (start, end) } else { (end, start) }
}

spec fn Direction.near(self, link: Link) -> Int { @order(link.from, link.to).0 }
spec fn Direction.far(self, link: Link) -> Int { @order(link.from, link.to).1 }

// Any contradiction passes through the origin. A search would go round any other for ever.
pub spec fn can_hold_away_from(links: [Link], origin: Int) -> Bool {
  any dating: Dating { hold_away_from(links, origin, dating) }
}

pub spec fn hold_away_from(links: [Link], origin: Int, dating: Dating) -> Bool {
  every link in links { link.touches(origin) or link.holds(dating) }
}

pub spec fn visits_once(chain: Chain, direction: Direction) -> Bool {
  chain.links.all_distinct(link => direction.far(link))
}

pub spec fn uses_only(chain: Chain, links: [Link]) -> Bool {
  every link in chain.links { links.has(link) }
}

pub spec fn are_drawn_from(
  chains: Chains,
  links: [Link],
  origin: Int,
  direction: Direction,
) -> Bool {
  every date, chain in chains {
    direction.order(chain.start, chain.end) == (origin, date) and uses_only(chain, links)
  }
}

pub spec fn is_settled(chains: Chains, links: [Link], direction: Direction) -> Bool {
  every link in links { is_spent(link, chains, chains, direction) }
}

// Adding the link to a known chain gives nothing stronger than the best so far.
spec fn is_spent(link: Link, known: Chains, best: Chains, direction: Direction) -> Bool {
  if known.get(direction.near(link)) is some(chain) {
    best.get(direction.far(link)) is some(rival) and rival.gap >= chain.gap + link.gap
  }
}

spec fn is_no_weaker(chains: Chains, than: Chains) -> Bool {
  every date, chain in than { chains.get(date) is some(now) and now.gap >= chain.gap }
}
