// Why a search ends. Each round makes a chain one link longer than the last round did, and no chain
// visits a date twice, so the number of links limits the number of rounds.
part of search

// What's true of the chains after this many rounds.
spec fn is_on_course(
  chains: Chains,
  links: [Link],
  origin: Int,
  direction: Direction,
  rounds: Int,
) -> Bool {
  chains.get(origin)?.links.size == 0
    and (every _, chain in chains {
      visits_once(chain, direction) and cannot_turn_back(chain, chains, links, origin, direction)
    })
    and every link in links {
      is_spent(link, chains, chains, direction)
        or (chains.get(direction.near(link)) is some(chain) and chain.links.size >= rounds)
    }
}

// Going back to a date that the chain has visited couldn't beat what's known of that date.
spec fn cannot_turn_back(
  chain: Chain,
  chains: Chains,
  links: [Link],
  origin: Int,
  direction: Direction,
) -> Bool {
  every link in chain.links {
    direction.far(link) != origin
      and chains.get(direction.far(link)) is some(visited)
      and is_as_tight(visited, chain, links, origin)
  }
}

spec fn is_as_tight(one: Chain, other: Chain, links: [Link], origin: Int) -> Bool {
  every dating: Dating {
    if hold_away_from(links, origin, dating) { slack(one, dating) <= slack(other, dating) }
  }
}

// The years that a history has to spare over what the chain says. A link that holds can only add.
spec fn slack(chain: Chain, dating: Dating) -> Int {
  year_of(dating, chain.end) - year_of(dating, chain.start) - chain.gap
}

// Each chain is the one that was known, or a known one with a link that still had something to add.
spec fn are_grown_from(chains: Chains, known: Chains, links: [Link], direction: Direction) -> Bool {
  every date, chain in chains {
    known.get(date) == chain or any link in links { is_grown_by(chain, link, known, direction) }
  }
}

spec fn is_grown_by(chain: Chain, link: Link, known: Chains, direction: Direction) -> Bool {
  shorter = known.get(direction.near(link)) else return false
  not is_spent(link, known, known, direction)
    and chain.gap == shorter.gap + link.gap
    and chain.links
      == if direction == :forward { shorter.links + [link] } else { [link] + shorter.links }
}

spec fn is_next_round(
  chains: Chains,
  known: Chains,
  links: [Link],
  origin: Int,
  direction: Direction,
) -> Bool {
  are_drawn_from(chains, links, origin, direction)
    and is_no_weaker(chains, known)
    and are_grown_from(chains, known, links, direction)
}

// Away from the origin, a link only adds slack. So it can't strengthen the chain of a date that
// has already been visited, which has no more slack than this one.
proof fn grown_chain_goes_on(
  chain: Chain,
  link: Link,
  chains: Chains,
  known: Chains,
  links: [Link],
  origin: Int,
  direction: Direction,
  rounds: Int,
) {
  require can_hold_away_from(links, origin) and are_drawn_from(known, links, origin, direction)
  require is_on_course(known, links, origin, direction, rounds)
  require is_next_round(chains, known, links, origin, direction)
  require links.has(link) and is_grown_by(chain, link, known, direction)
  require chains.get(direction.far(link)) == chain
  claim chain.links.size > rounds and visits_once(chain, direction)
  claim if direction.far(link) == origin {
    chain.gap > 0
  } else {
    cannot_turn_back(chain, chains, links, origin, direction)
  }

  shorter = known.get(direction.near(link)) else return
  prove visits_once(shorter, direction)
    and cannot_turn_back(shorter, known, links, origin, direction)
  if direction.near(link) != origin and direction.far(link) != origin {
    prove is_as_tight(shorter, chain, links, origin)
  }

  prove every earlier in shorter.links { direction.far(earlier) != direction.far(link) }
}

proof fn round_keeps_course(
  chains: Chains,
  known: Chains,
  links: [Link],
  origin: Int,
  direction: Direction,
  rounds: Int,
) {
  require can_hold_away_from(links, origin) and are_drawn_from(known, links, origin, direction)
  require is_on_course(known, links, origin, direction, rounds)
  require is_next_round(chains, known, links, origin, direction)
  require every link in links { is_spent(link, known, chains, direction) }
  claim every _, chain in chains { visits_once(chain, direction) }
  claim if chains.get(origin)?.gap == 0 {
    is_on_course(chains, links, origin, direction, rounds + 1)
  }

  prove every date, chain in chains {
    visits_once(chain, direction)
      and (known.get(date) == chain
        or (chain.links.size > rounds and (date != origin or chain.gap > 0)))
      and (date == origin or cannot_turn_back(chain, chains, links, origin, direction))
  } by {
    if links.first_where(link => is_grown_by(chain, link, known, direction)) is some(link) {
      prove direction.far(link) == date
      grown_chain_goes_on(chain, link, chains, known, links, origin, direction, rounds)
    }
  }
}

proof fn rounds_are_limited(
  chains: Chains,
  links: [Link],
  origin: Int,
  direction: Direction,
  rounds: Int,
) {
  require are_drawn_from(chains, links, origin, direction)
    and not is_settled(chains, links, direction)
  require is_on_course(chains, links, origin, direction, rounds)
  claim rounds <= links.size

  chains_are_short(chains, links, origin, direction, rounds)
}

// This is also why adding up a chain's gaps can't overflow.
proof fn chains_are_short(
  chains: Chains,
  links: [Link],
  origin: Int,
  direction: Direction,
  rounds: Int,
) {
  require are_drawn_from(chains, links, origin, direction)
  require is_on_course(chains, links, origin, direction, rounds)
  claim every _, chain in chains { chain.links.size <= min(links.size, chains.size) }

  prove every _, chain in chains { chain.links.size <= min(links.size, chains.size) } by {
    pigeonhole(chain.links, link => link, links)
    pigeonhole(chain.links, link => direction.far(link), chains.keys())
  }
}
