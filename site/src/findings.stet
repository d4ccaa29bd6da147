// Weighs a town's clues one at a time, and says what follows from them.
import ./chain { Chain }
import ./clues { Clue, Id }
import ./guess { Guess }
import ./meaning { are_about, are_consistent, fits, in_force }
import ./ranges { Ranges }
import ./town { Town }

// A clue that contradicts older ones, and the chain that shows it.
pub data Dispute { clue: Clue, chain: Chain }

pub data Findings { ranges: Ranges, in_force: List<Clue>, disputes: List<Dispute> }

pub fn review(town: Town) -> Findings {
  claim terminates
  claim never panics
  claim result.in_force == in_force(town, town.clues) and are_consistent(town, result.in_force)
  claim result.ranges.are_exact(town, result.in_force)
  claim result.ranges.are_explained(town, result.in_force)
  claim every dispute in result.disputes { dispute.is_fair(town, result.in_force) }
  claim every clue in town.clues { is_accounted_for(clue, result.in_force, result.disputes) }

  // The search is slow, so it's kept for the clues that need a chain.
  tested claim ranges.contradiction.calls.size == result.disputes.size

  guess = Guess(town)
  var accepted = List<Clue>(), disputes = List<Dispute>(), is_guess_good = true
  for clue in town.clues {
    invariant every dispute in disputes { dispute.is_fair(town, accepted) }
    invariant if is_guess_good { fits(town, accepted, guess.dating()) }

    if clue.is_set_aside { continue }

    // A history that fits this clue and all of the accepted ones shows that they're consistent.
    if is_guess_good and guess.agrees_with(town, clue) {
      accepted.push(clue)
      continue
    }

    match ranges.contradiction(town, accepted, clue) {
      some(chain) => disputes.push(Dispute { clue, chain })
      none => {
        accepted.push(clue)
        is_guess_good = false
      }
    }
  }

  Findings { ranges: ranges.narrow(town, accepted), in_force: accepted, disputes }
}

pub fn Findings.dispute_over(self, clue: Int) -> Dispute? {
  claim match result {
    some(dispute) => @disputes.has(dispute) and dispute.clue.id == clue
    none => every dispute in @disputes { dispute.clue.id != clue }
  }

  @disputes.first_where(it => it.clue.id == clue)
}

// The disputes whose clues name the building. The other links of their chains don't count.
pub fn Findings.disputes_about(self, building: Id) -> List<Dispute> {
  claim every dispute in result { @disputes.has(dispute) and dispute.clue.mentions(building) }
  claim every dispute in @disputes {
    if dispute.clue.mentions(building) { result.has(dispute) }
  }

  @disputes.filter(it => it.clue.mentions(building))
}

// The chain can't be true, and each of its links is something that the historian has said.
spec fn Dispute.is_fair(self, town: Town, accepted: [Clue]) -> Bool {
  town.clues.has(@clue)
    and not @clue.is_set_aside
    and @chain.is_absurd()
    and @chain.cites(@clue)
    and @chain.visits_no_date_twice()
    and every link in @chain.links { link.is_backed_by(town, accepted + [@clue]) }
}

// No clue is ever dropped in silence.
spec fn is_accounted_for(clue: Clue, accepted: [Clue], disputes: [Dispute]) -> Bool {
  clue.is_set_aside or accepted.has(clue) or disputes.any(dispute => dispute.clue == clue)
}
