// README.md's five rules in their order, and then two smaller promises. They're proved of the same
// `review` and `presence` that the page calls. `review` is proved to end and never to panic, so
// `review(town) returns _` only supposes that memory holds out.
import ./clue_draft { ClueDraft }
import ./clues { Clue, Dating, Year, fall_of, year_of }
import ./dated { along_street }
import ./findings { review }
import ./links { all_hold }
import ./loss_proofs
import ./meaning { are_consistent, fits, in_force, is_down, is_possible, is_standing }
import ./presence { green_years, presence }
import ./ranges { Range }
import ./town { Building, Town, has_date }

part promise_proofs

// ## Rule 1: a building is solid, or gone, just when every history has it so.

// The page draws from `along_street`, which gives each building its own ranges and no other's.
pub proof fn each_building_shows_its_range(town: Town, at: Size) {
  require at < town.buildings.size and review(town) returns _
  require along_street(town, review(town)) returns _

  spec street = along_street(town, review(town))
  spec building = town.buildings[at]
  claim street.size == town.buildings.size
  claim street[at].id == building.id and street[at].name == building.name
  claim street[at].built == review(town).ranges.of_date(building.id)
  claim street[at].built.is_exact(town, in_force(town, town.clues), building.id)
  claim match street[at].fall {
    some(fall) => building.is_lost
      and fall == review(town).ranges.of_date(-building.id)
      and fall.is_exact(town, in_force(town, town.clues), -building.id)
    none => not building.is_lost
  }
}

// A building is solid just when every history that the clues allow has it standing, gone just when
// every one has it down, and left out just when none has it built. It's a ghost just when some have
// it standing and some don't.
pub proof fn solid_means_certain(town: Town, at: Size, year: Int) {
  require at < town.buildings.size and review(town) returns _
  require along_street(town, review(town)) returns _

  spec building = town.buildings[at]
  spec evidence = in_force(town, town.clues)
  spec shown = presence(along_street(town, review(town))[at], year)
  claim (shown == :solid) == every dating: Dating {
    if fits(town, evidence, dating) { is_standing(building, dating, year) }
  }

  claim (shown == :gone) == every dating: Dating {
    if fits(town, evidence, dating) { is_down(building, dating, year) }
  }

  claim (shown == :unbuilt) == every dating: Dating {
    if fits(town, evidence, dating) { year_of(dating, building.id) > year }
  }

  claim if shown == :ghost {
    any dating: Dating {
      fits(town, evidence, dating) and is_standing(building, dating, year)
    }
  }

  each_building_shows_its_range(town, at)
  dated = along_street(town, review(town))[at]
  range_decides(town, evidence, building.id, dated.built, year)
  if dated.fall is some(fall) {
    range_decides(town, evidence, -building.id, fall, year)

    // It's standing in any history where it goes up or comes down in that very year.
    prove every dating: Dating {
      if fits(town, evidence, dating) {
        year_of(dating, building.id) <= year_of(dating, -building.id)
      }
    }
  }
}

// ## Rule 2: adding a consistent clue never widens a range.

// Adding a clue never widens a range, whether it's consistent or not.
pub proof fn a_new_clue_never_widens(before: Town, clue: Clue, after: Town, date: Int) {
  require have_same_street(before, after) and after.clues == before.clues + [clue]
  require has_date(before.buildings, date) and review(before) returns _ and review(after) returns _

  spec was = review(before).ranges.of_date(date)
  spec now = review(after).ranges.of_date(date)
  claim was.earliest <= now.earliest <= now.latest <= was.latest

  same_street_same_verdicts(before, after, before.clues)
  (older, newer) = (in_force(before, before.clues), in_force(after, after.clues))

  // The older clues keep their verdicts, so the new one can only rule histories out.
  prove newer == older or newer == older + [clue]
  more_evidence_never_widens(before, after, date)
}

// Whatever is typed into "Add a clue", saving it keeps every other clue and widens no range.
pub proof fn the_form_never_widens(before: Town, draft: ClueDraft, clue: Clue, date: Int) {
  require draft.to_clue(before, none) returns made and made == clue
  require has_date(before.buildings, date) and before.with_clue(clue) returns _

  spec after = before.with_clue(clue)

  require review(before) returns _ and review(after) returns _

  spec was = review(before).ranges.of_date(date)
  spec now = review(after).ranges.of_date(date)
  claim after.clues == before.clues + [clue]
  claim was.earliest <= now.earliest <= now.latest <= was.latest

  a_new_clue_never_widens(before, clue, after, date)
}

// Nor does ticking a clue that was set aside, which is the other way to add one.
pub proof fn trusting_never_widens(before: Town, clue: Clue, date: Int) {
  require before.clues.has(clue) and clue.is_set_aside and has_date(before.buildings, date)

  spec trusted = Clue { ..clue, is_set_aside: false }

  require before.with_clue(trusted) returns _

  spec after = before.with_clue(trusted)

  require review(before) returns _ and review(after) returns _

  spec was = review(before).ranges.of_date(date)
  spec now = review(after).ranges.of_date(date)
  claim was.earliest <= now.earliest <= now.latest <= was.latest

  others = before.clues.filter(it => it.id != clue.id)

  // The clue moves to the end, and leaving its old place changes no verdict.
  prove after.clues == others + [trusted]
  set_aside_has_no_say(before, before.clues, clue.id)
  same_street_same_verdicts(before, after, others)
  more_evidence_never_widens(before, after, date)
}

// The period's ends count as clues too, as does the year by which everything lost was gone. Drawing
// them in widens nothing, if the clues in force still fit.
pub proof fn a_shorter_period_never_widens(before: Town, after: Town, date: Int) {
  require is_drawn_in(before, after) and after.clues == before.clues
  require are_consistent(after, in_force(before, before.clues))
  require has_date(before.buildings, date) and review(before) returns _ and review(after) returns _

  spec was = review(before).ranges.of_date(date)
  spec now = review(after).ranges.of_date(date)
  claim was.earliest <= now.earliest <= now.latest <= was.latest

  shorter_period_same_verdicts(before, after, before.clues)
  more_evidence_never_widens(before, after, date)
}

// ## Rule 3: contradictory clues are shown as a chain.

// There's a chain to show just when the clues that aren't set aside can't all be true.
pub proof fn contradictions_are_found(town: Town) {
  require review(town) returns _

  spec trusted = town.clues.filter(clue => not clue.is_set_aside)
  spec found = review(town)
  claim found.disputes.is_empty() == are_consistent(town, trusted)

  if found.disputes.first() is some(dispute) {
    prove every clue in found.in_force + [dispute.clue] { trusted.has(clue) }
    prove every link in dispute.chain.links { link.is_backed_by(town, trusted) }
    prove every dating: Dating {
      if fits(town, trusted, dating) { all_hold(dispute.chain.links, dating) }
    }
  }
}

// A clue is shown as in dispute just when it's trusted but left out of the dates. The chain that's
// looked up for it is a loop through that very clue, whose other links are all in force.
pub proof fn each_dispute_has_its_chain(town: Town, clue: Clue) {
  require town.clues.has(clue) and review(town) returns _

  spec evidence = in_force(town, town.clues)
  spec shown = review(town).dispute_over(clue.id)
  claim (shown is not none) == (not clue.is_set_aside and not evidence.has(clue))
  claim if shown is some(dispute) {
    dispute.clue == clue
      and dispute.chain.is_absurd()
      and dispute.chain.cites(clue)
      and dispute.chain.visits_no_date_twice()
      and every link in dispute.chain.links { link.is_backed_by(town, evidence + [clue]) }
  }

  if shown is some(dispute) {
    prove dispute.clue == clue

    // If the clue were in force, a history that fits the evidence would make the chain true.
    prove every dating: Dating {
      if evidence.has(clue) and fits(town, evidence, dating) {
        all_hold(dispute.chain.links, dating)
      }
    }
  }
}

// ## Rule 4: nothing comes down before it's built, and losing a building moves no year of building.

// Neither end of a building's fall is earlier than that end of the range in which it was built.
pub proof fn nothing_falls_before_it_is_built(town: Town, at: Size) {
  require at < town.buildings.size and review(town) returns _
  require along_street(town, review(town)) returns _

  spec shown = along_street(town, review(town))[at]
  claim if shown.fall is some(fall) {
    shown.built.earliest <= fall.earliest and shown.built.latest <= fall.latest
  }

  each_building_shows_its_range(town, at)
  evidence = in_force(town, town.clues)
  prove every dating: Dating {
    if fits(town, evidence, dating) {
      is_possible(town, evidence, shown.id, year_of(dating, shown.id))
        and is_possible(town, evidence, -shown.id, year_of(dating, -shown.id))
    }
  }
}

// Ticking "No longer standing" moves the range in which no building was built, even if that puts a
// clue in dispute. `after` is what `put_building` claims to make of `before`.
pub proof fn losing_moves_no_building(
  before: Town,
  ticked: Building,
  after: Town,
  building: Building,
) {
  require ticked.is_lost and not has_date(before.buildings, -ticked.id)
  require after.buildings
    == before.buildings.map(it => if it.id == ticked.id { ticked } else { it })
  require after.clues == before.clues
    and after.period == before.period
    and after.gone_by == before.gone_by
  require before.buildings.has(building) and review(before) returns _ and review(after) returns _
  claim review(after).ranges.of_date(building.id) == review(before).ranges.of_date(building.id)

  loss_proofs.same_years_are_possible(before, ticked, after, building.id)
  (was, now) =
    (review(before).ranges.of_date(building.id), review(after).ranges.of_date(building.id))
  (older, newer) = (in_force(before, before.clues), in_force(after, after.clues))
  prove was.is_exact(before, older, building.id) and now.is_exact(after, newer, building.id)
  prove is_possible(before, older, building.id, was.earliest)
    and is_possible(before, older, building.id, was.latest)
  prove is_possible(after, newer, building.id, now.earliest)
    and is_possible(after, newer, building.id, now.latest)
}

// ## Rule 5: a building that "was not standing in" a year is neither solid nor a ghost then.

// While "was not standing in" is in force, its building is neither solid nor a ghost in that year.
pub proof fn the_missing_are_not_shown(town: Town, at: Size, clue: Clue, year: Year) {
  require at < town.buildings.size and review(town) returns _
  require along_street(town, review(town)) returns _
  require in_force(town, town.clues).has(clue) and clue.fact == :not_standing_in(year)
  require clue.mentions(town.buildings[at].id)
  claim presence(along_street(town, review(town))[at], year) is :unbuilt | :gone

  solid_means_certain(town, at, year)
}

// In any history, "was standing in" is true just when the building stands in that year, and "was
// not standing in" can be said just when it doesn't. Only a lost building needs the second reading.
pub proof fn not_standing_is_the_opposite(
  town: Town,
  building: Building,
  year: Year,
  dating: Dating,
) {
  require town.buildings.has(building)

  spec seen = Clue { id: 1, subject: building.id, fact: :standing_in(year) }
  spec unbuilt = Clue { id: 1, subject: building.id, fact: :not_standing_in(year) }
  spec gone = Clue { id: 1, subject: fall_of(building.id), fact: :not_standing_in(year) }
  claim seen.allows(town.buildings, dating) == is_standing(building, dating, year)
  claim (not is_standing(building, dating, year))
    == (unbuilt.allows(town.buildings, dating)
      or (building.is_lost and gone.allows(town.buildings, dating)))
}

// So the two are never both in force of the same building and year.
pub proof fn opposites_are_never_both_in_force(town: Town, seen: Clue, missed: Clue, year: Year) {
  require review(town) returns _ and seen.subject == missed.subject.abs()
  require seen.fact == :standing_in(year) and missed.fact == :not_standing_in(year)

  spec evidence = in_force(town, town.clues)
  claim not (evidence.has(seen) and evidence.has(missed))

  prove are_consistent(town, review(town).in_force)
}

// ## Beyond the five rules: the marks of a dispute, and the "Roof green" years.

// A building is marked as disputed just when a clue names it that's trusted but left out.
pub proof fn marks_mean_disputes(town: Town, at: Size) {
  require at < town.buildings.size and review(town) returns _
  require along_street(town, review(town)) returns _

  spec evidence = in_force(town, town.clues)
  spec shown = along_street(town, review(town))[at]
  claim shown.is_disputed == any clue in town.clues {
    clue.mentions(town.buildings[at].id) and not clue.is_set_aside and not evidence.has(clue)
  }

  // So a building with no mark has a range that no trusted clue about it speaks against.
  claim every clue in town.clues {
    if not shown.is_disputed and clue.mentions(shown.id) and not clue.is_set_aside {
      every dating: Dating {
        if fits(town, evidence, dating) { clue.allows(town.buildings, dating) }
      }
    }
  }

  prove every clue in town.clues {
    (review(town).dispute_over(clue.id) is not none)
      == (not clue.is_set_aside and not evidence.has(clue))
  } by {
    each_dispute_has_its_chain(town, clue)
  }
}

// A building's "Roof green" years are given just when it's certainly standing in the last of them.
pub proof fn green_roofs_were_standing(town: Town, at: Size) {
  require at < town.buildings.size and review(town) returns _
  require along_street(town, review(town)) returns _

  spec shown = along_street(town, review(town))[at]
  claim (green_years(shown) is not none) == every dating: Dating {
    if fits(town, in_force(town, town.clues), dating) {
      is_standing(town.buildings[at], dating, shown.built.latest + 30)
    }
  }

  solid_means_certain(town, at, shown.built.latest + 30)
}
