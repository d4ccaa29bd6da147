// Buildings together with their ranges, which is the form in which the page shows them.
import ./clues { Id, fall_of }
import ./findings { Findings }
import ./links { Link }
import ./ranges { Range }
import ./town { Kind, Town }

// `built` is when it went up, and `fall` when it came down, if it's lost. A building is disputed
// if a clue in dispute names it, and so is left out of its ranges.
pub data Dated {
  key id: Id,
  name: Text,
  kind: Kind,
  built: Range,
  fall: Range? = none,
  is_disputed: Bool,
}

pub fn along_street(town: Town, found: Findings) -> List<Dated> {
  town.buildings.map(it => Dated {
    id: it.id,
    name: it.name,
    kind: it.kind,
    built: found.ranges.of_date(it.id),
    fall: if it.is_lost { found.ranges.of_date(fall_of(it.id)) } else { none },
    is_disputed: not found.disputes_about(it.id).is_empty(),
  })
}

// The links of every chain that "How we know" gives for the building.
pub fn Dated.supporting_links(self, found: Findings) -> List<Link> {
  dates: List<Int> = if @fall is none { [@id] } else { [@id, fall_of(@id)] }
  dates.flat_map(
    date => found.ranges.why_earliest(date).links + found.ranges.why_latest(date).links
  )
}

// The numbers of the clues that "How we know" cites for any of these buildings.
pub fn cited_clues(buildings: [Dated], found: Findings) -> Set<Id> {
  var cited = Set<Id>()
  for building in buildings {
    for link in building.supporting_links(found) {
      if link.reason is :clue(id) { cited.add(id) }
    }
  }

  cited
}

// The oldest comes first. Where ranges overlap nobody knows the order, so this goes by their
// middles.
pub fn by_age(buildings: [Dated]) -> List<Dated> {
  claim is_permutation(result, buildings)
  claim every j in 0..result.size {
    every i in 0..j { not is_older(result[j].built, result[i].built) }
  }

  buildings.sorted_by(it => it.built.earliest + it.built.latest)
}

spec fn is_older(one: Range, other: Range) -> Bool {
  one != other and one.earliest <= other.earliest and one.latest <= other.latest
}
