// Buildings together with their ranges, which is the form in which the page shows them.
import ./clues { Id }
import ./ranges { Range, Ranges }
import ./town { Kind, Town }

pub data Dated { key id: Id, name: Text, kind: Kind, range: Range }

pub fn along_street(town: Town, ranges: Ranges) -> List<Dated> {
  town.buildings.map(it => Dated {
    id: it.id,
    name: it.name,
    kind: it.kind,
    range: ranges.of_building(it.id),
  })
}
