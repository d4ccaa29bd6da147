// The town that the page opens with. It's made up, and so are its sources.
import ./clues { Clue, Delay, Fact, Id, Period }
import ./town { Building, Kind, Town }

pub fn copperwick() -> Town {
  var town = Town("Copperwick", Period { first: 1790, last: 1900 })
  mill = build(edit town, "Harker’s Mill", :windmill)
  cottage = build(edit town, "Ferry Cottage", :cottage)
  theater = build(edit town, "Alhambra", :theater)
  inn = build(edit town, "Heron Inn", :inn)
  chapel = build(edit town, "Weavers’ Chapel", :chapel)
  bank = build(edit town, "Savings Bank", :bank)
  hall = build(edit town, "Town Hall", :hall)
  house = build(edit town, "Doctor’s House", :house)
  station = build(edit town, "Station", :station)
  observatory = build(edit town, "Observatory", :observatory)

  note(edit town, cottage, :before_year(1801), "It’s marked on the toll map of 1800")
  note(edit town, mill, :during(Period { first: 1798, last: 1812 }), "Tree rings in the main post")
  note(edit town, inn, :after(mill, Delay { least: 5, most: 15 }), "The miller’s account books")
  note(
    edit town,
    chapel,
    :after(inn, Delay { least: 4, most: 20 }),
    "The weavers first met in the inn’s loft",
  )
  note(edit town, chapel, :after_year(1821), "The bishop’s survey of 1821 lists no chapel")
  note(edit town, bank, :after(chapel, Delay {}), "Its deed mentions the chapel wall")
  note(edit town, bank, :before_year(1858), "It’s engraved on a banknote of 1857")
  note(
    edit town,
    station,
    :during(Period { first: 1866, last: 1866 }),
    "The datestone over the door",
  )
  note(edit town, hall, :within(station, 8), "The same brickmaker’s stamp")
  note(edit town, house, :after(bank, Delay { least: 3 }), "A mortgage in the bank’s fourth ledger")
  note(edit town, house, :before(hall, Delay {}), "The council used to meet in its parlor")
  note(edit town, theater, :after(hall, Delay { least: 8, most: 20 }), "An actor’s memoirs")
  note(
    edit town,
    observatory,
    :after(theater, Delay { least: 10 }),
    "Paid for by a tenth-anniversary gala",
  )

  // These two are left for the visitor to try. One narrows three ranges, and one can't be true.
  note(
    edit town,
    bank,
    :after(chapel, Delay { least: 25 }),
    "A jubilee sermon on the empty lot next door",
    is_set_aside: true,
  )
  note(
    edit town,
    chapel,
    :after(station, Delay {}),
    "A family story that its stone came by train",
    is_set_aside: true,
  )
  town
}

fn build(edit town: Town, name: Str, kind: Kind) -> Id {
  id = town.new_building_id()
  town.put_building(Building { id, name, kind })
  id
}

fn note(edit town: Town, subject: Id, fact: Fact, source: Str, is_set_aside: Bool = false) {
  town.put_clue(Clue { id: town.new_clue_id(), subject, fact, source, is_set_aside })
}
