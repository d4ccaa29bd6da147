import ./clues { Date, Delay, Fact, Period, fall_of }
import ./sample
import ./towns { bank, chapel, inn, town_with, town_with_largest_ids }

test "a town with none of the flaws opens as it was" {
  town =
    each(sample.copperwick(), Town("Empty", Period { first: 1, last: 1 }), town_with_largest_ids())
  expect read_town(json.encode(town)) == town
}

test "a clue that was saved with no least delay still means at least a year" {
  town = town_with([(bank, :after(chapel, Delay { least: 1 }))])
  text = json.encode(town).replace(`"least":1,`, "").replace(`"least":1`, "")
  expect not text.contains("least") and read_town(text) == town
}

test "a file from before buildings could be lost opens with nothing lost" {
  text = `{"name":"Testbury","period":{"first":1800,"last":1900},"buildings":[{"id":1,"name":"Chapel","kind":"chapel"},{"id":2,"name":"Bank","kind":"bank"},{"id":3,"name":"Inn","kind":"inn"}],"clues":[{"id":1,"subject":2,"fact":{"after":[1,{"least":1}]},"source":"","is_set_aside":false}]}`
  expect read_town(text) == town_with([(bank, :after(chapel, Delay {}))])
}

test "a file with a blank name is refused" {
  text = json.encode(town_with([]))
  blank = each("", "  ", "\u{a0}\u{feff}")
  expect read_town(text.replace("Testbury", blank)) fails Refusal.unsound(:nameless_town)
  expect read_town(text.replace("Inn", blank)) fails Refusal.unsound(:nameless_building)
}

test "a file with a repeated name is refused, however that's typed" {
  text = json.encode(town_with([])).replace("Chapel", "Café")
  expect read_town(
    text.replace("Inn", each("Café", " CAFÉ ", "Cafe\u{301}"))
  ) fails Refusal.unsound(:repeated_name("Café"))
  expect read_town(text.replace("Inn", "Cafe")) succeeds
}

test "a file with a clue that compares a building with itself is refused" {
  fact = each(Fact.after(bank, Delay {}), Fact.before(bank, Delay {}), Fact.within(bank, 3))
  town = town_with([(chapel, fact), (bank, fact)])
  expect read_town(json.encode(town)) fails Refusal.unsound(:self_comparison(2))
}

test "a file that needs a building to be lost is refused unless it is" {
  saying = each(
    (fall_of(inn), Fact.before_year(1850)),
    (fall_of(inn), Fact.not_standing_in(1850)),
    (Date(bank), Fact.after(fall_of(inn), Delay {})),
    (Date(bank), Fact.on_site_of(inn)),
  )
  town = town_with([(inn, :standing_in(1820)), saying], lost: [inn], gone_by: 1950)
  text = json.encode(town)
  expect read_town(text) == town
  expect read_town(text.replace(`"is_lost":true`, `"is_lost":false`)) fails Refusal.not_lost(
    2,
    "Inn",
  )
}

test "a file can't have a building's fall standing in a year, or built on a site" {
  fact = each(Fact.standing_in(1850), Fact.on_site_of(inn))
  text = json.encode(town_with([(bank, fact)], lost: [bank, inn]))
  expect read_town(text.replace(`"subject":2`, `"subject":-2`)) fails Refusal.not_a_town
}

// A file with every kind of clue, and every field that a file can have. The tests that use it fail
// if `held_by` in refusal.stet lacks one of them.
fn full_file() -> Text {
  delay = Delay { least: 2, most: 9 }
  facts: List<Fact> = [
    :after(chapel, delay),
    :before(chapel, delay),
    :within(chapel, 3),
    :after_year(1810),
    :before_year(1890),
    :during(Period { first: 1820, last: 1880 }),
    :standing_in(1885),
    :on_site_of(inn),
    :not_standing_in(1815),
  ]
  json.encode(town_with(facts.map(fact => (Date(bank), fact)), lost: [inn], gone_by: 1950))
}

// The file with this field added, once for each of its objects.
fn with_field(name: Str, value: Str) -> List<Text> {
  file = full_file()
  var files = List<Text>()
  for at in 0..file.size {
    field = "{json.quote(name)}:{value}"
    if file[at] == '{' { files.push("{file[..at + 1]}{field},{file[at + 1..]}") }
    if file[at] == '}' { files.push("{file[..at]},{field}{file[at..]}") }
  }

  files
}

test "a field that no file has is refused by name, wherever it is and whatever it holds" (
  name: Text,
  value: json.Sample,
) {
  if full_file().contains("{json.quote(name)}:") { return }
  for file in with_field(name, value.tree().json()) {
    expect read_town(file) fails Refusal.unknown_field(name)
  }
}

test "a field that's repeated or in the wrong place is never passed over" {
  (name, value) = each(
    ("name", `"Mill"`),
    ("gone_by", "1960"),
    ("is_lost", "true"),
    ("source", "null"),
    ("most", "5"),
    ("first", "1801"),
    ("is_set_aside", "true"),
    ("before_year", "1850"),
  )
  for file in with_field(name, value) { expect read_town(file) fails }
}

test "any field that's misspelled is named, even if the town can't do without it" {
  file = full_file()
  for at in 0..file.size {
    if not file[at..].starts_with(`":`) { continue }
    name = file[..at].cut_last('"').1 else never
    expect read_town("{file[..at]}z{file[at..]}") fails Refusal.unknown_field("{name}z")
  }
}

test "a file can be written in any of the ways that another program might write it" {
  (was, now) = each(
    (`"source":""`, `"source":null`),
    (`"is_lost":false`, `"is_lost":null`),
    ("1810", "1810.0"),
    (`"most"`, `"m\u006fst"`),
    (",", " ,\r\n\t"),
  )
  expect full_file().contains(was)
  expect read_town(full_file().replace(was, now)) == read_town(full_file())
}
