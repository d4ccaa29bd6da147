// Works out why a file was refused. The JSON reader decides that it is, but its error doesn't
// always say why. So `Contents` and `held_by` describe a file again, and have to follow the fields
// of Town and its parts. If they fall behind, a refusal can give the wrong reason.
import json { Json, Node }
import ./checks { Flaw }
import ./clues { Clue, Id, Period, Year, fall_of }
import ./town { Building }

// An unsound file reads as a town, but fails the checks. The others don't read as one at all.
pub type Refusal =
  | not_a_town
  | unknown_field(Text)
  | gone_too_soon
  | not_lost(clue: Id, building: Text)
  | unsound(Flaw)

// An unknown field is named first, since a misspelling can be what makes the rest look wrong.
pub fn why_not_a_town(text: Str) -> Refusal {
  if first_unknown(text) is some(name) { return :unknown_field(name) }
  file = json.try_decode<Contents>(text) else return :not_a_town
  file.broken_rule() else :not_a_town
}

// The fields of Town that its claims are about, without those claims. No Town can break one, so a
// file that does is read as this instead.
data Contents {
  period: Period,
  gone_by: Year? = none,
  buildings: List<Building>,
  clues: List<Clue>,
}

Contents is Json

fn Contents.broken_rule(self) -> Refusal? {
  if @gone_by is some(year) and year < @period.last { return :gone_too_soon }
  for clue in @clues {
    if @buildings.first_where(it => not it.is_lost and clue.is_about(fall_of(it.id)))
        is some(standing) {
      return :not_lost(clue.id, standing.name)
    }
  }

  none
}

type Part = town | period | building | clue | fact | delay | plain

// What a field holds, or a list of, if that part of a file has such a field.
table held_by(part: Part, field: Str) -> Part? {
  :town     | "name" or "gone_by"                       => :plain
  :town     | "period"                                  => :period
  :town     | "buildings"                               => :building
  :town     | "clues"                                   => :clue
  :period   | "first" or "last"                         => :plain
  :building | "id" or "name" or "kind" or "is_lost"     => :plain
  :clue     | "id" or "subject" or "source" or "is_set_aside" => :plain
  :clue     | "fact"                                    => :fact
  :fact     | "after" or "before"                       => :delay
  :fact     | "during"                                  => :period
  :fact     | "within" or "after_year" or "before_year" => :plain
  :fact     | "standing_in" or "not_standing_in" or "on_site_of" => :plain
  :delay    | "least" or "most"                         => :plain
  _         | _                                         => none
}

fn first_unknown(text: Str) -> Text? {
  file = json.parse(text) catch _ { return none }
  unknown_in(file.root(), :town)
}

fn unknown_in(node: Node, part: Part) -> Text? {
  match node.value() {
    :list(items) => for item in items {
      if unknown_in(item, part) is some(name) { return name }
    }
    :object(fields) => for field in fields {
      held = held_by(part, field.name) else return field.name
      if unknown_in(field.value, held) is some(name) { return name }
    }
    else => {}
  }

  none
}
