// Finds the field to name when a file is refused for one that the page doesn't know. The JSON
// reader decides that, but its error doesn't always have the name.
import json { Node }

type Part = town | period | building | clue | fact | delay | plain

// What a field holds, or a list of, if that part of a file has such a field.
table held_by(part: Part, field: Str) -> Part? {
  :town     | "name" or "gone_by"                       => :plain
  :town     | "period"                                  => :period
  :town     | "buildings"                               => :building
  :town     | "clues"                                   => :clue
  :period   | "first" or "last"                         => :plain
  :building | "id" or "name" or "kind" or "is_lost"     => :plain
  :clue     | "id" or "subject" or "source" or "is_set_aside" => :plain
  :clue     | "fact"                                    => :fact
  :fact     | "after" or "before"                       => :delay
  :fact     | "during"                                  => :period
  :fact     | "within" or "after_year" or "before_year" => :plain
  :fact     | "standing_in" or "not_standing_in" or "on_site_of" => :plain
  :delay    | "least" or "most"                         => :plain
  _         | _                                         => none
}

pub fn first_unknown(text: Str) -> Text? {
  file = json.parse(text) catch _ { return none }
  unknown_in(file.root(), :town)
}

fn unknown_in(node: Node, part: Part) -> Text? {
  match node.value() {
    :list(items) => for item in items {
      if unknown_in(item, part) is some(name) { return name }
    }
    :object(fields) => for field in fields {
      held = held_by(part, field.name) else return field.name
      if unknown_in(field.value, held) is some(name) { return name }
    }
    else => {}
  }

  none
}
