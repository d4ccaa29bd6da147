// Reads a town from a file, and writes one.
import json
import ./checks { check, is_sound }
import ./refusal { Refusal, why_not_a_town }
import ./town { Town }

pub fn read_town(text: Str) -> Town {
  claim succeeds == (decode_whole(text) is some(town) and is_sound(town))
  claim if succeeds { decode_whole(text) == result }

  town = decode_whole(text) else fail why_not_a_town(text)
  check(town) catch flaw { fail Refusal.unsound(flaw) }
  town
}

// This skips no field. Unlike `json.decode_strict`, it still takes 1850.0, or null for a source.
fn decode_whole(text: Str) -> Town? {
  json.decode_known<Town>(
    text,
    :known,
    accepts_quoted_numbers: false,
    accepts_null_as_empty: true,
  ) catch _ {
    return none
  }
}

// A file is only made if it will open again, as the same town.
pub fn write_town(town: Town) -> Text {
  claim succeeds == is_sound(town)
  claim if succeeds { read_town(result) returns again and again == town }

  check(town)
  json.encode(town)
}
