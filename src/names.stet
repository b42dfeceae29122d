// The names of teams, runners and plans. Two are the same if they differ only in case, in the
// spaces around them, or in how an accent was typed.

import unicode
import ./mistake { Mistake }

pub type Name = Text
  where not it.is_blank() and not it.char_list().any(c => c.is_unsafe_to_print()),
    "must be a name on one line"

fn key(name: Str) -> Text { unicode.name_key(name) }

pub fn are_same(name: Str, other: Str) -> Bool { key(name) == key(other) }

// `place` says where they're listed, such as "the teams".
pub fn check_distinct(names: [Text], place: Str) {
  var seen = Set<Text>()
  for name in names {
    if not seen.add(key(name)) { fail Mistake { message: "{name} appears twice in {place}" } }
  }
}
