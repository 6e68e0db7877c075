// Reading a save an entry at a time, so that damage to one costs none of the others. This doesn't
// use json.parse, which would add a quarter to the page's download.
import json { Json, RawJson }

// Whether it can be taken apart, which it can't if it's cut short.
pub fn is_json(text: Str) -> Bool { json.try_decode<RawJson>(text) is not none }

// The members of a JSON object, each still as JSON. Anything else has none.
pub fn members(object: Str?) -> Map<Text, Text> {
  var found = Map<Text, Text>()
  text = (object else "").trim()
  if not text.starts_with("\{") { return found }
  var parts = json.Parts.of(text)
  while parts.next_member() is some((name, value)) { found[name] = value }
  found
}

// Returns none if the value is missing or damaged.
pub fn intact<T: Json>(value: Str?) -> T? { json.try_decode<T>(try value) }

pub fn intact_members<T: Json + Owned>(object: Str?) -> Map<Text, T> {
  var kept = Map<Text, T>()
  for name, value in members(object) {
    if intact<T>(value) is some(it) { kept[name] = it }
  }

  kept
}
