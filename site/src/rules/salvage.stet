// Reading a save an entry at a time, so that damage to one costs none of the others.
import json { Json, Node }

// Returns none if the text isn't JSON at all, as when it's cut short.
pub fn parse(text: Str) -> json.Doc? {
  options = json.Options { allow_duplicates: true, keep_deeper_raw: true }
  json.parse_with(text, options) catch _ { none }
}

// Returns none if the value is missing or damaged.
pub fn sound<T: Json + Owned>(value: Node) -> T? {
  value.decode<T>() catch _ { none }
}

// There are none if it's missing, or isn't an object.
pub fn entries(object: Node) -> json.Members { object.as_object() else json.no_members }

pub fn sound_entries<T: Json + Owned>(object: Node) -> Map<Text, T> {
  var kept = Map<Text, T>()
  for entry in entries(object) {
    if sound<T>(entry.value) is some(value) { kept[entry.name] = value }
  }

  kept
}
