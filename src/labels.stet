// Two labels are the same if they differ only in case or in outer spaces.
import unicode

pub fn are_same(a: Str, b: Str) -> Bool { unicode.name_key(a) == unicode.name_key(b) }

// Returns each label once, in its first place and its last spelling.
pub fn distinct(labels: [Text]) -> List<Text> {
  var found = Map<Text, Text>()
  for label in labels { found[unicode.name_key(label)] = label }
  found.values()
}
