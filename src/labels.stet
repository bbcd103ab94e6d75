// Compares cards' labels. Two are the same if they differ only in case or in outer spaces.
//
// All code compares them through this module. Claims and spec functions elsewhere say
// `unicode.name_key` instead, so that they don't lean on the code that they check.
import unicode

// Two labels are the same just when their keys are equal. A key is never shown or saved.
pub fn key(label: Str) -> Text { unicode.name_key(label) }

pub fn are_same(a: Str, b: Str) -> Bool { key(a) == key(b) }

pub fn find(labels: [Text], wanted: Str) -> Size? {
  labels.find_where(label => are_same(label, wanted))
}

// Returns each label once, in its first place and its last spelling.
pub fn distinct(labels: [Text]) -> List<Text> {
  var found = Map<Text, Text>()
  for label in labels { found[key(label)] = label }
  found.values()
}
