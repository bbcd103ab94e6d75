// Records the corrections of cards' labels, and follows a label through them.
//
// A review is saved with the labels that the lead saw. They're brought up to date as it's read,
// since one card can be in more reviews than one change could rewrite.
import server/private_rows { Private }
import ./access { Viewer }
import ./labels
import ./state { Correction, Name, State }

pub fn count(state: State, viewer: Viewer) -> Int {
  state.corrections.count_under(viewer.wedding())
}

pub fn record(edit state: State, viewer: Viewer, old_label: Name, new_label: Name) {
  is_shared = state.cards.all().under(viewer.wedding()).to_list().any(((key, row)) => {
    state.withdrawals.has(key) and labels.are_same(viewer.open(row).label, old_label)
  })

  correction = Private(viewer.wedding(), Correction { old_label, new_label, is_shared })
  state.corrections.insert((viewer.wedding(), count(state, viewer)), correction)
}

// Returns the corrections after the first `seen`, in the order that they were made.
pub fn since(state: State, viewer: Viewer, seen: Int) -> List<Correction> {
  state.corrections.all()
    .under(viewer.wedding())
    .from((viewer.wedding(), seen))
    .values()
    .map(row => copy viewer.open(row))
}

// Returns the labels that some current cards have after the corrections.
pub fn follow_current(cards: [Text], later: [Correction]) -> List<Text> {
  var found = copy cards
  for correction in later {
    found[labels.find(found, correction.old_label) else continue] = correction.new_label
    found = labels.distinct(found)
  }

  found
}

// The same, for cards that may have been withdrawn. If a withdrawn card has a correction's old
// label, the corrected card may be that one listed again, or may only have borrowed its label. So
// both labels are kept.
pub fn follow_withdrawn(cards: [Text], later: [Correction]) -> List<Text> {
  var found = copy cards
  for correction in later {
    at = labels.find(found, correction.old_label) else continue
    if correction.is_shared {
      found.push(correction.new_label)
    } else {
      found[at] = correction.new_label
    }

    found = labels.distinct(found)
  }

  found
}

// Returns a withdrawn card's label, and those that it may have been given since it was listed
// again.
pub fn after_withdrawal(state: State, viewer: Viewer, label: Text) -> List<Text> {
  made = since(state, viewer, 0)
  first =
    made.find_where(one => one.is_shared and labels.are_same(one.old_label, label)) else made.size
  follow_withdrawn([label], made[first..])
}
