// Follows a search's cards through the corrections of their labels.
//
// A review is saved with the labels that the lead saw. They're brought up to date as it's read,
// since one card can be in more reviews than one change could rewrite.
import server/private_rows { Private }
import ./access { Viewer }
import ./gaps { Gap }
import ./labels
import ./sequence { Frame }
import ./state { Correction, Name, State, Subject }
import ./timeline { Timeline }

pub fn count(state: State, viewer: Viewer) -> Int {
  state.corrections.count_under(viewer.wedding())
}

pub fn record(edit state: State, viewer: Viewer, old_label: Name, new_label: Name) {
  is_shared = state.cards.all().under(viewer.wedding()).to_list().any(((key, row)) => {
    state.withdrawals.has(key) and labels.are_same(viewer.open(row).label, old_label)
  })

  correction = Private(viewer.wedding(), Correction { old_label, new_label, is_shared })
  state.corrections.insert((viewer.wedding(), count(state, viewer)), correction)
}

// Returns the subject's gap, with the labels that its cards have now.
pub fn relabeled(state: State, viewer: Viewer, subject: Subject, now: Timeline) -> Gap {
  later = since(state, viewer, subject.corrections_seen)
  gap = subject.gap
  Gap { ..gap, before: relabel(gap.before, later, now), after: relabel(gap.after, later, now) }
}

// Returns a withdrawn card's label, and those that it may have been given since it was listed
// again.
pub fn after_withdrawal(state: State, viewer: Viewer, label: Text) -> List<Text> {
  made = since(state, viewer, 0)
  first =
    made.find_where(one => one.is_shared and labels.are_same(one.old_label, label)) else made.size
  follow([label], made[first..], keeps_shared: true)
}

fn since(state: State, viewer: Viewer, seen: Int) -> List<Correction> {
  state.corrections.all()
    .under(viewer.wedding())
    .from((viewer.wedding(), seen))
    .values()
    .map(row => copy viewer.open(row))
}

fn relabel(end: Frame, later: [Correction], now: Timeline) -> Frame {
  followed = Frame { ..end, cards: follow(end.cards, later, keeps_shared: false) }
  if now.has(followed) { return followed }

  // The search may be for a withdrawn card, and the corrected one may only have borrowed its label.
  // So both are held, in case the first is listed again.
  Frame { ..end, cards: follow(end.cards, later, keeps_shared: true) }
}

fn follow(cards: [Text], later: [Correction], keeps_shared: Bool) -> List<Text> {
  var found = copy cards
  for correction in later {
    at = found.find_where(label => labels.are_same(label, correction.old_label)) else continue
    if keeps_shared and correction.is_shared {
      found.push(correction.new_label)
    } else {
      found[at] = correction.new_label
    }

    found = labels.distinct(found)
  }

  found
}
