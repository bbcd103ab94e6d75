// Works out which cards a search holds. It holds those that its gap names, which are the cards that
// had an end when it was last reviewed, or have one now. It also holds any other that has had an
// end since it began, or an empty file for a frame that it still lacks.
//
// Those others are found from the listings. A card that was listed after the search began isn't in
// the saved gap, and once it's withdrawn it isn't in any frame either.
import ./access { Viewer }
import ./corrections
import ./gaps { Gap }
import ./labels
import ./sequence { Frame, Sighting, time_tolerance }
import ./state { Correction, State, Subject }
import ./timeline { Timeline }

// `gap` is what the lead is shown, and `cards` has every label that the search holds.
pub data Search { gap: Gap, cards: List<Text> }

// Brings a search up to date. `subject` is what its review saved. `gap` is the current gap that has
// that review, or else the saved one.
pub fn follow(
  state: State,
  viewer: Viewer,
  subject: Subject,
  began_at: Moment,
  gap: Gap,
  clues: [FrameClues],
  now: Timeline,
) -> Search {
  claim every label in result.gap.before.cards + result.gap.after.cards { result.cards.has(label) }

  later = corrections.since(state, viewer, subject.corrections_seen)
  before = shown_end(gap.before, relabeled(subject.gap.before, later, now), now)
  after = shown_end(gap.after, relabeled(subject.gap.after, later, now), now)
  others = labels_from_clues(state, viewer, subject.gap, began_at, clues, now)
  cards = before.cards + after.cards + others
  Search { gap: Gap { ..gap, before, after }, cards }
}

// Returns the present labels of a saved end's cards. If one no longer has the frame, it may have
// been withdrawn.
fn relabeled(end: Frame, later: [Correction], now: Timeline) -> List<Text> {
  cards = corrections.follow_current(end.cards, later)
  if now.has(Frame { ..end, cards }) { return cards }
  corrections.follow_withdrawn(end.cards, later)
}

// Returns an end as it is now, but on the cards that had it at the review as well.
fn shown_end(end: Frame, reviewed_cards: [Text], now: Timeline) -> Frame {
  current = now.current(end) else return Frame { ..end, cards: reviewed_cards }
  Frame { ..current, cards: labels.distinct(reviewed_cards + current.cards) }
}

// A file that may tie its card to a search. `withdrawn_at` is none if its listing is current.
pub type Clue { file: Sighting, withdrawn_at: Moment? }

// The clues from one frame.
pub type FrameClues = List<Clue>

// Returns, by camera, each file that has the counter of one of the gaps' ends, and each empty file
// on a withdrawn card.
pub fn find_clues(state: State, viewer: Viewer, gaps: [Gap]) -> Map<Text, List<FrameClues>> {
  if gaps.is_empty() { return Map() }
  ends = Set.of(gaps.map(gap => gap.before.counter) + gaps.map(gap => gap.after.counter))
  var found = Map<Text, List<Clue>>()
  for row in state.cards.all().under(viewer.wedding()) {
    stored = row.value()
    card = viewer.open(stored)
    withdrawn_at = state.withdrawals.get(row.key()).map(time => viewer.open(time))
    for file in card.files {
      shot = file.shot else continue
      if ends.has(shot.counter) or (withdrawn_at is not none and file.length == 0) {
        clue = Clue { file: file.sighting(shot, card.label), withdrawn_at }
        found.get_or_insert(shot.camera, []).push(clue)
      }
    }
  }

  var by_camera = Map<Text, List<FrameClues>>()
  for camera, clues in take found {
    by_camera[camera] = sequence.group_by_frame(clues, clue => clue.file)
  }

  by_camera
}

// Returns the labels of the cards that have had one of the gap's ends since the search began, or an
// empty file for a frame that it still lacks.
fn labels_from_clues(
  state: State,
  viewer: Viewer,
  gap: Gap,
  began_at: Moment,
  clues: [FrameClues],
  now: Timeline,
) -> List<Text> {
  var current = now.failing_cards(gap), withdrawn = Set<Text>()
  for frame in clues {
    is_end = frame.any(clue => is_at(clue.file, gap.before) or is_at(clue.file, gap.after))
    for Clue { file, withdrawn_at } in frame {
      if not is_end and not (file.length == 0 and now.lacks(gap, file)) { continue }
      match withdrawn_at {
        none => current.add(file.card)
        some(time) => if time >= began_at { withdrawn.add(file.card) }
      }
    }
  }

  current.keys()
    + withdrawn.keys().flat_map(label => corrections.after_withdrawal(state, viewer, label))
}

fn is_at(file: Sighting, end: Frame) -> Bool {
  file.counter == end.counter and (file.captured_at - end.captured_at).abs() <= time_tolerance
}
