// Finds the cards that a search holds though its gap may not name them. One that was listed after
// the search began isn't in the saved gap, and once it's withdrawn it isn't in any frame either.
import ./access { Viewer }
import ./corrections
import ./gaps { Gap }
import ./sequence { Frame, Sighting, time_tolerance }
import ./state { State }
import ./timeline { Timeline }

// The files of one frame, on current and withdrawn cards alike. They name their cards by id.
pub type FrameFiles = List<Sighting>

// Returns, by camera, each frame that may be at an end of one of the gaps, or that has an empty
// file on a withdrawn card.
pub fn frames_of_note(state: State, viewer: Viewer, gaps: [Gap]) -> Map<Text, List<FrameFiles>> {
  if gaps.is_empty() { return Map() }
  ends = Set.of(gaps.map(gap => gap.before.counter) + gaps.map(gap => gap.after.counter))
  var found = Map<Text, List<Sighting>>()
  for row in state.cards.all().under(viewer.wedding()) {
    (stored, is_withdrawn) = (row.value(), state.withdrawals.has(row.key()))
    for file in viewer.open(stored).files {
      shot = file.shot else continue
      if ends.has(shot.counter) or (is_withdrawn and file.length == 0) {
        found.get_or_insert(shot.camera, []).push(file.sighting(shot, row.key().1))
      }
    }
  }

  Map.of_pairs(found.map((camera, files) => (copy camera, sequence.files_by_frame(files))))
}

// Returns the labels of the cards that have had one of the gap's ends since the search began, or an
// empty file for a frame that it still lacks.
pub fn held_labels(
  state: State,
  viewer: Viewer,
  gap: Gap,
  began_at: Moment,
  frames: [FrameFiles],
  now: Timeline,
) -> List<Text> {
  var ids = Set<Text>()
  for files in frames {
    is_end = files.any(file => is_at(file, gap.before) or is_at(file, gap.after))
    for file in files {
      alone = Frame { counter: file.counter, captured_at: file.captured_at, cards: [] }
      if is_end or (file.length == 0 and now.lacks(gap, alone)) { ids.add(file.card) }
    }
  }

  var labels = now.failing_cards(gap)
  for id in ids {
    row = state.cards.get(viewer.key(id)) else panic("a listing is never removed")
    label = viewer.open(row).label
    match state.withdrawals.get(viewer.key(id)) {
      none => _ = labels.add(label)
      some(withdrawal) => if viewer.open(withdrawal) >= began_at {
        labels.extend(corrections.after_withdrawal(state, viewer, label))
      }
    }
  }

  labels.keys()
}

fn is_at(file: Sighting, end: Frame) -> Bool {
  file.counter == end.counter and (file.captured_at - end.captured_at).abs() <= time_tolerance
}
