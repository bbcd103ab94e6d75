// Works out every camera's sequence and its gaps from a wedding's listings. That's done afresh each
// time, so it doesn't matter in which order the cards arrive.
import codec
import sha256
import ./access { Viewer }
import ./counters { Counter, LastCounter }
import ./gaps { Gap }
import ./searches { FrameClues }
import ./sequence { Frame, Sighting }
import ./state { Card, ListedFile, Review, Shot, State }
import ./timeline { Timeline }

// Its frames name their cards by label, and there's at least one frame.
pub data Camera {
  name: Text,
  last_counter: LastCounter,
  frames: List<Frame>,
  empty_frames: List<Frame>,
}

// In the order of their names.
pub fn cameras(state: State, viewer: Viewer) -> List<Camera> {
  var found = List<Camera>()
  for name, sightings in sightings_by_camera(state, viewer) {
    found.push(reconstruct(state, viewer, name, sightings))
  }

  found.sort_by(camera => camera.name[..])
  found
}

pub fn camera(state: State, viewer: Viewer, name: Str) -> Camera? {
  reconstruct(state, viewer, name, try sightings_by_camera(state, viewer).swap_remove(name))
}

// An outdated finding is a search whose gap has changed since the lead began it. `searched_cards`
// has every label that a search holds, and is none for any other gap.
pub type Finding {
  pub readonly id: Text,
  pub readonly camera: Text,
  pub readonly gap: Gap,
  pub readonly review: Review?,
  pub readonly is_outdated: Bool = false,
  pub readonly searched_cards: List<Text>? = none,
}
  claim if @searched_cards is some(cards) {
    every label in @gap.before.cards + @gap.after.cards { cards.has(label) }
  }

// The labels of the cards that wait, if the gap needs the lead.
pub fn Finding.cards(self) -> List<Text> {
  @searched_cards else (@gap.before.cards + @gap.after.cards)
}

pub fn Finding.is_open(self) -> Bool { @review?.verdict is none | some(:searching) }

// By camera, and then in the order that they happened. The outdated ones come last.
pub fn findings(state: State, viewer: Viewer) -> List<Finding> {
  all_cameras = cameras(state, viewer)
  var found = current_gaps(state, viewer, all_cameras), positions = Map<Text, Size>()
  for at, finding in found { positions[finding.id] = at }

  saved = reviews_to_follow(state, viewer, positions)
  var timelines = Map<Text, Timeline>()
  for name, reviews in saved {
    timelines[name] = timeline_of(all_cameras, name)
    match_reviews(edit found, positions, reviews, timelines[name])
  }

  clues = searches.find_clues(state, viewer, searched_gaps(saved))
  for edit finding in found { finding.follow_search(state, viewer, clues, timelines) }
  found
}

// Each has the review that was saved under its id, if there is one.
fn current_gaps(state: State, viewer: Viewer, all_cameras: [Camera]) -> List<Finding> {
  var found = List<Finding>()
  for one_camera in all_cameras {
    for gap in take gaps.find(one_camera.frames, one_camera.last_counter) {
      id = gap_id(one_camera.name, gap)
      review = state.reviews.get(viewer.key(id)).map(row => viewer.open(row))
      found.push(Finding { id, camera: one_camera.name, gap, review })
    }
  }

  found
}

// Returns the searches, and the other reviews whose ids aren't `current`. They're by camera, each
// with its gap as the lead saw it.
fn reviews_to_follow(
  state: State,
  viewer: Viewer,
  current: Map<Text, Size>,
) -> Map<Text, List<Finding>> {
  var found = Map<Text, List<Finding>>()
  for row in state.reviews.all().under(viewer.wedding()) {
    (id, stored) = (row.key().1, row.value())
    review = viewer.open(stored)
    if current.has(id) and review.verdict is not :searching { continue }
    subject = review.subject else continue
    finding = Finding { id, camera: subject.camera, gap: subject.gap, review }
    found.get_or_insert(subject.camera, []).push(finding)
  }

  found
}

// Places each of a camera's reviews that no current gap has the id of. It stays with its gap if
// only the times of the ends have moved. Otherwise it's left out, unless it's a search that hasn't
// ended. `positions` finds the current gaps by their own ids.
fn match_reviews(
  edit found: List<Finding>,
  positions: Map<Text, Size>,
  reviews: [Finding],
  now: Timeline,
) {
  for saved in reviews {
    if positions.has(saved.id) { continue }
    moved = positions.get(gap_id(saved.camera, now.with_current_ends(saved.gap)))
    if moved is some(at) and found[at].review is none {
      found[at].id = saved.id
      found[at].review = saved.review
    } else if saved.is_open() and not now.fills(saved.gap) {
      found.push(Finding { ..saved, is_outdated: true })
    }
  }
}

fn searched_gaps(saved: Map<Text, List<Finding>>) -> List<Gap> {
  var searched = List<Gap>()
  for _, reviews in saved {
    for one in reviews {
      if one.is_open() { searched.push(one.gap) }
    }
  }

  searched
}

// Does nothing unless it's a search. One with no subject just holds its gap's present ends.
fn Finding.follow_search(
  edit self,
  state: State,
  viewer: Viewer,
  clues: Map<Text, List<FrameClues>>,
  timelines: Map<Text, Timeline>,
) {
  began_at = @review?.search_began_at() else return
  subject = @review?.subject else return
  now = timelines[@camera]
  search = searches.follow(state, viewer, subject, began_at, @gap, clues.get(@camera) else [], now)
  @gap = search.gap
  @searched_cards = search.cards
}

// A camera has no frames if all of its cards have been withdrawn.
fn timeline_of(all_cameras: [Camera], name: Str) -> Timeline {
  if all_cameras.get(all_cameras.partition_point(one => one.name < name)) is some(found)
      and found.name == name {
    return Timeline(found.frames, found.empty_frames, found.last_counter)
  }

  Timeline([], [], 9_999)
}

// An id is a hash of what the lead was shown, so a gap that changes needs a new review. Saved
// reviews are found by it, so any edit to this text would reopen them all.
fn gap_id(camera_name: Str, gap: Gap) -> Text {
  before = "{gap.before.counter} {gap.before.captured_at.micros()}"
  after = "{gap.after.counter} {gap.after.captured_at.micros()}"
  facts = "{before} {after} {counters.count(gap.missing)} {gap.kind.name} {camera_name}"
  codec.hex(sha256.sha256(facts)[..16])
}

fn reconstruct(state: State, viewer: Viewer, name: Str, take sightings: List<Sighting>) -> Camera {
  declared = state.last_counters.get(viewer.key(name)).map(row => viewer.open(row))
  highest = sightings.map(sighting => sighting.counter).max() else panic("a camera has a file")
  last_counter = counters.last_counter(highest, declared)
  empty_frames = sequence.empty_frames(sightings)
  Camera { name, last_counter, frames: sequence.reconstruct(sightings, last_counter), empty_frames }
}

fn sightings_by_camera(state: State, viewer: Viewer) -> Map<Text, List<Sighting>> {
  var found = Map<Text, List<Sighting>>()
  each_shot(state, viewer, (card, file, shot) => {
    found.get_or_insert(shot.camera, []).push(file.sighting(shot, card.label))
  })

  found
}

// Returns none if no card has a file from that camera.
pub fn highest_counter(state: State, viewer: Viewer, name: Str) -> Counter? {
  var highest: Counter? = none
  each_shot(state, viewer, (_, _, shot) => {
    if shot.camera == name { highest = max(highest else shot.counter, shot.counter) }
  })

  highest
}

fn each_shot(state: State, viewer: Viewer, visit: fn(Card, ListedFile, Shot)) {
  for row in state.cards.all().under(viewer.wedding()) {
    if state.withdrawals.has(row.key()) { continue }
    stored = row.value()
    card = viewer.open(stored)
    for file in card.files {
      if file.shot is some(shot) { visit(card, file, shot) }
    }
  }
}
