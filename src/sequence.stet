// Puts one camera's files back in the order that they were shot.
//
// Capture times give the order, except where they can't: within a burst that shares one second, and
// after the camera's clock has been set back. There the counter decides.
import ./counters { Counter, LastCounter }

// One file on one card.
pub data Sighting { card: Text, counter: Counter, captured_at: Moment, sha256: Text }

// One press of the shutter. It may have several files, as RAW and JPEG or on mirrored cards.
pub data Frame { counter: Counter, captured_at: Moment, cards: List<Text> }

// How far the times of one frame's files may differ. A FAT card keeps them to two seconds.
const time_tolerance = 2s

// `last` has to be at least as high as every counter.
pub fn reconstruct(take sightings: List<Sighting>, last: LastCounter) -> List<Frame> {
  align_copies(edit sightings)
  sightings.sort_by(sighting => (sighting.captured_at, sighting.counter))

  var frames = List<Frame>(), run = Run { last }
  for sighting in sightings {
    position = run.position_of(sighting)
    if position is none { frames.append(replace(edit run, Run { last }).into_frames()) }
    run.add(position else 0, sighting)
  }

  frames + run.into_frames()
}

// Gives the copies of a file one time, in case their cards were read in different time zones.
fn align_copies(edit sightings: List<Sighting>) {
  var earliest = Map<(Counter, Text), Moment>()
  for sighting in sightings {
    edit time = earliest.get_or_insert((sighting.counter, sighting.sha256), sighting.captured_at)
    time = min(time, sighting.captured_at)
  }

  for edit sighting in sightings {
    sighting.captured_at =
      earliest.get((sighting.counter, sighting.sha256)) else panic("every file was seen above")
  }
}

// The frames between two resets. Each has a position, which is like its counter but starts at 0
// with the first frame that was added, and keeps rising through a rollover.
type Run {
  last: LastCounter,
  frames: Map<Int, Frame> = Map(),
  cards: Set<Text> = Set(),
  lowest: Int = 0,
  highest: Int = 0,
}

// Returns none if the counter was reset before this file, which then begins another run. Files have
// to come in the order of their times.
fn Run.position_of(self, sighting: Sighting) -> Int? {
  top = @frames.get(@highest) else return 0
  pause = sighting.captured_at - top.captured_at

  // The counter fits two places: `earlier`, which the run has passed, and one a full turn later.
  full_turn = @last + 1
  behind = (top.counter - sighting.counter).floor_mod(full_turn)
  earlier = @highest - behind

  if @frames.get(earlier) is some(frame) {
    if sighting.captured_at - frame.captured_at <= time_tolerance { return earlier }
  } else if behind <= full_turn / 2 {
    // Within one instant, the frames from before a rollover are sorted after those that follow it,
    // and so is a frame whose time wasn't rounded down with the rest.
    if pause <= time_tolerance { return earlier }

    // A frame that fills a hole is only late by the clock, unless it's on a fresh card, where the
    // camera may have started counting again.
    if earlier > @lowest and @cards.has(sighting.card) { return earlier }
  }

  if counters.turn(top.counter, sighting.counter, @last, pause) is :reset { return none }
  earlier + full_turn
}

fn Run.add(edit self, position: Int, sighting: Sighting) {
  Sighting { card, counter, captured_at, .. } = sighting
  @frames.get_or_insert(position, Frame { counter, captured_at, cards: [] }).cards.push_unique(card)
  @cards.add(card)
  @lowest = min(@lowest, position)
  @highest = max(@highest, position)
}

fn Run.into_frames(take self) -> List<Frame> {
  positions = @frames.keys().sorted()
  positions.map(position => @frames.swap_remove(position) else panic("that's one of its keys"))
}
