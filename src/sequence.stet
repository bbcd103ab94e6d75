// Puts one camera's files back in the order that they were shot.
//
// Capture times give the order, except where they can't: within a burst that shares one second, and
// after the camera's clock has been set back. There the counter decides.
import ./counters { Counter, LastCounter }
import ./runs

// One file on one card.
pub data Sighting { card: Text, counter: Counter, captured_at: Moment, sha256: Text }

// One press of the shutter. It may have several files, as RAW and JPEG or on mirrored cards.
pub data Frame { counter: Counter, captured_at: Moment, cards: List<Text> }

// If one card has both frames, it probably stayed in the camera in between.
pub fn Frame.shares_card(self, other: Frame) -> Bool {
  claim result == any card in @cards { other.cards.has(card) }

  @cards.any(card => other.cards.has(card))
}

// How far the times of one frame's files may differ. A FAT card keeps them to two seconds.
pub const time_tolerance = 2s

// `last` has to be at least as high as every counter.
pub fn reconstruct(take sightings: List<Sighting>, last: LastCounter) -> List<Frame> {
  align_copies(edit sightings)
  sightings.sort_by(sighting => (sighting.captured_at, sighting.counter))
  var frames = merge_files(sightings)
  order_bursts(edit frames, last)
  in_shooting_order(frames, last)
}

// Gives the copies of a file one time, in case their cards were read in different time zones.
fn align_copies(edit sightings: List<Sighting>) {
  var earliest = Map<(Counter, Text), Moment>()
  for sighting in sightings {
    edit time = earliest.get_or_insert((sighting.counter, sighting.sha256), sighting.captured_at)
    time = min(time, sighting.captured_at)
  }

  for edit sighting in sightings {
    sighting.captured_at =
      earliest.get((sighting.counter, sighting.sha256)) else panic("every file was seen above")
  }
}

// `sightings` has to be in the order of their times, and so is the result.
fn merge_files(sightings: [Sighting]) -> List<Frame> {
  var frames = List<Frame>(), latest = Map<Counter, Size>()
  for sighting in sightings {
    Sighting { card, counter, captured_at, .. } = sighting
    if latest.get(counter) is some(at) and captured_at - frames[at].captured_at <= time_tolerance {
      frames[at].cards.push_unique(card)
    } else {
      latest[counter] = frames.size
      frames.push(Frame { counter, captured_at, cards: [card] })
    }
  }

  frames
}

// Within one instant, puts the frames from before a rollover ahead of those that follow it.
fn order_bursts(edit frames: List<Frame>, last: LastCounter) {
  var first_counters = Map<Moment, Counter>()
  for i in 1..frames.size {
    (before, after) = (frames[i - 1], frames[i])
    if before.captured_at == after.captured_at and after.counter - before.counter > last / 2 {
      first_counters[after.captured_at] = after.counter
    }
  }

  frames.sort_by(frame => {
    (frame.captured_at, frame.counter < (first_counters.get(frame.captured_at) else 0))
  })
}

fn in_shooting_order(take frames: List<Frame>, last: LastCounter) -> List<Frame> {
  places = runs.places(frames, last)
  var placed = List<((Int, Int), Frame)>()
  for at, frame in take frames { placed.push((places[at], frame)) }
  placed.sort_by(one => one.0)

  var ordered = List<Frame>()
  for (_, frame) in take placed { ordered.push(frame) }
  ordered
}
