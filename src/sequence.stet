// Puts one camera's files back in the order that they were shot.
//
// Capture times give the order, except where they can't: within a burst that shares one second, and
// after the camera's clock has been set back. There the counter decides.
import ./counters { Counter, LastCounter }
import ./runs

// One file on one card.
pub data Sighting { card: Text, counter: Counter, captured_at: Moment, sha256: Text }

// One press of the shutter. It may have several files, as RAW and JPEG or on mirrored cards.
pub data Frame { counter: Counter, captured_at: Moment, cards: List<Text> }

// If one card has both frames, it probably stayed in the camera in between.
pub fn Frame.shares_card(self, other: Frame) -> Bool {
  claim result == any card in @cards { other.cards.has(card) }

  @cards.any(card => other.cards.has(card))
}

// How far the times of one frame's files may differ. A FAT card keeps them to two seconds.
pub const time_tolerance = 2s

// `last` has to be at least as high as every counter.
pub fn reconstruct(take sightings: List<Sighting>, last: LastCounter) -> List<Frame> {
  // No file is left out, and no frame is made up or counted twice.
  claim every file in old sightings {
    any frame in result { frame.counter == file.counter and frame.cards.has(file.card) }
  }

  claim every frame in result { is_on_its_cards(frame, old sightings) }
  claim has_no_repeats(result)

  // A mirror's copy of a file is in the same frame as the original.
  claim every file in old sightings {
    every mirrored in old sightings {
      if is_copy(file, mirrored) {
        any frame in result {
          frame.counter == file.counter
            and frame.cards.has(file.card)
            and frame.cards.has(mirrored.card)
        }
      }
    }
  }

  align_copies(edit sightings)
  sightings.sort_by(sighting => (sighting.captured_at, sighting.counter))
  var frames = merge_files(sightings)
  order_bursts(edit frames, last)
  in_shooting_order(frames, last)
}

spec fn is_copy(a: Sighting, b: Sighting) -> Bool {
  a.counter == b.counter and a.sha256 == b.sha256
}

spec fn has_file(frame: Frame, file: Sighting) -> Bool {
  frame.counter == file.counter
    and frame.cards.has(file.card)
    and 0s <= file.captured_at - frame.captured_at <= 2s
}

spec fn is_on_its_cards(frame: Frame, files: [Sighting]) -> Bool {
  frame.cards.size > 0 and every card in frame.cards {
    any file in files { file.counter == frame.counter and file.card == card }
  }
}

spec fn has_no_repeats(frames: [Frame]) -> Bool {
  every j in 0..frames.size {
    every i in 0..j {
      frames[i].counter != frames[j].counter
        or (frames[i].captured_at - frames[j].captured_at).abs() > 2s
    }
  }
}

// Gives the copies of a file one time, in case their cards were read in different time zones.
fn align_copies(edit sightings: List<Sighting>) {
  claim sightings.size == (old sightings).size
  claim every i in 0..sightings.size {
    sightings[i].counter == (old sightings)[i].counter
      and sightings[i].card == (old sightings)[i].card
  }

  claim every i in 0..sightings.size {
    every j in 0..sightings.size {
      if is_copy((old sightings)[i], (old sightings)[j]) {
        sightings[i].captured_at == sightings[j].captured_at
      }
    }
  }

  var earliest = Map<(Counter, Text), Moment>()
  for sighting in sightings {
    edit time = earliest.get_or_insert((sighting.counter, sighting.sha256), sighting.captured_at)
    time = min(time, sighting.captured_at)
  }

  for edit sighting in sightings {
    sighting.captured_at =
      earliest.get((sighting.counter, sighting.sha256)) else panic("every file was seen above")
  }
}

// The result is in the order of its times.
fn merge_files(sightings: [Sighting]) -> List<Frame> {
  proved require every j in 0..sightings.size {
    every i in 0..j { sightings[i].captured_at <= sightings[j].captured_at }
  }

  claim every file in sightings {
    any frame in result { has_file(frame, file) }
  }

  claim every frame in result { is_on_its_cards(frame, sightings) }
  claim has_no_repeats(result)

  var frames = List<Frame>(), latest = Map<Counter, Size>()
  for done, sighting in sightings {
    invariant every counter, at in latest { at < frames.size and frames[at].counter == counter }
    invariant every frame in frames {
      latest.get(frame.counter) is some(at) and frame.captured_at <= frames[at].captured_at
    }

    invariant every file in sightings[..done] {
      any frame in frames { has_file(frame, file) }
    }

    invariant every frame in frames { is_on_its_cards(frame, sightings) }
    invariant every frame in frames {
      done > 0 and frame.captured_at <= sightings[done - 1].captured_at
    }

    invariant has_no_repeats(frames)

    Sighting { card, counter, captured_at, .. } = sighting
    if latest.get(counter) is some(at) and captured_at - frames[at].captured_at <= time_tolerance {
      frames[at].cards.push_unique(card)
    } else {
      latest[counter] = frames.size
      frames.push(Frame { counter, captured_at, cards: [card] })
    }
  }

  frames
}

// Within one instant, puts the frames from before a rollover ahead of those that follow it.
fn order_bursts(edit frames: List<Frame>, last: LastCounter) {
  claim is_permutation(frames, old frames)

  var first_counters = Map<Moment, Counter>()
  for i in 1..frames.size {
    (before, after) = (frames[i - 1], frames[i])
    if before.captured_at == after.captured_at and after.counter - before.counter > last / 2 {
      first_counters[after.captured_at] = after.counter
    }
  }

  frames.sort_by(frame => {
    (frame.captured_at, frame.counter < (first_counters.get(frame.captured_at) else 0))
  })
}

fn in_shooting_order(take frames: List<Frame>, last: LastCounter) -> List<Frame> {
  claim is_permutation(result, old frames)

  places = runs.places(frames, last)
  var placed = List<((Int, Int), Frame)>()
  for at, frame in take frames {
    invariant placed.map(one => one.1) == (old frames)[..at]

    placed.push((places[at], frame))
  }

  placed.sort_by(one => one.0)
  spec sorted = placed.map(one => one.1)

  var ordered = List<Frame>()
  for at, (_, frame) in take placed {
    invariant ordered == sorted[..at]

    ordered.push(frame)
  }

  ordered
}
