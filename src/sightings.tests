// What the tests of a camera's sequence share.
import ./counters { Counter }
import ./sequence { Sighting }

// A file whose checksum is unlike that of any file from another second.
pub fn shot(card: Str, counter: Counter, second: Int) -> Sighting {
  Sighting {
    card,
    counter,
    captured_at: Moment.epoch() + second * 1s,
    length: 1,
    sha256: "{second}",
  }
}

pub fn counters_of(sightings: List<Sighting>) -> List<Int> {
  sequence.reconstruct(sightings, 9_999).map(frame => Int(frame.counter))
}
