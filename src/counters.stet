// What a camera's frame counter did between one frame and the next one that was found.

pub type Counter = Int where 0 <= it <= 99_999_999

// The last number that a camera gives out before it rolls over to 1, or on some cameras to 0.
pub type LastCounter = Int where 999 <= it <= 99_999_999

// Returns where a camera rolls over. That's what the lead has `declared`, unless the camera has
// counted past it. Otherwise it's a row of nines: 9999 on most cameras, and 999 on one that has
// been seen to get exactly that far.
pub fn last_counter(highest_seen: Counter, declared: LastCounter?) -> LastCounter {
  claim result >= highest_seen
  claim if declared is some(last) and last >= highest_seen { result == last }
  claim if declared is none and highest_seen is 999 | 9_999 | 99_999 { result == highest_seen }

  if declared is some(last) and last >= highest_seen { return last }
  match highest_seen {
    999 => 999
    0..=9_999 => 9_999
    10_000..=99_999 => 99_999
    100_000..=999_999 => 999_999
    1_000_000..=9_999_999 => 9_999_999
    else => 99_999_999
  }
}

pub type Turn = onward | rollover | reset

// The most frames that a camera is taken to shoot in a given time is a burst, and then one a
// second.
const longest_burst = 200

// A counter that falls has either rolled over or been reset. It rolled over if it was in the upper
// half of its range, and there was time to shoot the rest.
pub fn turn(from: Counter, to: Counter, last: LastCounter, pause: Duration) -> Turn {
  claim (result == :onward) == (from < to)
  claim if to <= from and last - from <= 200 { result == :rollover }

  if from < to { return :onward }
  frames_left = last - from
  had_time = frames_left <= longest_burst or frames_left <= longest_burst + pause.seconds()
  if frames_left <= last / 2 and had_time { :rollover } else { :reset }
}

// The counters from `first` to `last`, including both.
pub data Span { first: Counter, last: Counter } where first <= last

pub spec fn covers(spans: [Span], counter: Int) -> Bool {
  any span in spans { span.first <= counter <= span.last }
}

// Returns the counters that the camera gave out between `from` and `to`. After a fall, 0 isn't one
// of them, since most cameras never use it.
pub fn skipped(from: Counter, to: Counter, last: LastCounter, how: Turn) -> List<Span> {
  claim every counter: Int {
    covers(result, counter) == match how {
      :onward => from < counter < to
      :rollover => from < counter <= last or 1 <= counter < to
      :reset => 1 <= counter < to
    }
  }

  match how {
    :onward => between(from, to)
    :rollover => between(from, last + 1) + between(0, to)
    :reset => between(0, to)
  }
}

fn between(low: Counter, high: Int) -> List<Span> {
  if high - low > 1 { [Span { first: low + 1, last: high - 1 }] } else { [] }
}

pub fn count(spans: [Span]) -> Int { spans.sum(span => span.last - span.first + 1) }
