// NOTES.md's rule for a late clock. Frames whose counter falls were only late by the clock if:
// - they repeat no counter, and
// - the fall is sudden, or else a card from before it is still in use, and they come near the
//   earlier frames.
//
// `Run.count_fitting` asks all of that as runs are joined, but can only ask whether the frames come
// up to the run at all. `Fall.is_late_clock` asks how near they come, once the run is whole.
part of runs

// Whether there was no time for a reset. A frame's time may not have been rounded down with the
// rest.
fn is_sudden(before: Moment, after: Moment) -> Bool { after - before <= time_tolerance }

// How many frames may be missing where the clock was set back. More could be a card.
const max_missing_at_setback = 9

// Whether `from` is above `to`, or has few enough frames missing on the way up to it.
fn comes_up_to(from: Int, to: Int) -> Bool { to - from - 1 <= max_missing_at_setback }

fn is_just_below(from: Int, to: Int) -> Bool { from < to and comes_up_to(from, to) }

// Returns how many of the next frames may belong to this run.
fn Run.count_fitting(self, next: [Placed]) -> Size {
  (position, time) = (next[0].position, next[0].frame.captured_at)
  if next[0].is_known_reset or @positions.has(position) { return 0 }
  if position > @highest or is_sudden(@latest, time) { return 1 }

  // Once the run's cards are done with, the camera may have started counting again.
  if @in_use_until < time { return 0 }

  // They have to come up to the run without repeating one of its counters. A card that goes in
  // after that is judged by itself.
  var has_come_up = false
  for at, one in next {
    if has_come_up and not one.frame.shares_card(next[at - 1].frame) { return at }
    if @positions.has(one.position) { return 0 }
    if comes_up_to(one.position, @lowest) { has_come_up = true }
  }

  if has_come_up { next.size } else { 0 }
}

// When in doubt it's a reset, since a false reset only makes a false gap, but a false fit could
// hide a real one.
fn Fall.is_late_clock(self) -> Bool {
  is_sudden(@previous.frame.captured_at, @late[0].frame.captured_at)
    or @reaches_frame_above()
    or @goes_on_from_below()
}

// A card that only goes in after the fall can't make its frames reach.
fn Fall.reaches_frame_above(self) -> Bool {
  @late.last_items(max_missing_at_setback + 1).any(one => {
    is_just_below(one.position, @above.position) and one.frame.captured_at <= @in_use_until
  })
}

// Either the frame follows the one below it in time too, so that it's only part of an earlier fall.
// Or its card picks up where it left off, which after a reset would be a coincidence.
fn Fall.goes_on_from_below(self) -> Bool {
  (below, first) = (@below else return false, @late[0])
  if below.index == @previous.index { return true }
  below.index < first.index
    and below.frame.shares_card(first.frame)
    and is_just_below(below.frame.counter, first.frame.counter)
}
