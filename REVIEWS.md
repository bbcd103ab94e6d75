# Reviews

## 2027-01-09, of 15fb7c4
Tried on the built server:
- The wedding's routes as a stranger, an assistant and a photographer, odd labels and names, and
  repeats. 24 callers raced for one label, and one file was fetched while it was sent again.
- Killing and stopping it during uploads, and a 1.2 GB fetch that was dropped, stalled or cut off.
  Stored copies were removed, cut, grown, changed by a bit, or replaced by a file, folder or link.
- 3,000 random days with rollovers, resets, mirrors, lost cards and clocks set back, and 150 random
  runs of corrections during a search.
- Nine shapes of wedding with 200,000 files and a roll of 1,000. Each report, review and correction
  took under half a second.

No stored picture was lost, and nobody saw what wasn't theirs. There are three bugs.

Each case below is a new wedding. Unless it says otherwise, the camera is R5, files are uploaded,
and a run of frames is shot 3 seconds apart.

### Bugs
**1. A search ends by itself with most of its frames still missing.**
- Input: A1 has 9681 to 9700 from second 0, and A3 has 1 to 20 from second 660. That's a
  `missing_card` gap of 299 frames, which the lead marks `searching`. Then A2 is listed, with just
  9701 to 9710 from second 600.
- Right: the search is listed as `outdated`, and A1 and A3 wait. 289 of its frames are still
  missing, and by README.md and rule 6 it lasts until the lead settles it or all are found. That's
  what happens if A2's frames are from second 60.
- Got: `GET /gaps` is empty, and all three cards are safe to erase.
- A search of a `reset_after_pause` vanishes too. A1 has 1 to 20 from second 0, and A3 another 1 to
  20 from second 1560. Once a card with just a frame 1 at second 800 is listed, all are safe.

**2. A search lets go of a card that's listed again with its label in another case.**
- Input: A1 has 1 to 9 and 13 to 20, listed under camera R6 by mistake. The lead marks the gap
  `searching`, and withdraws A1. The same files are listed under R5 as "a1", or as "A1 ".
- Right: the card waits for the lead, as it does if it's listed again as "A1". Labels ignore case
  and outer spaces, and another listing as "A1" now gets 409 `label_taken`. Rule 6 holds a card
  that's being searched, and erasing this one ends any hope of recovering 10 to 12.
- Got: `waiting_for_lead: false` and `safe_to_erase: true`, while `GET /gaps` still shows the open
  search on `["A1"]`. Correcting "a1" to "A1" makes it wait again.

**3. A reset within one second puts frames out of order, and makes a false gap.** A camera that
starts each card at 1 could do this by switching slots in a burst.
- Input: A1 has 1 to 200, with 200 at second 600. A2 has another 1 to 100, from second 600.
- Right: 300 frames, A1's and then A2's, with one reset and no gap, and both cards safe. SPEC.md has
  the sequence followed through resets, and none of README.md's limits fits. That's what happens if
  A2 starts at second 601.
- Got: A1's 1 to 199, then A2's 1 to 100, and then A1's 200 as the camera's `last_frame`. There's a
  `missing_card` gap of 99 frames, from 101 to 199, and both cards wait.

### For the owner to decide
These follow the rules as they're written, but could hurt. Each was tried.
1. **One card that's read twice passes for two.** The roll has A1 and A2, and A1's 1 to 20 are
   listed under both labels. The roll is complete, and A2 is safe with nothing uploaded through it.
   The real A2 would be erased unread. It looks just like a mirror.
2. **Empty files count as found pictures.** A failing card that lists 21 to 40, all of length 0,
   closes that gap and ends the lead's search. It's safe once one empty file is uploaded, with no
   warning, though its pictures might be recovered.
3. **Listing a card is enough to end a gap.** The cards on either side are safe before any of its
   files are uploaded.
4. **A camera whose highest counter is exactly 999 is taken to roll over there.** A1 has 1 to 999,
   and A3 has 1 to 20 an hour later. There's no gap, though a whole card could lie between them.
   Setting `last_counter` to 9999 shows it. README.md's list of unnoticed cards leaves this out.
5. **A clock that's set back 12 hours can make a false gap on a long day.** One card has 1 to 40
   from second 43200, and 41 to 6000 from second 120. It gets a `missing_card` of 3,999 frames, but
   none if it stops at 4000. README.md's "over half of the counter's range" may mean this, though
   the clock went back past only 40 frames.
6. **A reset within two seconds that repeats no counter is taken for a late clock.** A1 has 4001 to
   4200, and A2 has 1 to 100 from a second later. A2 is put first, with a false gap of 3,900 frames.

The limits that were accepted before behave as they're described: a JPEG mirror hides a lost RAW
card, a fast rollover or a clock that's set back between cards can hide a card, a main card doesn't
wait if only its mirror has the last frame, and damage goes unseen until a fetch reads it.
