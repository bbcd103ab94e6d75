# Reviews
Bugs 1, 2, 4 and 5 have been mended, and the owner's question 2 is answered in README.md. Bugs 3, 6
and 7 are still open.

## 2027-01-09, of 15fb7c4
Tried on the built server:
- The wedding's routes as a stranger, an assistant and a photographer, odd labels and names, and
  repeats. 24 callers raced for one label, and one file was fetched while it was sent again.
- Killing and stopping it during uploads, and a 1.2 GB fetch that was dropped, stalled or cut off.
  Stored copies were removed, cut, grown, changed by a bit, or replaced by a file, folder or link.
- 3,000 random days with rollovers, resets, mirrors, lost cards and clocks set back, and 150 random
  runs of corrections during a search.
- Nine shapes of wedding with 200,000 files and a roll of 1,000. Each report, review and correction
  took under half a second.

No stored picture was lost, and nobody saw what wasn't theirs. There are three bugs.

Each case below is a new wedding. Unless it says otherwise, the camera is R5, files are uploaded,
and a run of frames is shot 3 seconds apart.

### Bugs
**1. A search ends by itself with most of its frames still missing.**
- Input: A1 has 9681 to 9700 from second 0, and A3 has 1 to 20 from second 660. That's a
  `missing_card` gap of 299 frames, which the lead marks `searching`. Then A2 is listed, with just
  9701 to 9710 from second 600.
- Right: the search is listed as `outdated`, and A1 and A3 wait. 289 of its frames are still
  missing, and by README.md and rule 6 it lasts until the lead settles it or all are found. That's
  what happens if A2's frames are from second 60.
- Got: `GET /gaps` is empty, and all three cards are safe to erase.
- A search of a `reset_after_pause` vanishes too. A1 has 1 to 20 from second 0, and A3 another 1 to
  20 from second 1560. Once a card with just a frame 1 at second 800 is listed, all are safe.

**2. A search lets go of a card that's listed again with its label in another case.**
- Input: A1 has 1 to 9 and 13 to 20, listed under camera R6 by mistake. The lead marks the gap
  `searching`, and withdraws A1. The same files are listed under R5 as "a1", or as "A1 ".
- Right: the card waits for the lead, as it does if it's listed again as "A1". Labels ignore case
  and outer spaces, and another listing as "A1" now gets 409 `label_taken`. Rule 6 holds a card
  that's being searched, and erasing this one ends any hope of recovering 10 to 12.
- Got: `waiting_for_lead: false` and `safe_to_erase: true`, while `GET /gaps` still shows the open
  search on `["A1"]`. Correcting "a1" to "A1" makes it wait again.

**3. A reset within one second puts frames out of order, and makes a false gap.** A camera that
starts each card at 1 could do this by switching slots in a burst.
- Input: A1 has 1 to 200, with 200 at second 600. A2 has another 1 to 100, from second 600.
- Right: 300 frames, A1's and then A2's, with one reset and no gap, and both cards safe. SPEC.md has
  the sequence followed through resets, and none of README.md's limits fits. That's what happens if
  A2 starts at second 601.
- Got: A1's 1 to 199, then A2's 1 to 100, and then A1's 200 as the camera's `last_frame`. There's a
  `missing_card` gap of 99 frames, from 101 to 199, and both cards wait.

### For the owner to decide
These follow the rules as they're written, but could hurt. Each was tried.
1. **One card that's read twice passes for two.** The roll has A1 and A2, and A1's 1 to 20 are
   listed under both labels. The roll is complete, and A2 is safe with nothing uploaded through it.
   The real A2 would be erased unread. It looks just like a mirror.
2. **Empty files count as found pictures.** A failing card that lists 21 to 40, all of length 0,
   closes that gap and ends the lead's search. It's safe once one empty file is uploaded, with no
   warning, though its pictures might be recovered.
3. **Listing a card is enough to end a gap.** The cards on either side are safe before any of its
   files are uploaded.
4. **A camera whose highest counter is exactly 999 is taken to roll over there.** A1 has 1 to 999,
   and A3 has 1 to 20 an hour later. There's no gap, though a whole card could lie between them.
   Setting `last_counter` to 9999 shows it. README.md's list of unnoticed cards leaves this out.
5. **A clock that's set back 12 hours can make a false gap on a long day.** One card has 1 to 40
   from second 43200, and 41 to 6000 from second 120. It gets a `missing_card` of 3,999 frames, but
   none if it stops at 4000. README.md's "over half of the counter's range" may mean this, though
   the clock went back past only 40 frames.
6. **A reset within two seconds that repeats no counter is taken for a late clock.** A1 has 4001 to
   4200, and A2 has 1 to 100 from a second later. A2 is put first, with a false gap of 3,900 frames.

The limits that were accepted before behave as they're described: a JPEG mirror hides a lost RAW
card, a fast rollover or a clock that's set back between cards can hide a card, a main card doesn't
wait if only its mirror has the last frame, and damage goes unseen until a fetch reads it.

## 2027-01-09, of a9470c8
The code is as it was for the review above, so its three bugs are still open. This one looked
elsewhere, on the built server:
- Over 50,000 random days, with fractions of a second, mirrors that round, cards that are put back
  and resets on a card that stays in. In 17,000 of them the clock was set back within README.md's
  limits and there was no reset, and all of those came out in order.
- Searches of mirrored cards, and paging through gaps while they change.
- Data saved by 2de8134 and by b531fd2, a journal that's cut or changed, a lost folder of pictures,
  and a second server on the same data.
- A 5 GiB file, resumed fetches of a damaged copy, reused idempotency keys, losing a role or logging
  out during an upload, a full crew, and odd capture times.
- A wedding with all of its 200,000 files uploaded, then a restart, and 100 callers at once.

No stored picture was lost, and no request failed under load. There are four more bugs, numbered on
from those above. The cases are set up in the same way.

### Bugs
**4. A reset is missed once a later card goes past the old counters, which can hide a missing card.**
- Input: A1 has 61 to 200 from second 0. The counter is reset with A1 still in, so it also has 1 to
  20 from second 480. A2, with 21 to 205, is never listed. A3 has 206 to 305 from second 3600.
- Right: one reset, and one `missing_card` of 185 frames, between 20 and 206. Both cards wait. By
  NOTES.md, frames are only late by the clock if fewer than ten separate them from the earlier
  ones, and here 40 do. None of README.md's limits fits. The reset is seen while A1 is the only
  card, and the missing card is too if A3 starts at 200.
- Got: no reset, and 1 to 20 come first. There are two `deletions`, of 40 and 5 frames, and **both
  cards are safe to erase.**
- If A3 starts at 301 the cards do wait, but the reset is still lost, and 140 frames are called
  missing in place of 280.
- A reset's frames also get put in an earlier gap. A1 has 9801 to 9900 from second 0. A3 has 201 to
  300 from second 3600, and then 1 to 40 from second 4000. That's one gap of 299 frames and a reset,
  but it gave gaps of 99 and 160, and no reset.

**5. A search lets go of a card that's listed again, if the card has a mirror.** Unlike in bug 2,
the label is spelled the same.
- Input: A1 has RAW files of 1 to 9 and 13 to 20, and M1 has their JPEGs. Both are listed under
  camera R6 by mistake. The lead marks the gap `searching`, and withdraws A1. The same files are
  listed under R5, as A1.
- Right: A1 waits for the lead, by rule 6, as it does if there's no M1. It's the only card that the
  RAW files of 10 to 12 could be recovered from.
- Got: A1 is safe to erase. The search is still open, but now names only `["M1"]`.
- It's the same if the camera was right all along, and A1 is listed again with just 1 to 8, as a
  failing card might be read.

**6. A clock that's set back isn't followed if a reset comes before it has caught up.** On a camera
that starts each card at 1, it's enough to put the clock back an hour and change cards in that hour.
- Input: A1 has 1 to 200 from second 0, and 201 to 220 from second 100. Then A2 has another 1 to 100
  from second 200.
- Right: A1's 220 frames and then A2's 100, with one reset and no gap, and both cards safe. One card
  has both sides of the change, as README.md asks. The clock didn't go back past a reset, since
  there hadn't been one yet. That's the answer if A2 starts at second 700. If the limit is meant to
  cover a later reset too, README.md has to say so.
- Got: two resets, and three `missing_card` gaps of 133, 67 and 34 frames, though nothing is
  missing. Both cards wait, and 200 is the `last_frame`.

**7. Paging through the gaps skips open ones if an earlier one goes away.** The cards stay held, so
this only misleads.
- Input: A1 has 1, 4 and 7, and the lead marks both gaps `searching`. Another card has 2 and 5, with
  frame N at second 3 × N on both, so four gaps are open. The lead goes through
  `GET /gaps?open=true&limit=1`, settling each page's gap and passing `next` back as `from`.
- Right: all four are shown. README.md gives that as the way to read a long list.
- Got: three, and then `next: null`. The search between 4 and 7 is never shown.
- A `missing_card` is skipped in the same way if someone lists a card between two pages, and it
  fills a gap on the first.

### For the owner to decide
These follow the rules as they're written, but could hurt. Each was tried.

7. **A few frames on a second card make a lost card pass for deletions.** A1 has 1 to 200 and A3 has
   501 to 700, which is a `missing_card`. A card from the other slot has every tenth frame from 205
   to 495, as it might if it took the video clips. Once it's listed there are 31 `deletions`, 270
   frames are still missing, and every card is safe. README.md's list of unnoticed cards leaves
   this out.
8. **Pictures left on a card from another job can fill a gap.** A1 has 1 to 20, and A3 has 41 to 60
   and a week-old 21 to 40. There's no gap, and both are safe. The old counters have to fit the gap
   for this.
9. **A gap's `lost` comes back, though the card turned up.** The lead settles 21 to 40 as `lost`.
   The card is then listed, and withdrawn with nothing uploaded. The gap is back, already settled,
   and its neighbors are safe. On the roll, that listing would have ended the verdict for good.
10. **A search that an early release saved ends without a word.** As NOTES.md says, it's dropped
    when its gap changes. With data from 2de8134, finding one of three frames made the card safe.
    Nothing shows the lead which searches need to be given again.
11. **Settling an outdated search can't be repeated.** The search and its note leave the list, so a
    retry gets 404 though it worked, even under the same idempotency key.
