# Notes

## Rules that must always hold
1. Nobody is told to erase a card unless every file on its listing is stored, with the listed length
   and checksum. A picture that has failed to come back from the disk isn't stored until it has been
   sent again.
2. A picture that has been stored is never lost, even by a failed fetch, or replaced by a different
   one of the same name.
3. An ordinary counter rollover is never reported as a gap.
4. Frames that a camera's counter skipped are reported, and the cards beside a suspected missing
   card wait for the lead. A reset is never taken for a late clock outside the rule below, whatever
   later cards hold.
5. A mirrored card doesn't count its frames twice, or make a gap.
6. Two different pictures are never counted as one frame just because they share a counter, or are
   both empty.
7. The cards that the lead is searching stay held until the lead says so, or the frames are found.
   A search never ends by itself while a frame that it names is missing, or has only empty files. It
   holds its cards even once they're withdrawn and listed again under the same label.
8. No card is safe to erase while an outstanding entry on the roll holds it, and the roll never
   makes a card safe that wouldn't be safe without it. An entry stops being outstanding only by a
   matching listing, or by the lead's word.
9. No two current cards of a wedding ever share a label. Here and everywhere, labels ignore case and
   outer spaces.
10. Correcting a label never changes which files a card lists, or which are stored.
11. Only a wedding's crew can see or change anything of it, and only its lead can review a gap,
    correct a label or change the roll.

## Other rules

### Frames
- One camera's files are one frame if they share a counter, and either have the same checksum or
  were captured within 2 seconds. So are files that such pairs link. A frame has its earliest time.
  A file of length 0 is only linked by its time, and never by its checksum.
- Unless the lead says otherwise, a camera rolls over at the first row of nines that holds its
  highest counter, from 9999 up, or at 999 if that's exactly its highest. The lead's number is
  ignored once a listing goes past it.
- A counter that falls has rolled over if it was in the upper half of its range, and the rest could
  have been shot in the time, at 200 frames and then one a second. Otherwise it was reset.
- Frames whose counter falls were only late by the clock if they repeat no counter, and either the
  fall came within 2 seconds, or a card from before it is still in use and they come near the
  earlier frames. They're near if fewer than ten frames are missing in one of two places:
  - up to the next earlier frame above the fall, from a frame that was shot while a card from the
    fall or before it was still in use
  - up to the fall from an earlier frame on its own card, with no rollover between

### Gaps and searches
- Two frames are 15 minutes apart whichever has the later time.
- Counter 0 is never reported as missing.
- A gap whose ends, size or kind change is a new gap, with no review. Settling it doesn't end a
  search of the old one. An end hasn't changed if its time has only moved by 2 seconds or less.
- A review that was saved before gaps had the field `outdated` is dropped at any change to its gap,
  even a search. The lead can give it again to prevent that.
- A search holds each card that has had one of its ends since it began, or an empty file for one of
  its frames that's still not found. It follows those cards through corrections, and keeps the old
  label too if one of them was withdrawn under that, since that card may be listed again.
  - Marking it `searching` again doesn't begin it anew.
  - Its frames are those between its ends, by their order or their times, that have a counter it
    names. For a `reset_after_pause` they may have any counter.
  - Its gap only names the cards that had an end when it was last reviewed, or have one now. It
    names a corrected card's old label too if any withdrawn card has that, unless all of that
    frame's cards still have the frame. The search holds every label that its gap names.

### The roll
- The roll's labels and cameras have the same limits as a listing's, and match in the same ways.
  Any listed file with a `shot` counts as a picture from its camera, even an empty one.
- A second verdict on an entry replaces the first, and its note. A correction doesn't bring back a
  verdict on the card's old label.

### Files
- A file is stored once for a wedding, so a mirrored card's copies needn't be uploaded. If it's
  sent again, the new copy takes the old one's place, and a fetch at that instant may get 503.
- An upload that's longer than listed gets 413, and any other mismatch gets 422. One that repeats an
  `idempotency-key` gets the first reply, and so mends nothing.
- A fetch that fails for a passing disk fault counts as damage too, as does one of a range. It
  doesn't if the caller hangs up or is refused, and never against a copy uploaded after it began.
- A failed fetch ends only once its failure is saved, or after 5 seconds. It counts meanwhile, and
  saving it is tried every second. It's forgotten if the server stops before the disk takes a write.

### Crews, names and sizes
- A lead adds people without asking them, and stays the lead for good. Someone who isn't on the crew
  gets 404.
- Camera names ignore ASCII case and outer spaces, and are shown in capitals. A listing is refused
  if one has a control character, such as NUL, or has `.` or `..` as a part between `/`, `\` or `;`.
- A file's name has at most 255 bytes, a note 2,000, and any other name or label 200.
- A listing has 1 to 50,000 files. An empty one is refused, since an unreadable card looks empty.
- A wedding has at most 200 crew, 1,000 cards, 200,000 listed files, 200,000 reviews and 16 TiB of
  files. Withdrawn cards count, and corrections don't. A file has at most 256 GiB.
- A roll has at most 1,000 entries. A request that would pass that gets 409 `over_quota`, and one
  with a bad entry or one label twice gets 400. Neither enters anything.
