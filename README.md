# Every Frame From the Wedding

After a wedding, the photographers come home with a pocketful of memory cards. This HTTP service
takes in each card's listing and files, and tells the crew which cards are safe to erase. First it
looks for missing pictures. Every camera numbers its frames, so numbers that are on no card make a
*gap*, which may be a few deleted shots or a whole card that's still in someone's pocket. The lead
photographer reviews the gaps, and can also keep a *roll* of the cards that went out.

Read [Limits](#limits) before you erase a card on its word.

## Running it

    stet build
    tmp/main

It listens on `HOST` and `PORT` (127.0.0.1:8080), and keeps everything in the folder `DATA` (data).
It never deletes a file, a wedding or an account. Anyone who can reach it can sign up and fill that
disk, so keep it on the studio's own network.

With the server running on new data, run this in another shell. It signs up, and hands in two cards
with one picture each. The 40 frames between those are on neither card, so both cards wait until the
lead has reviewed the gap.

```sh
url=http://127.0.0.1:8080
field() { sed "s/.*\"$1\":\"\([^\"]*\)\".*/\1/"; }
token=$(curl -s $url/join --json '{"name": "ann", "password": "a long password"}' | field token)
api() { curl -s -H "Authorization: Bearer $token" "$@"; }
wedding=$url/weddings/$(api $url/weddings --json '{"name": "Kim and Lee"}' | field id)

# Lists a card with one picture, uploads that, and prints the card's address.
hand_in() {
  label=$1 counter=$2 time=$3 file=IMG_$2.JPG
  printf "picture $counter" > $file
  card=$wedding/cards/$(api $wedding/cards --json '{"label": "'$label'", "files": [{
    "name": "DCIM/100CANON/'$file'",
    "length": '"$(wc -c < $file)"',
    "sha256": "'$(sha256sum $file | cut -c1-64)'",
    "shot": {"camera": "R5-0421", "captured_at": "2027-06-12T'$time'Z", "counter": '$counter'}
  }]}' | field id)
  api -T $file $card/files/0
  echo $card
}

a1=$(hand_in A1 1020 15:04:05)
a3=$(hand_in A3 1061 15:30:00)
api $wedding/gaps  # {"gaps":[{…"kind":"missing_card","missing_frames":40,…}],"next":null}
api $a1            # {…"files_to_upload":0,"waiting_for_lead":true,…"safe_to_erase":false}

# Listing the missing card would close the gap. Here the lead gives it up instead.
gap=$wedding/gaps/$(api $wedding/gaps | field id)
api -X PUT $gap/review --json '{"verdict": "lost", "note": "A2 fell in the lake"}'
api $a1            # {…"waiting_for_lead":false,…"safe_to_erase":true}
```

No gap would reveal a camera's last card. To catch that too, enter the cards that went out on the
roll:

```sh
api $wedding/roll --json '{"cards": [{"label": "A4", "holder": "Bo", "camera": "R5-0421"}]}'
api $a3            # {…"waiting_for_cards":1,…"safe_to_erase":false}

a4=$wedding/roll/$(api $wedding/roll | field id)
api -X PUT $a4 --json '{"verdict": "unused"}'
api $a3            # {…"waiting_for_cards":0,…"safe_to_erase":true}
```

A file that isn't a picture has no `shot`. Give all of a camera's times in one zone, and a RAW file
the same `shot` as its JPEG. A *mirror* is a card from a camera's second slot, which has the same
frames as the first. List it like any other.

## Routes
`POST /join` and `POST /login` take a `name` and a `password` and return a token, which
`POST /logout` ends. `POST /weddings` makes you a wedding's lead, and `GET /weddings` lists yours.
The rest are under `/weddings/ID`. The lead can do all that a photographer can.

| Route | Who | What it does |
|-|-|-|
| `GET /crew` | crew | Lists the crew |
| `POST /crew` | lead | Gives the account `name` the `role` of `photographer` or `assistant` |
| `DELETE /crew/ID` | lead | Removes someone |
| `POST /cards` | photographer | Takes a card's `label` and its `files` |
| `GET /cards`, `GET /cards/ID` | crew | Says whether each is `safe_to_erase`, and if not, why |
| `PUT /cards/ID/label` | lead | Corrects its `label` |
| `POST /cards/ID/withdraw` | lead | Sets a mistaken listing aside, and frees its label |
| `GET /cards/ID/files` | crew | Lists its files. `?stored=false` gives those still to upload |
| `PUT`, `GET /cards/ID/files/N` | photographer | Stores or fetches the listing's Nth file, from 0 |
| `GET /cameras` | photographer | Sums up each camera, with its first and last frames |
| `GET /cameras/NAME/frames` | photographer | Gives its sequence, with each rollover and reset |
| `PUT /cameras/NAME` | lead | Sets `last_counter`, if it doesn't roll over at a row of nines |
| `GET /gaps` | photographer | Lists the gaps. `?open=true` and `?kind=` narrow it |
| `PUT /gaps/ID/review` | lead | Takes a `note` and a `verdict`: `searching`, or to settle it, `deleted`, `lost` or `false_alarm` |
| `POST /roll` | lead | Enters `cards`, each with a `label`, a `holder` and an optional `camera` |
| `GET /roll` | crew | Gives the `cards` that went out, the listed labels that are `not_on_roll`, and whether it's `complete` |
| `PUT /roll/ID` | lead | Takes a `note` and a `verdict` on a card that isn't listed: `unused` or `lost` |

A long list comes in pages of `?limit=` (100, up to 1,000). Pass its `next` back as `?from=`.

No two current cards have the same label, ignoring case and outer spaces. A card is *current* until
its listing is withdrawn. A corrected card goes by its new label in its report, in frames and gaps,
and on the roll, and its old label is free. It keeps its id, its place, its files and its uploads,
and gaps keep their ids and reviews. A label that another current card has gets 409 `label_taken`,
so to swap two, go by way of a spare one. A withdrawn card gets 409 `card_is_withdrawn`.

## When a card is safe to erase
A card is safe to erase once all of its files are stored, unless it's withdrawn, held by the roll,
or waiting for the lead. It waits for the lead while it has the frame just before or after an
unreviewed gap that suggests a missing card, or while a search holds it.

The service doesn't read files back unasked, so **to check a card before erasing it, fetch each of
its files** to the end, and then ask about the card again. If a stored copy can't be read back
whole, its fetch gets 503 or breaks off. That file then counts as not stored on every card of the
wedding that lists it, until it's uploaded again through any of them. The copy is kept, and later
fetches still try it.

## Gaps and searches
A counter *rolls over* when it reaches its last number and goes on from 0 or 1. That's never a gap.
It's *reset* when it starts again before then. There are three kinds of gap, and the first two
suggest a missing card.

| Kind | When |
|-|-|
| `missing_card` | 100 or more frames in a row are missing. 10 are enough if no one card has the frames on both sides, or those are 15 minutes apart |
| `reset_after_pause` | Otherwise, the counter was reset in a pause of 15 minutes or more. That's how a missing card looks on a camera that starts each card at 1 |
| `deletions` | Any other missing frames |

The lead begins a *search* by marking a gap of any kind as `searching`. It holds the cards on either
side of the gap, since the missing frames may still be recovered from them. It lasts until the lead
settles it, or all of its frames are found, with no gap left between its ends. Only the lead can end
a search of a `reset_after_pause`, since counters can't say when all of that has been found. If a
search's gap changes, the old one is listed last, as `outdated`.

A failing card leaves empty files. To a search, a frame that has only empty files hasn't been found,
and each card that lists one of those waits. An open search holds its cards even if their labels are
corrected, or they're withdrawn and listed again under the same label.

## The roll
The roll catches any card that the lead entered and nobody has listed, whatever the counters show.
That includes a camera's first or last card, a whole camera's cards, and a RAW card whose JPEG
mirror is in.

| Status | When |
|-|-|
| `in` | A current listing, which is one that isn't withdrawn, has the label. It has a picture from the entry's camera, if that names one. Uploads don't matter |
| `wrong_camera` | A current listing has the label, but no such picture |
| `unused`, `lost` | The lead said so, and no card has had that label since, by a listing or a correction. Only then is the note shown |
| `out` | Otherwise |

An entry that's `out` or `wrong_camera` is outstanding. It holds every current card that has a
picture from its camera, and the one that has its label. If it names no camera, or one that no
current listing has a picture from, it holds every current card. So leave out the camera of a card
that may have been in several. A card's `waiting_for_cards` is the number of entries that hold it.

The roll is `complete` if it has an entry, and none is outstanding. A verdict on the roll settles no
gap, and a gap's review settles no entry. A verdict on a card that's listed gets 409
`card_is_listed`.

A card may be listed before it's entered, or without an entry. To correct an entry, enter its label
again. It keeps its id and place, gets the new spelling, holder and camera, and loses its verdict
and note. The holder is any name, and needs no account.

## Limits
The service knows only what the listings and the roll tell it. It believes their capture times, and
the lead can't declare that a clock was changed.

### A card may be called safe too soon
It depends on how the cards are handed in:
- A later card can reveal a gap, so list every card before erasing any.
- Listing a card is enough to close a gap, so the cards on either side can be safe before its files
  are uploaded.
- One card that's read under two labels passes for a card and its mirror. Both labels are then safe
  and in on the roll, though the real second card was never read.
- The roll can't catch a card that was never entered, or a listing that leaves out some of its
  card's files.
- Old pictures that were left on a card from another job fill a gap if their counters fit it.
- Where nobody is searching, empty files count as pictures. So **a card of empty files can close a
  gap and be called safe,** though its pictures might be recovered.

Counters can't reveal every missing card, and a card swap that they can't check holds nothing back.
So keep a roll, or at least check the first and last frames in `GET /cameras`. A missing card that
isn't on the roll may go unnoticed, or pass for a few deletions, in these cases:
- It's the camera's first or last card.
- Its frames are all on a mirror, even one that has only JPEGs.
- A second card has a few of its frames, which break its gap up into deletions.
- The camera's highest counter is exactly 999, so it's taken to roll over there, and the next card
  starts at 1. Setting its `last_counter` shows the gap.
- The camera starts each card at 1, and the card was shot in under 15 minutes.
- It ran through a rollover in under 15 minutes, faster than a frame a second, and the next card
  starts at 10 or less.
- It held a whole turn of the counter, and fewer than ten frames more.
- It followed a reset that left a card in, and that card then came within ten frames of its own
  earlier counters without repeating one. That looks just like a clock that was set back.
- The frames were put in the wrong order, as they can be in the cases under the next heading.

A gap or a search may not hold a card that you'd expect it to:
- If the frame beside a gap is only on a mirror, the main card doesn't wait.
- If a card that the lead settled as `lost` turns up, and its listing is then withdrawn, the gap
  comes back already `lost`, and holds nothing.
- A card that's listed again under a wholly new label counts as a new card, which a search only
  holds for the frames on its new listing. So list it under its old label, and then correct that.
- If the server's own clock is set back during a search, the search may let go of a card that was
  listed after it began, once that's withdrawn and listed again.
- A search that was saved before gaps had the field `outdated` ends at any change to its gap.

The disk can damage a stored file:
- If nobody fetches that file, its card is still called safe, so back up `DATA`.
- A failed fetch is forgotten if the server is restarted while its disk takes no writes, so then
  fetch the files again.

### A false gap may hold cards
Once you know that a gap is false, settle it as `false_alarm`.
- A reset that comes within two seconds of the frame before it can put frames out of order.
- A clock that was set back is only followed if one card has the frames on both sides of the change,
  with fewer than ten missing between them. Otherwise the same listings can fit two different days.
- Nor is it followed if a reset comes close to the change. That's if the clock goes back past a
  reset, or one comes before the clock has caught up. After a reset that left the card in, it's also
  if the clock is set back before the counter has got back to its old numbers.
- A clock that's set back on a day of over half the counter's range can make a false gap, even if it
  goes back past only a few frames.
- The gaps may be wrong if one card has frames on both sides of half a range of missing ones, or if
  the clock stood still for half a range of frames.
- In a camera that starts each card at 1, a card that's taken out and later put back can make a
  false gap, from the other card's last frame to where this one goes on. The same listings fit a
  skipped folder, so the gap is reported.
- Empty files are matched to a mirror's only by their counter and a time within two seconds, so a
  mirror with other times may show a false gap.

### The list of gaps can change as you go through it
- Paging can skip gaps if the list changes between two pages, as when a card is listed or an
  `outdated` search is settled. Their cards stay held, so read the list again from its start.
- An `outdated` search leaves the list once it's settled, so settling it a second time gets 404,
  though the first time worked.

## What's proved, and what's only tested
`stet prove` checks the proofs, and `stet test --scripts` runs the tests.

These are proved for every input, taking the library's store and sign-in on trust:
- A card is called safe only if every file that it lists is stored, with that length and checksum,
  and isn't marked as damaged. It's then called safe unless it's withdrawn, held by the roll, or
  waiting for the lead. So the roll never makes a card safe.
- A current card waits for the lead just when its label, ignoring case and outer spaces, is among
  those that were found for a gap that needs the lead. That's a gap marked `searching`, or an
  unreviewed one that isn't `deletions`. They include every label that the gap names. Finding those,
  and a search's other labels, is only tested.
- The check that ends a search never passes a `reset_after_pause`, or a gap that names a counter
  which no frame between its ends has.
- An entry's status is the one in the table, given the stored listings and its verdict. The roll
  holds just the cards that are described above, and `waiting_for_cards` counts the entries that
  hold each. No route removes an entry.
- No route removes a listing, changes anything of it but its label, or removes a stored file. Only
  a copy with the same checksum can take a file's place.
- No route gives a card a label that another current card of its wedding has, or changes a withdrawn
  card's label.
- Merging a camera's files into frames leaves no file out, and puts no frame on a card that has no
  file with its counter. No two frames have one counter within two seconds.
- If two files with one counter are copies that aren't empty, or were shot within two seconds, as a
  RAW and its JPEG are, one frame is on both of their cards. Files that aren't linked by a chain of
  such pairs stay different frames, even if they share a counter.
- Given a camera's frames in order and its last counter:
  - A step from that counter to 0 or 1 is never a gap.
  - Where the counter rises, every number that it skips is in a gap, of the kind in the table.
  - Where it falls, every number that it skips from 1 upward is in a gap. So is the rest of its
    range, if 200 or fewer were left.
  - A gap lies between two neighboring frames, and names only counters between them. If the counter
    is never reset and makes less than a full turn, no gap names a counter that's on any card. An
    `outdated` search may, since it shows its gap as it was.
- Only a wedding's crew can read its listings, files, reviews and roll. Only its photographers and
  lead add cards and files, and only its lead changes its crew, cameras, labels, withdrawals,
  reviews and roll. The check of a caller's role lets in exactly the roles that may take the action
  that it's asked about.

These are only tested:
- The proofs about gaps and waiting cards rely on the way from a wedding's listings to its list of
  gaps. That's finding its files and reviews, putting the frames in order, counting none again at a
  later time, telling a rollover from a reset, and the kind of gap at a fall. A simulated camera
  that mirrors, writes RAW and JPEG, deletes, resets, loses cards and sets its clock back is
  followed all the way to the held cards. That's what shows that a rollover or a mirror makes no
  gap. Other random days check that a reset is only taken for a late clock as NOTES.md allows. The
  tests don't cover a reset within two seconds, or one close to a clock's being set back.
- A review stays with its gap. Nothing but the lead or the proved check ends a search, and empty
  files don't. Which cards a search holds is tested through random runs of listings, withdrawals and
  corrections.
- A correction is accepted when it should be, leaves the stored files as they were, and ends the
  verdicts on both of its labels. A search follows its card to the new label.
- Cards and verdicts are entered on the roll as described, and its reply has the right order, notes,
  `not_on_roll` and `complete`. A card listed after a verdict counts as later, even if the clock was
  set back. Random runs of entries, listings, corrections, withdrawals, verdicts and restarts are
  compared with a plain model.
- Each route asks about the right action, which is what keeps gaps, frames and pictures from
  assistants. Every route under a wedding is tried in every role.
- No reply tells an assistant a frame's counter or how a gap was settled, or tells another crew of a
  wedding's files, reviews or roll. Assistants do see file names, which often show what's missing,
  and the roll's cameras, verdicts and notes. How long a reply takes isn't hidden.
- Uploads survive crashes and disk faults, and sending a damaged file again mends it.
- A fetch that the disk fails marks just that copy as damaged, and no other fetch does. The mark
  outlasts a restart once it's saved, and counts on every route before then.

As it runs, the server checks each upload's length and checksum, that only a new copy clears a mark
of damage, and the sizes in NOTES.md.
