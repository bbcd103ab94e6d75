# Every Frame From the Wedding

An HTTP service that takes in a wedding's memory cards, follows each camera's frame counter to find
missing pictures, and says which cards are safe to erase.

## Running it

    stet build
    tmp/main

It listens on `HOST` and `PORT` (127.0.0.1:8080), and keeps everything in the folder `DATA` (data).
Anyone who can reach it can sign up and fill that disk, so keep it on the studio's own network.

This signs up, lists a card that has one picture, uploads it, and asks whether the card is safe:

```sh
url=http://127.0.0.1:8080
field() { sed "s/.*\"$1\":\"\([^\"]*\)\".*/\1/"; }
token=$(curl -s $url/join --json '{"name": "ann", "password": "a long password"}' | field token)
api() { curl -s -H "Authorization: Bearer $token" "$@"; }

wedding=$url/weddings/$(api $url/weddings --json '{"name": "Kim and Lee"}' | field id)
printf 'the kiss' > IMG_9999.JPG
card=$wedding/cards/$(api $wedding/cards --json '{"label": "A1", "files": [{
  "name": "DCIM/100CANON/IMG_9999.JPG",
  "length": 8,
  "sha256": "'$(sha256sum IMG_9999.JPG | cut -c1-64)'",
  "shot": {"camera": "R5-0421", "captured_at": "2027-06-12T15:04:05Z", "counter": 9999}
}]}' | field id)

api -T IMG_9999.JPG $card/files/0
api $card          # {…,"files_to_upload":0,…,"safe_to_erase":true}
api $wedding/gaps  # {"gaps":[],"next":null}
```

A file that isn't a picture has no `shot`. Give all of a camera's times in one zone, and a RAW file
the same `shot` as its JPEG.

## Routes
`POST /join` and `POST /login` take a `name` and a `password` and return a token, which
`POST /logout` ends. `POST /weddings` makes you a wedding's lead, and `GET /weddings` lists yours.
The rest are under `/weddings/ID`. The lead can do all that a photographer can.

| Route | Who | What it does |
|-|-|-|
| `GET /crew` | crew | Lists the crew |
| `POST /crew` | lead | Gives the account `name` the `role` of `photographer` or `assistant` |
| `DELETE /crew/ID` | lead | Removes someone |
| `POST /cards` | photographer | Takes a card's `label` and its `files` |
| `GET /cards`, `GET /cards/ID` | crew | Says whether each is `safe_to_erase`, and if not, why |
| `POST /cards/ID/withdraw` | lead | Sets a mistaken listing aside, and frees its label |
| `GET /cards/ID/files` | crew | Lists its files. `?stored=false` gives those still to upload |
| `PUT`, `GET /cards/ID/files/N` | photographer | Stores or fetches the listing's Nth file, from 0 |
| `GET /cameras` | photographer | Sums up each camera, with its first and last frames |
| `GET /cameras/NAME/frames` | photographer | Gives its sequence, with each rollover and reset |
| `PUT /cameras/NAME` | lead | Sets `last_counter`, if it doesn't roll over at a row of nines |
| `GET /gaps` | photographer | Lists the gaps. `?open=true` and `?kind=` narrow it |
| `PUT /gaps/ID/review` | lead | Takes a `note` and a `verdict`: `searching`, or to settle it, `deleted`, `lost` or `false_alarm` |

A long list comes in pages of `?limit=` (100, up to 1,000). Pass its `next` back as `?from=`.

## Gaps

| Kind | When |
|-|-|
| `missing_card` | 100 or more frames in a row are missing. 10 are enough if no one card has the frames on both sides, or those are 15 minutes apart |
| `reset_after_pause` | Otherwise, the counter was reset in a pause of 15 minutes or more. That's how a missing card looks on a camera that starts each card at 1 |
| `deletions` | Any other missing frames |

A card is safe to erase once all of its files are stored, unless it's withdrawn or waiting for the
lead. It waits while it has a frame on either side of an unreviewed gap of the first two kinds, or
of any gap marked `searching`. A later card can reveal a gap, so list every card before erasing any.

Counters can't reveal a camera's missing first or last card, so check the first and last frames in
`GET /cameras`. Nor can they reveal a missing card whose frames are all on a mirror, even if that
has only JPEGs. A clock that was set back to before the camera's first frame or last reset can make
false gaps.

## What's proved, and what isn't
Proved, taking the library's store and sign-in on trust:
- A card's report says that it's safe only if every listed file has a stored file of that length and
  checksum. It does say so then, unless the card is withdrawn or held. The held cards are exactly
  those beside the gaps described above.
- No route removes or replaces a stored file or a listing.
- Given a camera's frames in order and its last counter, a step from that counter to 0 or 1 is never
  a gap, and every counter that a rise jumps over, or that lies from 1 up to where a fall lands, is
  reported. Ten frames missing in a rise between two cards are a `missing_card`.
- Listings, files and reviews are read only for the wedding's crew. Only its photographers and lead
  add cards and files, and only its lead changes its crew, cameras, withdrawals and reviews.

Only tested: putting frames in order and merging mirrored cards, which is compared with a simulated
camera; the other thresholds for gaps; that the routes pass the right cards, gaps and reviews to the
proved code; what assistants may read; and that uploads survive crashes and disk faults.

Checked at run time: an upload's length and checksum, as it arrives, and the limits in NOTES.md.
Stored files aren't hashed again later, so back up `DATA`.
