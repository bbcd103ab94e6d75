// Compares the roll of the cards that went out with the listings that have come in. That's done
// afresh each time, so it doesn't matter whether a card is entered or listed first.
part roll_rules

import json { Json }
import unicode
import server/private_rows { Private }
import ./access { Viewer }
import ./labels
import ./state { Card, Entry, State }

// What the roll needs to know of a card's listing.
pub data Listing { id: Text, label: Text, label_key: Text, cameras: Set<Text>, is_current: Bool }

// In the order that they were listed, with the withdrawn ones.
pub fn listings(state: State, viewer: Viewer) -> List<Listing> {
  claim are_all_listings(result, state, viewer)

  state.cards.all().under(viewer.wedding()).to_list().map(((key, row)) => {
    listing_of(key.1, viewer.open(row), is_current: not state.withdrawals.has(key))
  })
}

fn listing_of(id: Str, card: Card, is_current: Bool) -> Listing {
  label_key = labels.key(card.label)
  Listing { id, label: card.label, label_key, cameras: cameras_on(card), is_current }
}

fn cameras_on(card: Card) -> Set<Text> {
  claim every camera: Text { result.has(camera) == has_picture(card, camera) }

  var cameras = Set<Text>()
  for file in card.files {
    if file.shot is some(shot) { cameras.add(shot.camera) }
  }

  cameras
}

// Each with its id, in the order that they were first entered.
pub fn entries(state: State, viewer: Viewer) -> List<(Text, Entry)> {
  state.roll.all().under(viewer.wedding()).to_list().map(((key, row)) => (key.1, viewer.open(row)))
}

pub table Status | is_outstanding: Bool {
  handed_in      | false
  wrong_camera   | true
  unused         | false
  lost           | false
  out            | true
}

pub Status is Json { handed_in as "in" }

pub fn status(entry: Entry, all_listings: [Listing]) -> Status {
  label_key = labels.key(entry.label)
  if all_listings.any(one => one.is_current and one.label_key == label_key) {
    camera = entry.camera else return :handed_in
    has_camera = all_listings.any(one => {
      one.is_current and one.label_key == label_key and one.cameras.has(camera)
    })

    return if has_camera { :handed_in } else { :wrong_camera }
  }

  // A card that has turned up since is no longer lost or unused, even if its listing is withdrawn.
  excuse = entry.excuse else return :out
  if all_listings.any(one => one.label_key == label_key and one.id > excuse.id) { return :out }
  match excuse.verdict {
    :unused => :unused
    :lost => :lost
  }
}

// The cards that one entry holds back.
pub type Hold = no_card | every_card | camera_and_label(camera: Text, label_key: Text)

// One for each entry.
pub fn holds(state: State, viewer: Viewer) -> List<Hold> {
  claim are_all_holds(result, state, viewer)

  rows = state.roll.all().under(viewer.wedding()).values()
  prove every id: Text {
    if state.roll.row(viewer.key(id)) is some(row) { rows.has(row) }
  }

  if rows.is_empty() { return [] }  // Without a roll, there's no need to read every file.

  all_listings = listings(state, viewer)
  var found = List<Hold>()
  for at, row in rows {
    invariant match_rows(found, rows[..at], state, viewer)

    entry = viewer.open(row)
    proof hold_is_right(state, viewer, entry, all_listings)
    found.push(hold_of(entry, all_listings))
  }

  prove every card: Card {
    found.count(hold => covers(hold, card))
      == rows.count(row => row_holds_back(state, viewer, row, card))
  } by {
    counts_match(found, rows, state, viewer, card)
  }

  found
}

fn hold_of(entry: Entry, all_listings: [Listing]) -> Hold {
  if not status(entry, all_listings).is_outstanding { return :no_card }
  if entry.camera is some(camera)
      and all_listings.any(one => one.is_current and one.cameras.has(camera)) {
    return :camera_and_label(camera, labels.key(entry.label))
  }

  :every_card
}

// How many entries hold a card whose listing is current.
pub fn count_holding(all_holds: [Hold], card: Card) -> Size {
  claim result == all_holds.count(hold => covers(hold, card))

  if all_holds.is_empty() { return 0 }

  (cameras, own_key) = (cameras_on(card), labels.key(card.label))
  all_holds.count(hold => match hold {
    :no_card => false
    :every_card => true
    :camera_and_label(camera, label_key) => cameras.has(camera) or label_key == own_key
  })
}
