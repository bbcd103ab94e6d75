// Compares the roll of the cards that went out with the listings that have come in. That's done
// afresh each time, so it doesn't matter whether a card is entered or listed first.
import json { Json }
import unicode
import ./access { Viewer }
import ./state { Card, Entry, State }

// What the roll needs to know of a card's listing.
pub data Listing { id: Text, label: Text, label_key: Text, cameras: Set<Text>, is_current: Bool }

// In the order that they were listed, with the withdrawn ones.
pub fn listings(state: State, viewer: Viewer) -> List<Listing> {
  state.cards.all().under(viewer.wedding()).to_list().map(((key, row)) => {
    listing_of(key.1, viewer.open(row), is_current: not state.withdrawals.has(key))
  })
}

fn listing_of(id: Str, card: Card, is_current: Bool) -> Listing {
  label_key = unicode.name_key(card.label)
  Listing { id, label: card.label, label_key, cameras: cameras_on(card), is_current }
}

fn cameras_on(card: Card) -> Set<Text> {
  var cameras = Set<Text>()
  for file in card.files {
    if file.shot is some(shot) { cameras.add(shot.camera) }
  }

  cameras
}

// Each with its id, in the order that they were first entered.
pub fn entries(state: State, viewer: Viewer) -> List<(Text, Entry)> {
  state.roll.all().under(viewer.wedding()).to_list().map(((key, row)) => (key.1, viewer.open(row)))
}

pub table Status | is_outstanding: Bool {
  handed_in      | false
  wrong_camera   | true
  unused         | false
  lost           | false
  out            | true
}

pub Status is Json { handed_in as "in" }

pub fn status(entry: Entry, all_listings: [Listing]) -> Status {
  label_key = unicode.name_key(entry.label)
  if all_listings.first_where(one => one.is_current and one.label_key == label_key) is some(own) {
    if entry.camera is some(camera) and not own.cameras.has(camera) { return :wrong_camera }
    return :handed_in
  }

  // A card that has turned up since is no longer lost or unused, even if its listing is withdrawn.
  excuse = entry.excuse else return :out
  if all_listings.any(one => one.label_key == label_key and one.id > excuse.id) { return :out }
  match excuse.verdict {
    :unused => :unused
    :lost => :lost
  }
}

// The cards that one outstanding entry holds back.
pub type Hold = every_card | camera_and_label(camera: Text, label_key: Text)

pub fn holds(state: State, viewer: Viewer) -> List<Hold> {
  all_entries = entries(state, viewer)
  if all_entries.is_empty() { return [] }  // which saves reading every file

  all_listings = listings(state, viewer)
  all_entries.filter_map(((_, entry)) => hold_of(entry, all_listings))
}

fn hold_of(entry: Entry, all_listings: [Listing]) -> Hold? {
  if not status(entry, all_listings).is_outstanding { return none }
  if entry.camera is some(camera)
      and all_listings.any(one => one.is_current and one.cameras.has(camera)) {
    return :camera_and_label(camera, unicode.name_key(entry.label))
  }

  :every_card
}

// How many entries hold a card whose listing is current.
pub fn count_holding(all_holds: [Hold], card: Card) -> Size {
  if all_holds.is_empty() { return 0 }

  (cameras, own_key) = (cameras_on(card), unicode.name_key(card.label))
  all_holds.count(hold => match hold {
    :every_card => true
    :camera_and_label(camera, label_key) => cameras.has(camera) or label_key == own_key
  })
}
