// README.md's rules for the roll, as they apply to the stored rows, and the lemmas that tie the
// code to them. None of this is run.
part of roll_call

spec fn card_at(state: State, viewer: Viewer, id: Text) -> Card? {
  viewer.sees(try state.cards.row(viewer.key(id)))
}

spec fn current_card_at(state: State, viewer: Viewer, id: Text) -> Card? {
  if state.withdrawals.row(viewer.key(id)) is none { card_at(state, viewer, id) } else { none }
}

spec fn has_label(card: Card, entry: Entry) -> Bool {
  unicode.name_key(card.label) == unicode.name_key(entry.label)
}

spec fn has_picture(card: Card, camera: Text) -> Bool {
  any file in card.files { file.shot is some(shot) and shot.camera == camera }
}

spec fn is_listed(state: State, viewer: Viewer, entry: Entry) -> Bool {
  any id: Text {
    current_card_at(state, viewer, id) is some(card) and has_label(card, entry)
  }
}

spec fn is_in(state: State, viewer: Viewer, entry: Entry) -> Bool {
  any id: Text {
    current_card_at(state, viewer, id) is some(card)
      and has_label(card, entry)
      and if entry.camera is some(camera) { has_picture(card, camera) } else { true }
  }
}

spec fn is_excused(state: State, viewer: Viewer, entry: Entry) -> Bool {
  entry.excuse is some(excuse) and not is_listed(state, viewer, entry) and every id: Text {
    if card_at(state, viewer, id) is some(card) and has_label(card, entry) { id <= excuse.id }
  }
}

spec fn is_camera_listed(state: State, viewer: Viewer, camera: Text) -> Bool {
  any id: Text {
    current_card_at(state, viewer, id) is some(card) and has_picture(card, camera)
  }
}

// Whether the entry holds a card whose listing is current.
spec fn holds_back(state: State, viewer: Viewer, entry: Entry, card: Card) -> Bool {
  is_outstanding = not is_in(state, viewer, entry) and not is_excused(state, viewer, entry)
  is_outstanding and match entry.camera {
    some(camera) => {
      has_picture(card, camera)
        or has_label(card, entry)
        or not is_camera_listed(state, viewer, camera)
    }
    none => true
  }
}

spec fn row_holds_back(state: State, viewer: Viewer, row: Private<Entry>, card: Card) -> Bool {
  viewer.sees(row) is some(entry) and holds_back(state, viewer, entry, card)
}

pub spec fn holding_count(state: State, viewer: Viewer, card: Card) -> Int {
  state.roll.all()
    .under(viewer.wedding())
    .values()
    .count(row => row_holds_back(state, viewer, row, card))
}

// Whether no stored entry holds the card.
pub spec fn is_free(state: State, viewer: Viewer, card: Card) -> Bool {
  every id: Text {
    if state.roll.row(viewer.key(id)) is some(row) { not row_holds_back(state, viewer, row, card) }
  }
}

spec fn describes(listing: Listing, state: State, viewer: Viewer) -> Bool {
  card_at(state, viewer, listing.id) is some(card)
    and listing.label_key == unicode.name_key(card.label)
    and listing.is_current == (current_card_at(state, viewer, listing.id) is not none)
    and every camera: Text { listing.cameras.has(camera) == has_picture(card, camera) }
}

spec fn are_all_listings(all_listings: [Listing], state: State, viewer: Viewer) -> Bool {
  (every one in all_listings { describes(one, state, viewer) }) and every id: Text {
    if card_at(state, viewer, id) is not none {
      any one in all_listings { one.id == id }
    }
  }
}

spec fn covers(hold: Hold, card: Card) -> Bool {
  match hold {
    :no_card => false
    :every_card => true
    :camera_and_label(camera, label_key) =>
      has_picture(card, camera) or label_key == unicode.name_key(card.label)
  }
}

spec fn match_rows(
  all_holds: [Hold],
  rows: [Private<Entry>],
  state: State,
  viewer: Viewer,
) -> Bool {
  all_holds.size == rows.size and every at in 0..rows.size {
    every card: Card {
      covers(all_holds[at], card) == row_holds_back(state, viewer, rows[at], card)
    }
  }
}

pub spec fn are_all_holds(all_holds: [Hold], state: State, viewer: Viewer) -> Bool {
  every card: Card {
    all_holds.count(hold => covers(hold, card)) == holding_count(state, viewer, card)
      and (is_free(state, viewer, card) or any hold in all_holds { covers(hold, card) })
  }
}

pub proof fn status_is_right(state: State, viewer: Viewer, entry: Entry, all_listings: [Listing]) {
  require are_all_listings(all_listings, state, viewer)

  spec found = status(entry, all_listings)
  claim (found is :handed_in) == is_in(state, viewer, entry)
  claim (found is :handed_in | :wrong_camera) == is_listed(state, viewer, entry)
  claim (found is :unused | :lost) == is_excused(state, viewer, entry)
  claim if found is :unused | :lost { (found is :lost) == (entry.excuse?.verdict == :lost) }
}

proof fn hold_is_right(state: State, viewer: Viewer, entry: Entry, all_listings: [Listing]) {
  require are_all_listings(all_listings, state, viewer)
  claim every card: Card {
    holds_back(state, viewer, entry, card) == covers(hold_of(entry, all_listings), card)
  }

  status_is_right(state, viewer, entry, all_listings)
}

proof fn counts_match(
  all_holds: [Hold],
  rows: [Private<Entry>],
  state: State,
  viewer: Viewer,
  card: Card,
) {
  require match_rows(all_holds, rows, state, viewer)
  claim all_holds.count(hold => covers(hold, card))
    == rows.count(row => row_holds_back(state, viewer, row, card))

  if rows.size > 0 {
    counts_match(all_holds[..rows.size - 1], rows[..rows.size - 1], state, viewer, card)
  }
}
