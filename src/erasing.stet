// Decides whether a card is safe to erase.
import json { Json }
import unicode
import ./access { Viewer }
import ./labels
import ./roll_call { Hold }
import ./state { Card, ListedFile, State }
import ./survey { Finding }
import ./uploads

// What the crew are told about a card. No other module can write one, or change it.
pub type CardReport {
  pub readonly id: Text,
  pub readonly label: Text,
  pub readonly listed_by: Text,
  pub readonly listed_at: Moment,
  pub readonly files: Int,
  pub readonly files_to_upload: Int,
  pub readonly waiting_for_lead: Bool,
  pub readonly waiting_for_cards: Int,
  pub readonly withdrawn: Bool,
  pub readonly safe_to_erase: Bool,
}

pub CardReport is Json

spec fn is_stored(state: State, viewer: Viewer, listed: ListedFile) -> Bool {
  state.files.row(viewer.key(listed.sha256)) is some(row)
    and viewer.sees(row) is some(file)
    and file.blob.size == listed.length
    and file.sha256 == listed.sha256
    and state.damaged.row(viewer.key(listed.sha256)) is none
}

pub fn report(
  state: State,
  viewer: Viewer,
  id: Str,
  card: Card,
  held: Set<Text>,
  holds: [Hold],
) -> CardReport {
  // No route can report on one card by another's listing, or leave out a gap or the roll.
  proved require state.cards.row(viewer.key(id)) is some(row)
    and viewer.sees(row) is some(stored)
    and identical(stored, card)
  proved require held == held_keys(survey.findings(state, viewer))
  proved require roll_call.are_all_holds(holds, state, viewer)

  spec is_all_stored = every listed in card.files { is_stored(state, viewer, listed) }
  spec is_current = state.withdrawals.row(viewer.key(id)) is none
  spec is_held = held.has(unicode.name_key(card.label))
  spec is_safe_without_roll = is_all_stored and is_current and not is_held
  claim result.id == id and result.label == card.label
  claim result.waiting_for_lead == (is_current and is_held)
  claim if result.safe_to_erase { is_all_stored }
  claim result.safe_to_erase == (is_safe_without_roll and result.waiting_for_cards == 0)
  claim result.waiting_for_cards
    == if is_current { roll_call.holding_count(state, viewer, card) } else { 0 }

  claim if result.safe_to_erase { roll_call.is_free(state, viewer, card) }

  withdrawn = state.withdrawals.has(viewer.key(id))
  waiting_for_lead = held.has(labels.key(card.label)) and not withdrawn
  waiting_for_cards = if withdrawn { 0 } else { roll_call.count_holding(holds, card) }
  is_waiting = waiting_for_lead or waiting_for_cards > 0
  files_to_upload = count_unstored(state, viewer, card.files)
  CardReport {
    id,
    label: card.label,
    listed_by: card.listed_by,
    listed_at: card.listed_at,
    files: card.files.size,
    files_to_upload,
    waiting_for_lead,
    waiting_for_cards,
    withdrawn,
    safe_to_erase: files_to_upload == 0 and not is_waiting and not withdrawn,
  }
}

fn count_unstored(state: State, viewer: Viewer, files: [ListedFile]) -> Size {
  claim (result == 0) == every listed in files { is_stored(state, viewer, listed) }

  var count: Size = 0
  for listed in files {
    if not uploads.is_stored(state, viewer, listed) { count += 1 }
  }

  count
}

// Returns the `labels.key` of each card that has to wait for the lead. The missing frames may be on
// a card beside their gap, in a folder that its listing skipped, or deleted but still recoverable.
pub fn held_keys(findings: [Finding]) -> Set<Text> {
  claim every key: Text {
    result.has(key) == any finding in findings { holds_back(finding, key) }
  }

  var held = Set<Text>()
  for finding in findings {
    needs_lead = match finding.review {
      some(review) => review.verdict is :searching
      none => finding.gap.kind.suggests_card
    }

    if needs_lead { held.extend(keys_of(finding.cards())) }
  }

  held
}

fn keys_of(cards: [Text]) -> List<Text> {
  claim every key: Text { result.has(key) == is_among(key, cards) }

  cards.map(label => labels.key(label))
}

spec fn holds_back(finding: Finding, key: Text) -> Bool {
  is_named = is_among(key, finding.gap.before.cards)
    or is_among(key, finding.gap.after.cards)
    or (finding.searched_cards is some(cards) and is_among(key, cards))

  is_unreviewed_card = finding.review is none and finding.gap.kind != :deletions
  is_named and (is_unreviewed_card or finding.review?.verdict == :searching)
}

// Labels ignore case and outer spaces.
spec fn is_among(key: Text, labels: [Text]) -> Bool {
  any label in labels { unicode.name_key(label) == key }
}
