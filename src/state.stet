// The stored data, and the rules that every change to it has to follow. Each change is synced to
// disk before its response is sent.
import unicode
import server/attachments { File }
import server/private_rows { Private }
import server/saved_state { Tx }
import server/store
import ./counters { Counter, LastCounter }
import ./gaps { Gap }
import ./labels
import ./sequence { Sighting }

pub type Name = Text where not it.is_blank() and it.size <= 200, "must be 1 to 200 bytes of text"

pub data Wedding { name: Name }

pub type Role = lead | photographer | assistant
pub data CrewIndexes { member: store.Index<Text> }

pub CrewIndexes is store.Indexes<(Text, Text), Role> {
  fn add_keys(edit self, key: (Text, Text), _role: Role) { @member.add(key.1) }
}

pub const max_files_per_wedding = 200_000
pub const max_file_bytes = 256 << 30

pub type FileName = Text where 1 <= it.size <= 255
pub type Length = Int where 0 <= it <= max_file_bytes
pub type Checksum = Text where is_checksum(it)

// Whether the text is a SHA-256 hash, in lower-case hexadecimal.
pub fn is_checksum(text: Str) -> Bool {
  text.size == 64 and text.bytes.all(digit => digit is '0'..='9' | 'a'..='f')
}

// Two spellings of one camera would split its sequence, and tools differ in padding and case.
pub fn camera_name(as_sent: Str) -> Text { as_sent.trim().upper_ascii() }

pub type CameraName = Name
  where fits_in_path(camera_name(it)), "can't have a control character, or a part that's . or .."

const part_separators = ascii_set("/\\;")

// The routes for a camera have its name in their paths, and the server refuses any other path.
fn fits_in_path(name: Str) -> Bool {
  name.bytes.all(byte => byte is not 0..=31 | 127)
    and not name.split_in(part_separators).any(part => part is "." | "..")
}

pub data Shot { camera: Text, captured_at: Moment, counter: Counter }

// A file that isn't a picture, such as a camera's catalog, has no shot.
pub data ListedFile { name: FileName, length: Length, sha256: Checksum, shot: Shot? }

pub fn ListedFile.sighting(self, shot: Shot, label: Str) -> Sighting {
  Sighting {
    card: label,
    counter: shot.counter,
    captured_at: shot.captured_at,
    length: @length,
    sha256: @sha256,
  }
}

// Every upload reads its card, so `files` is shared and not copied.
pub data Card { label: Name, listed_by: Text, listed_at: Moment, files: Frozen<List<ListedFile>> }

// A change of a card's label. `is_shared` says that a withdrawn card had the old label too.
pub data Correction { old_label: Name, new_label: Name, is_shared: Bool }

// What the lead makes of a gap. Every verdict but `searching` settles it.
pub type Verdict = searching | deleted | lost | false_alarm
pub type Note = Text where it.size <= 2_000

// The gap as the lead saw it, with the labels that its cards had after that many corrections.
// Reviews from the first releases don't have one.
pub data Subject { camera: Text, gap: Gap, corrections_seen: Int = 0 }

// `searched_since` is only there if this took the place of a search that was still open.
pub data Review {
  verdict: Verdict,
  note: Note,
  reviewed_at: Moment,
  subject: Subject? = none,
  searched_since: Moment? = none,
}

// Returns none unless it's a search.
pub fn Review.search_began_at(self) -> Moment? {
  if @verdict is :searching { @searched_since else @reviewed_at } else { none }
}

// Why the lead has stopped waiting for a card. `id` comes from `tx.new_id`, as a card's does, so it
// shows which cards were listed later, even if the clock has been set back.
pub type RollVerdict = unused | lost
pub data Excuse { id: Text, verdict: RollVerdict, note: Note }

// A card that went out, on the lead's roll.
pub data Entry { label: Name, holder: Name, camera: Text?, excuse: Excuse? = none }

// Every key begins with a wedding's id, which is also the owner of every `Private` row.
pub type State {
  pub weddings: store.Table<Text, Private<Wedding>> = store.Table(),

  // By member id.
  pub crew: store.Table<(Text, Text), Role, store.InMemory, CrewIndexes> = store.Table(),

  // By card id.
  pub cards: store.Table<(Text, Text), Private<Card>> = store.Table(),

  // When the lead withdrew a card's listing, by card id.
  pub withdrawals: store.Table<(Text, Text), Private<Moment>> = store.Table(),

  // Numbered from 0, in the order that they were made.
  pub corrections: store.Table<(Text, Int), Private<Correction>> = store.Table(),

  // By checksum.
  pub files: store.Table<(Text, Text), Private<File>> = store.Table(),

  // The checksums of the files whose present copy has failed to come back from the disk.
  pub damaged: store.Table<(Text, Text), ()> = store.Table(),

  // By camera name, for the cameras whose lead has said where they roll over.
  pub last_counters: store.Table<(Text, Text), Private<LastCounter>> = store.Table(),

  // By gap id.
  pub reviews: store.Table<(Text, Text), Private<Review>> = store.Table(),

  // By entry id.
  pub roll: store.Table<(Text, Text), Private<Entry>> = store.Table(),
}

pub State is store.Tables

pub fn State.role(self, wedding: Str, member: Str) -> Role? {
  claim result == @crew.row((wedding, member))

  @crew.get((wedding, member))
}

// This looks inside a private row, but tells no more than the row's key does.
pub fn has_checksum(row: Private<File>, sha256: Str) -> Bool {
  row.read(private_rows.read_as(row.owner)) is some(file) and file.sha256 == sha256
}

// Returns the row of the same card under another label.
pub fn with_label(row: Private<Card>, card: Card, label: Name) -> Private<Card> {
  proved require identical(row, Private(row.owner, card))
  claim is_same_listing(row, result) and label_key(result) == unicode.name_key(label)

  Private(row.owner, Card { ..card, label })
}

// Whether the rows are one listing, whatever their labels. Only the rules may ask.
fn is_same_listing(a: Private<Card>, b: Private<Card>) -> Bool {
  reader = private_rows.read_as(a.owner)
  a.read(reader) is some(card)
    and b.read(reader) is some(other)
    and other == Card { ..card, label: other.label }
}

// The card's label, in the form that's compared. Only the rules may ask.
fn label_key(row: Private<Card>) -> Text {
  card = row.read(private_rows.read_as(row.owner)) else panic("a row is open to its owner")
  labels.key(card.label)
}

fn has_no_other_with(state: State, key: (Text, Text), wanted: Text) -> Bool {
  claim result == is_label_free(state, key, wanted)

  for row in state.cards.all().under(key.0) {
    if row.key().1 == key.1 or state.withdrawals.has(row.key()) { continue }
    if label_key(row.value()) == wanted { return false }
  }

  true
}

// Whether every card of the wedding that has the label, apart from the one at `key`, is withdrawn.
pub spec fn is_label_free(state: State, key: (Text, Text), wanted: Text) -> Bool {
  every id: Text {
    if id != key.1 and state.cards.row((key.0, id)) is some(row) and label_key(row) == wanted {
      state.withdrawals.row((key.0, id)) is not none
    }
  }
}

pub const database = saved_state.Database<State>.new()

// Each wedding has its own quota.
pub const store_options: saved_state.Options = saved_state.Options {
  files: attachments.Options {
    max_bytes_per_owner: 16 << 40,

    // The spare room is for a file that's sent again, which counts until it has arrived.
    max_files_per_owner: max_files_per_wedding + 1_000,
  },
}

pub State is saved_state.Stored {
  keeps_members = true
  keeps_files = true

  fn rules(before: State, after: State, edit tx: Tx) {
    // A new table won't compile until it's listed here.
    State {
      weddings,
      crew,
      cards,
      withdrawals,
      corrections,
      files,
      damaged,
      last_counters,
      reviews,
      roll,
    } = after

    weddings_stay = weddings.all_old_rows(before.weddings, _ => false)
    kept_weddings_stay = tx.keeps_rule("a wedding is never removed or replaced", weddings_stay)
    proved require kept_weddings_stay

    lead_picks_crew = crew.all_changes(before.crew, ((wedding, member), old_role, new_role) => {
      is_founder = member == tx.user_id and not before.weddings.has(wedding)
      is_lead = before.role(wedding, tx.user_id) == :lead
      is_founder or (is_lead and old_role != :lead and new_role != :lead)
    })

    kept_lead_picks_crew = tx.keeps_rule("a wedding's one lead picks its crew", lead_picks_crew)
    proved require kept_lead_picks_crew

    tx.guard_rule(
      "a crew has at most 200 people",
      crew.all_changes(before.crew, ((wedding, _), _, _) => crew.count_under(wedding) <= 200),
      message: "A crew can have at most 200 people.",
    )

    listings_stay = cards.all_changes(before.cards, (_, old_row, new_row) => {
      was = old_row else return true
      new_row is some(row) and is_same_listing(was, row)
    })

    kept_listings_stay =
      tx.keeps_rule("a listing is never removed, and only its label is edited", listings_stay)
    proved require kept_listings_stay

    lead_corrects = cards.all_changes(before.cards, (key, old_row, _) => {
      old_row is none
        or (before.role(key.0, tx.user_id) == :lead and not before.withdrawals.has(key))
    })

    kept_lead_corrects =
      tx.keeps_rule("only the lead corrects a label, and only a current card's", lead_corrects)
    proved require kept_lead_corrects

    labels_differ = cards.all_changes(before.cards, (key, _, new_row) => {
      row = new_row else return true
      has_no_other_with(after, key, label_key(row))
    })

    kept_labels_differ = tx.keeps_rule("no two current cards share a label", labels_differ)
    proved require kept_labels_differ

    lead_records = corrections.all_changes(before.corrections, ((wedding, _), old_row, _) => {
      before.role(wedding, tx.user_id) == :lead and old_row is none
    })

    kept_lead_records = tx.keeps_rule("only the lead records a correction, for good", lead_records)
    proved require kept_lead_records

    photographers_list = cards.all_changes(before.cards, ((wedding, _), _, _) => {
      before.role(wedding, tx.user_id) is some(:lead | :photographer)
    })

    kept_photographers_list = tx.keeps_rule("only photographers list cards", photographers_list)
    proved require kept_photographers_list

    lead_withdraws = withdrawals.all_changes(before.withdrawals, ((wedding, _), old_row, _) => {
      before.role(wedding, tx.user_id) == :lead and old_row is none
    })

    kept_lead_withdraws = tx.keeps_rule("only the lead withdraws a card, for good", lead_withdraws)
    proved require kept_lead_withdraws

    files_stay = files.all_changes(before.files, ((_, sha256), _, new_row) => {
      new_row is some(row) and has_checksum(row, sha256)
    })

    kept_files_stay = tx.keeps_rule("a stored file only gives way to an exact copy", files_stay)
    proved require kept_files_stay

    photographers_upload = files.all_changes(before.files, ((wedding, _), _, _) => {
      before.role(wedding, tx.user_id) is some(:lead | :photographer)
    })

    kept_photographers_upload = tx.keeps_rule("only photographers upload", photographers_upload)
    proved require kept_photographers_upload

    tx.guard_rule(
      "only a new copy mends a damaged file",
      damaged.all_changes(before.damaged, (key, _, _) => {
        damaged.has(key) or files.get(key) != before.files.get(key)
      }),
    )

    lead_sets_cameras = last_counters.all_changes(before.last_counters, ((wedding, _), _, _) => {
      before.role(wedding, tx.user_id) == :lead
    })

    kept_lead_sets_cameras = tx.keeps_rule("only the lead sets up a camera", lead_sets_cameras)
    proved require kept_lead_sets_cameras

    lead_reviews = reviews.all_changes(before.reviews, ((wedding, _), _, _) => {
      before.role(wedding, tx.user_id) == :lead
    })

    kept_lead_reviews = tx.keeps_rule("only the lead reviews a gap", lead_reviews)
    proved require kept_lead_reviews

    tx.guard_rule(
      "a wedding has no more reviews than it may have files",
      reviews.all_changes(before.reviews, ((wedding, _), _, _) => {
        reviews.count_under(wedding) <= max_files_per_wedding
      }),
      message: "This wedding has too many reviews.",
    )

    lead_keeps_roll = roll.all_changes(before.roll, ((wedding, _), _, new_row) => {
      before.role(wedding, tx.user_id) == :lead and new_row is not none
    })

    kept_lead_keeps_roll =
      tx.keeps_rule("only the lead changes the roll, and no entry is removed", lead_keeps_roll)
    proved require kept_lead_keeps_roll
  }
}
