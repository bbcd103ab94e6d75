// The routes for cards and their listings.
import error
import json { Json }
import time
import unicode
import server/http { Created, Reply, Request, Response, SignedIn }
import server/private_rows { Private }
import server/verbs { Verbs }
import ./access { Viewer }
import ./corrections
import ./counters { Counter }
import ./damage
import ./erasing { CardReport }
import ./labels
import ./paging
import ./roll
import ./roll_call
import ./state {
  CameraName, Card, database, FileName, is_label_free, Length, ListedFile, max_files_per_wedding,
  Name, Shot, State, with_label,
}
import ./survey
import ./uploads

const max_cards_per_wedding = 1_000

pub fn add_routes(edit router: http.Router<Text>) {
  router.with(http.Options { max_body: 32 << 20, cpu: 5s }, group => {
    group.write("POST /weddings/:wedding/cards", create)
  })

  // A correction saves its card's whole listing again.
  router.with(http.Options { cpu: 5s }, group => {
    group.write("PUT /weddings/:wedding/cards/:card/label", correct_label)
  })

  router.write("POST /weddings/:wedding/cards/:card/withdraw", withdraw)
  router.read("GET /weddings/:wedding/cards", list)
  router.read("GET /weddings/:wedding/cards/:card", show)
  router.read("GET /weddings/:wedding/cards/:card/files", list_files)
}

type Hex = Text where state.is_checksum(it.lower_ascii()), "must be 64 hexadecimal digits"

// An offset can take a time outside the years that a reply can show.
type CaptureTime = Moment
  where time.min_millis <= it.ms() <= time.max_millis, "must be in the years 0 to 9999"

data NewShot { camera: CameraName, captured_at: CaptureTime, counter: Counter }
data NewFile { name: FileName, length: Length, sha256: Hex, shot: NewShot? }

// A card that a reader failed to open looks empty, and mustn't be called safe to erase.
type NewFiles = List<NewFile> where 1 <= it.size <= 50_000, "must list 1 to 50,000 files"

data NewCard is Json { label: Name, files: NewFiles }

fn NewFile.to_listed(self) -> ListedFile {
  shot = @shot.map(new => Shot {
    camera: state.camera_name(new.camera),
    captured_at: new.captured_at,
    counter: new.counter,
  })

  ListedFile { name: @name, length: @length, sha256: @sha256.lower_ascii(), shot }
}

data Listed is Json { id: Text, label: Text, files: Int }

fn create(caller: SignedIn<Text>, request: Request, wedding: Str, new: NewCard) -> Response {
  files = Frozen.of(new.files.map(file => file.to_listed()))
  database.write(request, caller, (state, tx) => {
    viewer = access.writer_for(state, tx, wedding, :upload)
    card = Card { label: new.label, listed_by: tx.user_id, listed_at: tx.now, files }
    id = tx.new_id()
    check_label_is_free(state, viewer, id, card.label)
    check_room_for(state, viewer, card)

    response = Created(Listed { id, label: card.label, files: card.files.size }).respond()
    state.cards.insert(viewer.key(id), Private(wedding, card))
    response
  })
}

// An assistant goes by the label, and could erase the wrong one of two cards that share it.
fn check_label_is_free(state: State, viewer: Viewer, id: Str, label: Str) {
  claim if succeeds {
    is_label_free(state, viewer.key(id), unicode.name_key(label))
  }

  label_key = labels.key(label)
  for row in state.cards.all().under(viewer.wedding()) {
    if row.key().1 == id or state.withdrawals.has(row.key()) { continue }
    stored = row.value()
    if labels.key(viewer.open(stored).label) == label_key {
      fail error.conflict("another card has that label", code: "label_taken")
    }
  }
}

fn check_room_for(state: State, viewer: Viewer, card: Card) {
  var file_count = card.files.size
  for row in state.cards.all().under(viewer.wedding()) {
    stored = row.value()
    file_count += viewer.open(stored).files.size
  }

  if state.cards.count_under(viewer.wedding()) >= max_cards_per_wedding {
    fail error.conflict("a wedding can have {max_cards_per_wedding} cards", code: "over_quota")
  }

  if file_count > max_files_per_wedding {
    fail error.conflict("a wedding can list {max_files_per_wedding} files", code: "over_quota")
  }
}

data NewLabel is Json { label: Name }

fn correct_label(
  caller: SignedIn<Text>,
  request: Request,
  wedding: Str,
  card: Str,
  new: NewLabel,
) -> Response {
  database.write(request, caller, (state, tx) => {
    viewer = access.writer_for(state, tx, wedding, :manage)
    row = error.found(state.cards.get(viewer.key(card)))
    if state.withdrawals.has(viewer.key(card)) {
      fail error.conflict("the card's listing is withdrawn", code: "card_is_withdrawn")
    }

    check_label_is_free(state, viewer, card, new.label)
    saved = viewer.open(row)
    state.cards.put(viewer.key(card), with_label(row, saved, new.label))
    prove is_label_free(state, viewer.key(card), unicode.name_key(new.label))
    corrections.record(edit state, viewer, saved.label, new.label)
    roll.end_verdicts(edit state, viewer, saved.label, new.label)
    http.empty(204)
  })
}

// Sets a mistaken listing aside, so that the card can be listed again. The listing is kept, since
// it's the way to the files that were stored for it.
fn withdraw(caller: SignedIn<Text>, request: Request, wedding: Str, card: Str) -> Response {
  database.write(request, caller, (state, tx) => {
    key = access.writer_for(state, tx, wedding, :manage).key(card)
    if not state.cards.has(key) { fail error.not_found() }
    if not state.withdrawals.has(key) { state.withdrawals.insert(key, Private(wedding, tx.now)) }
    http.empty(204)
  })
}

data Cards is Json { cards: List<CardReport> }

fn list(caller: SignedIn<Text>, request: Request, wedding: Str) -> Cards {
  damage.read(request, state => {
    viewer = access.viewer_for(state, caller, wedding, :see_cards)
    held = erasing.held_keys(survey.findings(state, viewer))
    holds = roll_call.holds(state, viewer)
    var cards = List<CardReport>()
    for row in state.cards.all().under(wedding) {
      stored = row.value()
      cards.push(erasing.report(state, viewer, row.key().1, viewer.open(stored), held, holds))
    }

    Cards { cards }
  })
}

fn show(caller: SignedIn<Text>, request: Request, wedding: Str, card: Str) -> CardReport {
  damage.read(request, state => {
    viewer = access.viewer_for(state, caller, wedding, :see_cards)
    row = error.found(state.cards.get(viewer.key(card)))
    held = erasing.held_keys(survey.findings(state, viewer))
    erasing.report(state, viewer, card, viewer.open(row), held, roll_call.holds(state, viewer))
  })
}

data WantedFiles is http.Query {
  stored: Bool? = none,
  from: Size = 0,
  limit: paging.PageSize = 100,
}

// `number` is the file's place in its card's listing, from 0.
data FileView { number: Int, name: Text, length: Int, sha256: Text, stored: Bool }
data FilePage { files: List<FileView>, next: Int? }
FilePage is Json { writes_null = true }

fn list_files(
  caller: SignedIn<Text>,
  request: Request,
  wedding: Str,
  card: Str,
  wanted: WantedFiles,
) -> FilePage {
  damage.read(request, state => {
    viewer = access.viewer_for(state, caller, wedding, :see_cards)
    row = error.found(state.cards.get(viewer.key(card)))
    files = viewer.open(row).files
    page = paging.page(files.size, wanted.from, wanted.limit, number => {
      file = files[number]
      stored = uploads.is_stored(state, viewer, file)
      if wanted.stored is some(is_wanted) and is_wanted != stored { return none }
      FileView { number, name: file.name, length: file.length, sha256: file.sha256, stored }
    })

    FilePage { files: page.items, next: page.next }
  })
}
