// The routes for the roll of the cards that went out.
import error
import json { Json }
import server/http { Request, Response, SignedIn }
import server/private_rows { Private }
import server/verbs { Verbs }
import ./access { Viewer }
import ./labels
import ./roll_call { Listing, Status }
import ./state { camera_name, CameraName, database, Entry, Excuse, Name, Note, RollVerdict, State }

const max_entries = 1_000

pub fn add_routes(edit router: http.Router<Text>) {
  router.with(http.Options { max_body: 32 << 20, cpu: 5s }, group => {
    group.write("POST /weddings/:wedding/roll", enter)
  })

  router.read("GET /weddings/:wedding/roll", show)
  router.write("PUT /weddings/:wedding/roll/:entry", give_verdict)
}

data EntryView { id: Text, label: Text, holder: Text, camera: Text?, status: Status, note: Text }
EntryView is Json { writes_null = true }

fn entry_view(id: Str, entry: Entry, listings: [Listing]) -> EntryView {
  status = roll_call.status(entry, listings)
  note = if status is :unused | :lost and entry.excuse is some(excuse) { excuse.note } else { "" }
  EntryView { id, label: entry.label, holder: entry.holder, camera: entry.camera, status, note }
}

data RollView is Json { cards: List<EntryView>, not_on_roll: List<Text>, complete: Bool }

fn view(state: State, viewer: Viewer) -> RollView {
  listings = roll_call.listings(state, viewer)
  views = roll_call.entries(state, viewer).map(((id, entry)) => entry_view(id, entry, listings))
  label_keys = Set.of(views.map(entry => labels.key(entry.label)))
  var not_on_roll = List<Text>()
  for one in listings {
    if one.is_current and not label_keys.has(one.label_key) { not_on_roll.push(one.label) }
  }

  complete = not views.is_empty() and not views.any(entry => entry.status.is_outstanding)
  RollView { cards: views, not_on_roll, complete }
}

fn show(caller: SignedIn<Text>, request: Request, wedding: Str) -> RollView {
  database.read(request, state => {
    view(state, access.viewer_for(state, caller, wedding, :see_cards))
  })
}

data NewEntry { label: Name, holder: Name, camera: CameraName? }

type NewEntries = List<NewEntry>
  where not it.is_empty() and has_different_labels(it),
    "must have one or more cards, with different labels"

fn has_different_labels(entries: [NewEntry]) -> Bool {
  Set.of(entries.map(entry => labels.key(entry.label))).size == entries.size
}

data NewCards is Json { cards: NewEntries }

fn enter(caller: SignedIn<Text>, request: Request, wedding: Str, new: NewCards) -> Response {
  database.write(request, caller, (state, tx) => {
    viewer = access.writer_for(state, tx, wedding, :manage)
    ids = Map.of(roll_call.entries(state, viewer), ((id, entry)) => {
      (labels.key(entry.label), id)
    })

    for NewEntry { label, holder, camera } in new.cards {
      id = ids.get(labels.key(label)) else tx.new_id()
      entry = Entry { label, holder, camera: camera.map(name => camera_name(name)) }
      state.roll.put(viewer.key(id), Private(wedding, entry))
      if state.roll.count_under(wedding) > max_entries {
        fail error.conflict("a roll can have {max_entries} cards", code: "over_quota")
      }
    }

    http.json_of(200, view(state, viewer))
  })
}

data NewVerdict is Json { verdict: RollVerdict, note: Note = "" }

fn give_verdict(
  caller: SignedIn<Text>,
  request: Request,
  wedding: Str,
  entry: Str,
  new: NewVerdict,
) -> Response {
  database.write(request, caller, (state, tx) => {
    viewer = access.writer_for(state, tx, wedding, :manage)
    row = error.found(state.roll.get(viewer.key(entry)))
    (saved, listings) = (viewer.open(row), roll_call.listings(state, viewer))
    if roll_call.status(saved, listings) is :handed_in | :wrong_camera {
      fail error.conflict("a card is listed under that label", code: "card_is_listed")
    }

    excuse = Excuse { id: tx.new_id(), verdict: new.verdict, note: new.note }
    excused = Entry { ..saved, excuse }
    state.roll.put(viewer.key(entry), Private(wedding, excused))
    http.json_of(200, entry_view(entry, excused, listings))
  })
}

// Call this when a card's label changes. A card has now had both labels since any verdict on them,
// which the stored listings won't always show.
pub fn end_verdicts(edit state: State, viewer: Viewer, old_label: Str, new_label: Str) {
  claim identical(state, State { ..old state, roll: state.roll })

  label_keys = [labels.key(old_label), labels.key(new_label)]
  for (id, entry) in roll_call.entries(state, viewer) {
    if entry.excuse is not none and label_keys.has(labels.key(entry.label)) {
      state.roll.put(viewer.key(id), Private(viewer.wedding(), Entry { ..entry, excuse: none }))
    }
  }
}
