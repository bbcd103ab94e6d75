// Tries the built server on real sockets and files, with a large upload and the largest weddings
// that the limits allow. It's run in an empty folder, with the program's path in PROGRAM, a free
// port in PORT, and its address in URL.
import codec
import exec
import io
import json { Json }
import settings
import sha256
import web

data Joined is Json { token: Text }
data Made is Json { id: Text }
data Shot { camera: Text, captured_at: Moment, counter: Int }
data File { name: Text, length: Int, sha256: Text, shot: Shot? }
data Listing is Json { label: Text, files: List<File> }
data NewLabel is Json { label: Text }

data Card is Json {
  label: Text,
  files_to_upload: Int,
  waiting_for_lead: Bool,
  waiting_for_cards: Int,
  safe_to_erase: Bool,
}

data Cards is Json { cards: List<Card> }
data Gaps is Json { gaps: List<Made> }
data NewEntry { label: Text, holder: Text, camera: Text }
data NewEntries is Json { cards: List<NewEntry> }
data Entry { id: Text, holder: Text, status: Text }
data Roll is Json { cards: List<Entry> }

// Starts the server, and waits until it says that it's ready.
fn start() -> exec.Child {
  program = settings.program("PROGRAM") else panic("PROGRAM isn't set")
  options = exec.Start { output: :pipe, error: :inherit, overrides: exec.any_environment() }
  :started(server) = exec.start(program, options) else panic("the server didn't start")
  if Exec.stream(server, :output)?.next() is none { panic("the server didn't start") }
  server
}

fn kill_and_restart(edit server: exec.Child) {
  _ = exec.stop(server, :kill, 0s)
  server = start()
}

fn new_wedding(api: web.Client) -> Text {
  api.post_json<Made>("/weddings", `{"name":"Kim and Lee"}`).id
}

fn list_card(api: web.Client, wedding: Str, listing: Listing) -> Text {
  api.post_json<Made>("/weddings/{wedding}/cards", json.encode(listing)).id
}

// Stores a file of 100 MiB, and then loses it from the disk.
fn try_large_file(api: web.Client, edit server: exec.Child) {
  wedding = new_wedding(api)
  raw = List.filled_by(100 << 20, i => u8(i % 251))
  file = File { name: "A.CR3", length: raw.size, sha256: codec.hex(sha256.sha256(raw)), shot: none }
  card = list_card(api, wedding, Listing { label: "A1", files: [file] })
  upload = web.Request { method: "PUT", body: :bytes("application/octet-stream", raw) }
  _ = api.request("/weddings/{wedding}/cards/{card}/files/0", upload)

  // The file is really on the disk.
  kill_and_restart(edit server)
  if not api.get_json<Card>("/weddings/{wedding}/cards/{card}").safe_to_erase {
    panic("the card isn't safe to erase")
  }

  fetch = web.Request { max_body: raw.size }
  if api.request("/weddings/{wedding}/cards/{card}/files/0", fetch).body != raw {
    panic("the file came back changed")
  }

  // Once it has failed to come back, even a kill doesn't make its card safe.
  for name in io.list_names("data/blobs") {
    if not name.starts_with("-") { io.remove("data/blobs/{name}") }
  }

  _ = api.request("/weddings/{wedding}/cards/{card}/files/0", fetch) catch _ {}
  kill_and_restart(edit server)
  if api.get_json<Card>("/weddings/{wedding}/cards/{card}").safe_to_erase {
    panic("the card is safe to erase, though its file is lost")
  }
}

// A wedding of 200,000 files. `cards` has its cards' ids.
data Largest { id: Text, cards: List<Text>, camera_count: Int }

// Its files have the longest names, and a gap after nearly every one. The counter moves by `step`,
// and one that keeps falling is the most work to put in order.
fn list_largest_wedding(api: web.Client, card_count: Int, camera_count: Int, step: Int) -> Largest {
  (wedding, files_each) = (new_wedding(api), 200_000 / card_count)
  began = Clock.monotonic()
  var ids = List<Text>()
  for card in 0..card_count {
    files = List.filled_by(files_each, i => {
      n = card * files_each + i
      shot = Shot {
        camera: (n % camera_count).zero_pad(200),
        captured_at: Moment.epoch() + n * 1s,
        counter: (step * n).floor_mod(9_999) + 1,
      }

      File { name: n.zero_pad(255), length: 256 << 30, sha256: n.zero_pad(64), shot }
    })

    ids.push(list_card(api, wedding, Listing { label: card.zero_pad(200), files }))
  }

  Console.print("{card_count} cards, {camera_count} cameras: {Clock.monotonic() - began} to list")
  Largest { id: wedding, cards: ids, camera_count }
}

fn try_cameras_and_gaps(api: web.Client, largest: Largest) {
  (wedding, camera_count) = (largest.id, largest.camera_count)
  began = Clock.monotonic()
  cards = api.get_json<Cards>("/weddings/{wedding}/cards").cards
  if cards.sum(card => card.files_to_upload) != 200_000 { panic("files went uncounted") }

  camera = 0.zero_pad(200)
  _ = api.get("/weddings/{wedding}/cameras?limit=1000")
  _ = api.get("/weddings/{wedding}/cameras/{camera}/frames?limit=1000")
  setting = web.Request { method: "PUT", body: :json(`{"last_counter":9999}`) }
  _ = api.request("/weddings/{wedding}/cameras/{camera}", setting)

  gaps = api.get_json<Gaps>("/weddings/{wedding}/gaps?limit=1000").gaps
  if gaps.size != if camera_count == 1 { 1_000 } else { 0 } { panic("the gaps are wrong") }
  if gaps.last() is some(gap) {
    review = web.Request { method: "PUT", body: :json(`{"verdict":"deleted"}`) }
    _ = api.request("/weddings/{wedding}/gaps/{gap.id}/review", review)
  }

  Console.print("  and {Clock.monotonic() - began} for the other routes")
}

// Enters a full roll of cards that aren't in, each from one of the last cameras to be listed.
fn try_outstanding_roll(api: web.Client, largest: Largest) {
  (wedding, card_count, camera_count) = (largest.id, largest.cards.size, largest.camera_count)
  entries = List.filled_by(1_000, i => NewEntry {
    label: (1_000 + i).zero_pad(200),
    holder: i.zero_pad(200),
    camera: (camera_count - 1 - i % camera_count).zero_pad(200),
  })

  began = Clock.monotonic()
  verdict = web.Request { method: "PUT", body: :json(`{"verdict":"lost"}`) }
  _ = api.request("/weddings/{wedding}/roll/{enter(api, wedding, entries).cards[0].id}", verdict)
  _ = api.get("/weddings/{wedding}/roll")
  held = api.get_json<Cards>("/weddings/{wedding}/cards").cards
  if held.sum(card => card.waiting_for_cards)
      != 999 * if camera_count == 1 { card_count } else { 1 } {
    panic("the wrong cards are held")
  }

  Console.print("  and {Clock.monotonic() - began} for the roll, and the cards that it holds")
}

// Corrects each of the first four cards twice.
fn try_corrections(api: web.Client, largest: Largest) {
  (wedding, ids) = (largest.id, largest.cards)
  var slowest = 0s
  for prefix in ["x", "y"] {
    for card, id in ids[..4] {
      body = json.encode(NewLabel { label: prefix + card.zero_pad(199) })
      began = Clock.monotonic()
      request = web.Request { method: "PUT", body: :json(body) }
      status = api.send("/weddings/{wedding}/cards/{id}/label", request).status()
      if status != 204 { panic("a correction got {status}") }
      slowest = max(slowest, Clock.monotonic() - began)
    }
  }

  if slowest > 2s { panic("a correction took {slowest}") }
  labels = api.get_json<Cards>("/weddings/{wedding}/cards").cards.map(card => card.label)
  if labels.size != ids.size or labels[..4] != List.filled_by(4, card => "y{card.zero_pad(199)}") {
    panic("the labels are wrong")
  }

  Console.print("  and {slowest} for the slowest correction")
}

fn enter(api: web.Client, wedding: Str, cards: [NewEntry]) -> Roll {
  api.post_json<Roll>("/weddings/{wedding}/roll", json.encode(NewEntries { cards }))
}

fn get_promptly<T: Json + Owned>(api: web.Client, wedding: Str, route: Str) -> T {
  began = Clock.monotonic()
  reply = api.get_json<T>("/weddings/{wedding}/{route}")
  took = Clock.monotonic() - began
  if took > 2s { panic("GET /{route} took {took}") }
  Console.print("  {took} for GET /{route}")
  reply
}

// Enters 1,000 cards, each in its own camera, and lists all but the last.
fn try_full_roll(api: web.Client) {
  wedding = new_wedding(api)
  entries = List.filled_by(1_001, i => NewEntry { label: "C{i}", holder: "Bo", camera: "R{i}" })
  _ = enter(api, wedding, entries[..1_000])
  for card, entry in entries[..999] {
    files = List.filled_by(200, i => {
      shot = Shot { camera: entry.camera, captured_at: Moment.epoch() + 3 * i * 1s, counter: i + 1 }
      File { name: "{i}.JPG", length: 1, sha256: (200 * card + i).zero_pad(64), shot }
    })

    _ = list_card(api, wedding, Listing { label: entry.label, files })
  }

  Console.print("1000 entries, with one card out:")
  cards = get_promptly<Cards>(api, wedding, "cards").cards
  if cards.count(card => card.waiting_for_cards == 1) != 999 { panic("the wrong cards are held") }
  roll = get_promptly<Roll>(api, wedding, "roll")
  if roll.cards.find_where(entry => entry.status != "in") != 999 { panic("the wrong card is out") }

  _ = enter(api, wedding, [entries[0]])
  one_more = NewEntries { cards: [NewEntry { ..entries[0], holder: "Cy" }, entries[1_000]] }
  request = web.Request { method: "POST", body: :json(json.encode(one_more)) }
  if api.send("/weddings/{wedding}/roll", request).status() != 409 {
    panic("the entry past 1,000 wasn't refused")
  }

  if api.get_json<Roll>("/weddings/{wedding}/roll") != roll { panic("a refusal changed the roll") }
}

// Searches for 150,000 frames, which then turn up as empty files. One of their cards is withdrawn,
// and listed again with the last file that the wedding has room for.
fn try_largest_search(api: web.Client) {
  wedding = new_wedding(api)
  _ = list_card(api, wedding, Listing { label: "first", files: run_of(1, 49_998, length: 1) })
  _ = list_card(api, wedding, Listing { label: "last", files: run_of(199_999, 1, length: 1) })
  gap = api.get_json<Gaps>("/weddings/{wedding}/gaps").gaps[0]
  review = web.Request { method: "PUT", body: :json(`{"verdict":"searching"}`) }
  _ = api.request("/weddings/{wedding}/gaps/{gap.id}/review", review)

  var ids = List<Text>()
  for card in 0..3 {
    files = run_of(49_999 + 50_000 * card, 50_000, length: 0)
    ids.push(list_card(api, wedding, Listing { label: "F{card}", files }))
  }

  _ = api.request("/weddings/{wedding}/cards/{ids[1]}/withdraw", web.Request { method: "POST" })
  _ = list_card(api, wedding, Listing { label: "f1", files: run_of(1, 1, length: 1) })

  Console.print("A search of 150000 empty files:")
  if get_promptly<Cards>(api, wedding, "cards").cards.count(card => card.waiting_for_lead) != 5 {
    panic("the search let go of a card")
  }
}

fn run_of(first: Int, count: Int, length: Int) -> List<File> {
  List.filled_by(count, i => {
    counter = first + i
    shot = Shot { camera: "R5", captured_at: Moment.epoch() + counter * 1s, counter }
    File { name: "{counter}.JPG", length, sha256: (length * counter).zero_pad(64), shot }
  })
}

fn main() {
  url = settings.url("URL") else panic("URL isn't set")
  var api = web.Client { site: web.site(url), timeout: 2m }, server = start()
  token = api.post_json<Joined>("/join", `{"name":"ann","password":"a long password"}`).token
  api.auth = web.bearer_from_secret(copy token, url)

  try_large_file(api, edit server)
  for (card_count, camera_count, step) in [(4, 1, 2), (4, 1, -2), (1_000, 200_000, 2)] {
    largest = list_largest_wedding(api, card_count, camera_count, step)
    try_cameras_and_gaps(api, largest)
    try_outstanding_roll(api, largest)
    try_corrections(api, largest)
  }

  try_full_roll(api)
  try_largest_search(api)
  if exec.stop(server, :term, 30s) is not :exited(0) { panic("the server didn't stop cleanly") }
}
