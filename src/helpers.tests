// What the tests of the running server share.
import codec
import json { Json }
import sha256
import time
import server/scenarios { Reply, TestClient, anonymous, as_user }
import ./main

pub fn with_server(scene: fn()) { scenarios.run(main.main, scene) }

pub fn sign_up(name: Str) -> TestClient {
  as_user(name).with_login(anonymous().post("/join", "name={name}&password={name}+password", :form))
}

// A wedding at `path`, with someone in each role.
pub data Crew { path: Text, lead: TestClient, photographer: TestClient, assistant: TestClient }

// The lead is called `name`, and the others' names begin with that.
pub fn new_crew(name: Str = "ann") -> Crew {
  lead = sign_up(name)
  id = lead.post("/weddings", json.object().put("name", "{name}'s wedding").finish()).text_at("id")
  crew = Crew {
    path: "/weddings/{id}",
    lead,
    photographer: sign_up("{name}_photographer"),
    assistant: sign_up("{name}_assistant"),
  }

  for role in ["photographer", "assistant"] {
    expect crew.set_role("{name}_{role}", role).status() == 200
  }

  crew
}

pub fn Crew.set_role(self, name: Str, role: Str) -> Reply {
  @lead.post("{@path}/crew", json.object().put("name", name).put("role", role).finish())
}

// A file on a card. It was shot `second` seconds into the wedding.
pub data Picture { name: Text, contents: Text, camera: Text = "R5-001", counter: Int, second: Int }

pub fn picture(counter: Int, second: Int) -> Picture {
  Picture {
    name: "IMG_{counter.zero_pad(4)}.JPG",
    contents: "frame {counter} at {second}",
    counter,
    second,
  }
}

// The frames from `first` to `last`, which were shot three seconds apart.
pub fn pictures(first: Int, last: Int, from_second: Int = 0) -> List<Picture> {
  List.filled_by(last - first + 1, i => picture(first + i, from_second + 3 * i))
}

// One camera's frames from `first` to `last`. Frame N is shot at second 3 × N.
pub fn from_camera(camera: Str, first: Int, last: Int) -> List<Picture> {
  pictures(first, last, 3 * first).map(file => {
    Picture { ..file, camera, contents: "{camera}'s {file.contents}" }
  })
}

pub fn r5(first: Int, last: Int) -> List<Picture> { from_camera("R5", first, last) }

// The RAW files of the same frames.
pub fn raw(files: [Picture]) -> List<Picture> {
  files.map(file => {
    Picture { ..file, name: file.name.replace("JPG", "CR3"), contents: "raw {file.contents}" }
  })
}

// What a failing card leaves of the files, or of just those with the counter `only`.
pub fn emptied(files: [Picture], only: Int? = none) -> List<Picture> {
  files.map(file => {
    if only is none or only == file.counter { Picture { ..file, contents: "" } } else { file }
  })
}

data SentShot { camera: Text, captured_at: Moment, counter: Int }
data SentFile { name: Text, length: Int, sha256: Text, shot: SentShot }
data SentCard is Json { label: Text, files: List<SentFile> }

pub fn listing(label: Str, files: [Picture]) -> Text {
  start = time.parse("2027-02-27T14:00:00Z") else panic("that's a time")
  sent = files.map(file => SentFile {
    name: file.name,
    length: file.contents.size,
    sha256: codec.hex(sha256.sha256(file.contents)),
    shot: SentShot {
      camera: file.camera,
      captured_at: start + file.second * 1s,
      counter: file.counter,
    },
  })

  json.encode(SentCard { label, files: sent })
}

// Returns the card's path.
pub fn Crew.list_card(self, label: Str, files: [Picture]) -> Text {
  id = @photographer.post("{@path}/cards", listing(label, files)).text_at("id")
  "{@path}/cards/{id}"
}

pub fn Crew.upload(self, card: Str, number: Int, contents: Str) -> Reply {
  @photographer.call_with_bytes("PUT", "{card}/files/{number}", contents)
}

// Lists a card and uploads all of its files, and returns its path.
pub fn Crew.store_card(self, label: Str, files: [Picture]) -> Text {
  card = @list_card(label, files)
  for number, file in files { expect @upload(card, number, file.contents).status() == 204 }
  card
}

pub fn Crew.withdraw(self, card: Str) { expect @lead.post("{card}/withdraw", "").status() == 204 }

pub fn Crew.correct(self, card: Str, label: Str) -> Reply {
  @lead.put("{card}/label", json.object().put("label", label).finish())
}

pub fn Crew.label(self, card: Str) -> Text { @assistant.get(card).text_at("label") }

pub fn Crew.is_safe(self, card: Str) -> Bool {
  @assistant.get(card).json_at("safe_to_erase") == "true"
}

// Whether the card waits for the lead. One that does is expected not to be safe.
pub fn Crew.waits(self, card: Str) -> Bool {
  report = @assistant.get(card)
  is_waiting = report.json_at("waiting_for_lead") == "true"
  if is_waiting { expect report.json_at("safe_to_erase") == "false" }
  is_waiting
}

// One of the numbers that sum up the first camera.
pub fn Crew.count(self, name: Str) -> Int {
  @lead.get("{@path}/cameras").int_at("cameras.0.{name}")
}

pub fn Crew.gaps(self, query: Str = "") -> Reply { @lead.get("{@path}/gaps{query}") }

// `before` and `after` are the counters at its ends.
pub fn Crew.expect_one_missing_card(self, before: Int, after: Int) {
  found = @gaps()
  expect found.int_at("gaps.size") == 1 and found.text_at("gaps.0.kind") == "missing_card"
  expect found.int_at("gaps.0.before.counter") == before
  expect found.int_at("gaps.0.after.counter") == after
  expect found.int_at("gaps.0.missing_frames") == after - before - 1
}

pub fn Crew.review(self, id: Str, verdict: Str) {
  body = json.object().put("verdict", verdict).finish()
  expect @lead.put("{@path}/gaps/{id}/review", body).status() == 200
}

pub fn Crew.review_first_gap(self, verdict: Str) { @review(@gaps().text_at("gaps.0.id"), verdict) }

// Marks the first gap as `searching`, and returns its id.
pub fn Crew.search(self) -> Text {
  id = @gaps().text_at("gaps.0.id")
  @review(id, "searching")
  id
}

pub data SentEntry { label: Text, holder: Text, camera: Text? }
data SentRoll is Json { cards: List<SentEntry> }

pub fn entry(label: Str, camera: Str?, holder: Str = "Bo") -> SentEntry {
  SentEntry { label, holder, camera }
}

pub fn Crew.enter(self, cards: [SentEntry]) -> Reply {
  @lead.post("{@path}/roll", json.encode(SentRoll { cards }))
}

pub fn Crew.roll(self) -> Reply { @assistant.get("{@path}/roll") }

pub fn Crew.statuses(self) -> List<Text> {
  roll = @roll()
  List.filled_by(roll.int_at("cards.size"), i => roll.text_at("cards.{i}.status"))
}

// The path of the entry at that place on the roll, from 0.
pub fn Crew.entry_path(self, place: Int) -> Text {
  "{@path}/roll/{@roll().text_at("cards.{place}.id")}"
}

pub fn Crew.give_verdict(self, place: Int, verdict: Str, note: Str = "") -> Reply {
  @lead.put(@entry_path(place), json.object().put("verdict", verdict).put("note", note).finish())
}

pub fn Crew.is_roll_complete(self) -> Bool { @roll().json_at("complete") == "true" }

pub type Damage = lost | cut_short | garbled

// The paths of the uploaded files on the server's disk.
pub fn upload_paths() -> List<Text> {
  scenarios.main_host().edit_disk(disk => {
    disk.files.keys().filter(path => path.contains("/blobs/") and not disk.files[path].is_empty())
  })
}

pub fn damage_file(path: Str, damage: Damage) {
  scenarios.main_host().edit_disk(disk => {
    bytes = copy disk.files[path]
    match damage {
      :lost => _ = disk.files.swap_remove(path)
      :cut_short => disk.files[path].truncate(bytes.size / 2)
      :garbled => disk.files[path] = bytes.map(byte => byte +% 1)
    }
  })
}

pub fn damage_uploads(damage: Damage) {
  for path in upload_paths() { damage_file(path, damage) }
}
