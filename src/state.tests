// These tests break each rule in `State.rules` on purpose. The routes never do, so nothing else
// would notice if a rule were weakened or removed.

// Returns whether the rules let `user_id` make this edit to the wedding "w", whose crew are named
// after their roles.
fn is_allowed(user_id: Str, make_edit: fn(edit State)) -> Bool {
  var before = State {}
  before.weddings.insert("w", Private("w", Wedding { name: "Kim and Lee" }))
  for role in Role.all { before.crew.insert(("w", role.name), role) }
  before.cards.insert(("w", "c"), card("A1"))
  before.withdrawals.insert(("w", "c"), Private("w", Moment.epoch()))
  before.cards.insert(("w", "current"), card("A2"))
  before.corrections.insert(("w", 0), correction("A2"))
  before.roll.insert(("w", "e"), entry("A1"))
  store_file(edit before, "vows")
  before.damaged.insert(file_key("vows"), ())
  before.damaged.insert(file_key("cake"), ())
  var after = copy before, tx = saved_state.fake_tx(user_id, Moment.epoch())
  make_edit(edit after)
  saved_state.run_rules(before, after, edit tx)
  tx.broken_rule is none
}

fn card(label: Name) -> Private<Card> {
  Private("w", Card { label, listed_by: "lead", listed_at: Moment.epoch(), files: Frozen.of([]) })
}

fn correction(new_label: Name) -> Private<Correction> {
  Private("w", Correction { old_label: "A-2", new_label, is_shared: false })
}

fn entry(label: Name) -> Private<Entry> {
  Private("w", Entry { label, holder: "Bo", camera: none })
}

fn file(contents: Str) -> Private<File> { Private("w", attachments.fake_file(contents)) }

fn file_key(contents: Str) -> (Text, Text) { ("w", attachments.fake_file(contents).sha256) }

fn store_file(edit state: State, contents: Str) {
  state.files.put(file_key(contents), file(contents))
}

test "a wedding is never removed or replaced" {
  other = Wedding { name: "Max and Noor" }
  expect is_allowed("lead", state => state.weddings.put("x", Private("x", other)))
  expect not is_allowed("lead", state => state.weddings.put("w", Private("w", other)))
  expect not is_allowed("lead", state => state.weddings.remove("w"))
}

test "a wedding's one lead picks its crew" {
  expect is_allowed("lead", state => state.crew.put(("w", "bo"), :assistant))
  expect not is_allowed("photographer", state => state.crew.put(("w", "bo"), :assistant))
  expect not is_allowed("bo", state => state.crew.put(("w", "bo"), :assistant))
  expect not is_allowed("lead", state => state.crew.put(("w", "bo"), :lead))
  expect not is_allowed("lead", state => state.crew.remove(("w", "lead")))
}

test "a crew has at most 200 people" {
  size = each(200, 201)
  allowed =
    is_allowed("lead", state => for i in 3..size { state.crew.put(("w", "{i}"), :assistant) })

  expect allowed == (size == 200)
}

test "a listing is never removed, and only its label is edited" {
  key = ("w", each("c", "current"))
  expect not is_allowed("lead", state => state.cards.remove(key))

  same = Card { label: "B1", listed_by: "lead", listed_at: Moment.epoch(), files: Frozen.of([]) }
  listed = ListedFile { name: "a", length: 0, sha256: "0".repeat(64), shot: none }
  for edited in [
    Private("w", Card { ..same, listed_by: "photographer" }),
    Private("w", Card { ..same, listed_at: Moment.epoch() + 1s }),
    Private("w", Card { ..same, files: Frozen.of([listed]) }),
    Private("x", same),
  ] {
    expect not is_allowed("lead", state => state.cards.put(key, edited))
  }
}

test "only the lead corrects a label, and only a current card's" {
  (user, id) = (each("lead", "photographer", "assistant", "stranger"), each("c", "current"))
  allowed = is_allowed(user, state => state.cards.put(("w", id), card("B1")))
  expect allowed == (user == "lead" and id == "current")
}

test "no two current cards share a label" {
  expect not is_allowed("lead", state => state.cards.put(("w", "d"), card(" a2")))
  expect not is_allowed("lead", state => {
    for id in ["current", "d"] { state.cards.put(("w", id), card("B1")) }
  })

  // A card's own label and a withdrawn card's are free.
  label = each(" a2", "A1")
  expect is_allowed("lead", state => state.cards.put(("w", "current"), card(label)))
}

test "only the lead records a correction, for good" {
  (user, number) = (each("lead", "photographer", "assistant", "stranger"), each(0, 1))
  allowed = is_allowed(user, state => state.corrections.put(("w", number), correction("B1")))
  expect allowed == (user == "lead" and number == 1)
  expect not is_allowed(user, state => state.corrections.remove(("w", 0)))
}

test "only photographers list cards" {
  user = each("lead", "photographer", "assistant", "stranger")
  allowed = is_allowed(user, state => state.cards.put(("w", "d"), card("B1")))
  expect allowed == (user is "lead" | "photographer")
}

test "only the lead withdraws a card, for good" {
  user = each("lead", "photographer", "assistant", "stranger")
  allowed =
    is_allowed(user, state => state.withdrawals.put(("w", "d"), Private("w", Moment.epoch())))
  expect allowed == (user == "lead")
  expect not is_allowed(user, state => state.withdrawals.remove(("w", "c")))
}

test "a stored file only gives way to an exact copy" {
  expect is_allowed("lead", state => store_file(edit state, "vows"))
  expect not is_allowed("lead", state => state.files.put(file_key("vows"), file("cake")))
  expect not is_allowed("lead", state => state.files.put(file_key("kiss"), file("cake")))
  expect not is_allowed("lead", state => state.files.remove(file_key("vows")))
}

test "only photographers upload" {
  user = each("lead", "photographer", "assistant", "stranger")
  allowed = is_allowed(user, state => store_file(edit state, "cake"))
  expect allowed == (user is "lead" | "photographer")
}

test "only a new copy mends a damaged file" {
  expect not is_allowed("lead", state => state.damaged.remove(file_key("vows")))
  expect is_allowed("lead", state => {
    store_file(edit state, "cake")
    state.damaged.remove(file_key("cake"))
  })
}

test "only the lead sets up a camera" {
  user = each("lead", "photographer", "assistant", "stranger")
  allowed = is_allowed(user, state => state.last_counters.put(("w", "R5"), Private("w", 999)))
  expect allowed == (user == "lead")
}

fn review() -> Private<Review> {
  Private("w", Review { verdict: :lost, note: "", reviewed_at: Moment.epoch() })
}

test "only the lead reviews a gap" {
  user = each("lead", "photographer", "assistant", "stranger")
  expect is_allowed(user, state => state.reviews.put(("w", "g"), review())) == (user == "lead")
}

test "a wedding has no more reviews than it may have files" {
  count = each(200_000, 200_001)
  allowed =
    is_allowed("lead", state => for i in 0..count { state.reviews.put(("w", "{i}"), review()) })
  expect allowed == (count == 200_000)
}

test "only the lead changes the roll, and no entry is removed" {
  (user, id) = (each("lead", "photographer", "assistant", "stranger"), each("e", "new"))
  expect is_allowed(user, state => state.roll.put(("w", id), entry("B1"))) == (user == "lead")
  expect not is_allowed(user, state => state.roll.remove(("w", "e")))
}
