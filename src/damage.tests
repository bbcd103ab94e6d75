import tasks
import server/scenarios { power_loss, set_disk_fault, start, TestClient, wait }
import ./helpers {
  Crew, Damage, damage_file, damage_uploads, new_crew, picture, Picture, pictures, upload_paths,
  with_server,
}

with scenarios

// Expects every route to tell an assistant that the card lacks just the files with these numbers.
fn expect_to_upload(crew: Crew, card: Str, numbers: [Int]) {
  report = crew.assistant.get(card)
  expect report.int_at("files_to_upload") == numbers.size
  expect report.json_at("safe_to_erase") == "{numbers.is_empty()}"
  expect crew.assistant.get("{crew.path}/cards").body.contains(report.body)

  page = crew.assistant.get("{card}/files?stored=false")
  expect List.filled_by(page.int_at("files.size"), i => page.int_at("files.{i}.number")) == numbers
}

fn large_picture(size: Size) -> Picture { Picture { ..picture(1, 0), contents: "x".repeat(size) } }

// Changes one bit in the middle of the only upload.
fn flip_bit() {
  [path] = upload_paths() else panic("there's one upload")
  scenarios.main_host().edit_disk(disk => {
    middle = disk.files[path].size / 2
    disk.files[path][middle] ^= 1
  })
}

// Asks for a file on the connection "fetch", and doesn't read it. The server stalls after 64 KB.
fn begin_fetch(client: TestClient, path: Str) {
  headers = client.headers.map(((name, value)) => "{name}: {value}\r\n").join("")
  request = "GET {path} HTTP/1.1\r\nhost: 127.0.0.1\r\n{headers}\r\n"
  _ = scenarios.write_bytes_until("fetch", request, 0s, _ => true)
  wait(1s)
}

test "a picture that fails to come back isn't stored, on any card, until it's sent again" {
  with_server(() => {
    (crew, files) = (new_crew(), pictures(1, 2))
    cards = [crew.list_card("A1", files), crew.list_card("A2", files)]
    expect crew.upload(cards[0], 0, files[0].contents).status() == 204
    damage_uploads(each(Damage.all))
    expect crew.upload(cards[0], 1, files[1].contents).status() == 204

    expect crew.photographer.get("{cards[0]}/files/0").status() == 503
    for card in cards { expect_to_upload(crew, card, [0]) }
    power_loss()
    start([])
    for card in cards { expect_to_upload(crew, card, [0]) }
    expect crew.photographer.get("{cards[0]}/files/1").body == files[1].contents

    expect crew.upload(cards[1], 0, files[0].contents.upper_ascii()).status() == 422
    for card in cards { expect_to_upload(crew, card, [0]) }
    expect crew.upload(cards[1], 0, files[0].contents).status() == 204
    for card in cards { expect_to_upload(crew, card, []) }
    expect crew.photographer.get("{cards[0]}/files/0").body == files[0].contents
  })
}

test "a copy whose fetch broke off is kept, but doesn't count even once it comes back" {
  with_server(() => {
    (crew, file) = (new_crew(), large_picture(9_000_000))
    card = crew.store_card("A1", [file])
    flip_bit()
    expect crew.photographer.get("{card}/files/0").end is :truncated
    expect_to_upload(crew, card, [0])

    flip_bit()
    expect crew.photographer.get("{card}/files/0").body == file.contents
    expect_to_upload(crew, card, [0])
    expect crew.upload(card, 0, file.contents).status() == 204
    expect_to_upload(crew, card, [])
  })
}

test "a caller who hangs up or is refused changes nothing" {
  with_server(() => {
    crew = new_crew()
    card = crew.store_card("A1", [large_picture(50_000_000)])
    begin_fetch(crew.photographer, "{card}/files/0")
    scenarios.close("fetch")
    expect crew.assistant.get("{card}/files/0").status() == 403
    expect crew.lead.with_header("if-match", `"another"`).get("{card}/files/0").status() == 412

    wait(1m)
    expect_to_upload(crew, card, [])
  })
}

test "a caller may hang up at any moment" {
  with_server(() => {
    crew = new_crew()
    card = crew.store_card("A1", [large_picture(200_000)])
    _ = simulate(only: [:cancel, :slow], () => crew.lead.get("{card}/files/0"))

    wait(1m)
    expect_to_upload(crew, card, [])
  })
}

type Interruption = stops_reading | logs_out | leaves_crew | shutdown

test "a fetch that's cut off for any reason but the disk changes nothing" {
  with_server(() => {
    crew = new_crew()
    card = crew.store_card("A1", [large_picture(1_000_000)])
    begin_fetch(crew.photographer, "{card}/files/0")
    match each(Interruption.all) {
      :stops_reading => {}
      :logs_out => expect crew.photographer.post("/logout", "").status() == 204
      :leaves_crew => expect crew.set_role("ann_photographer", "assistant").status() == 200
      :shutdown => {
        scenarios.send_sigterm()
        start([])
      }
    }

    wait(2m)
    expect_to_upload(crew, card, [])
  })
}

// Reads the rest of what `begin_fetch` asked for, and expects it to break off short of `size`.
fn expect_fetch_breaks(size: Size) {
  reply = scenarios.write_bytes("fetch", "", 10s)
  expect reply.bytes().starts_with("HTTP/1.1 200") and reply.bytes().size < size
}

test "a failed fetch doesn't count against a copy that was uploaded after it began" {
  with_server(() => {
    (crew, file) = (new_crew(), large_picture(1_000_000))
    card = crew.store_card("A1", [file])
    flip_bit()
    begin_fetch(crew.photographer, "{card}/files/0")
    expect crew.upload(card, 0, file.contents).status() == 204

    expect_fetch_breaks(file.contents.size)
    expect_to_upload(crew, card, [])
  })
}

test "a failed fetch counts though its caller has lost the right to fetch since it began" {
  with_server(() => {
    (crew, file) = (new_crew(), large_picture(1_000_000))
    card = crew.store_card("A1", [file])
    flip_bit()
    begin_fetch(crew.photographer, "{card}/files/0")
    expect crew.set_role("ann_photographer", "assistant").status() == 200
    expect crew.photographer.post("/logout", "").status() == 204

    expect_fetch_breaks(file.contents.size)
    expect_to_upload(crew, card, [0])
  })
}

test "a failed fetch counts while the disk can't save it, and is saved once the disk can" {
  with_server(() => {
    crew = new_crew()
    card = crew.store_card("A1", pictures(1, 2))
    damage_uploads(:lost)
    set_disk_fault(each(:full, :error))
    for number in 0..2 {
      expect crew.lead.get("{card}/files/{number}").status() == 503
    }

    expect_to_upload(crew, card, [0, 1])

    set_disk_fault(:ok)
    wait(10s)
    power_loss()
    start([])
    expect_to_upload(crew, card, [0, 1])
  })
}

test "a failed fetch in one wedding doesn't count in another" {
  with_server(() => {
    (crew, other, files) = (new_crew(), new_crew("bo"), pictures(1, 1))
    card = crew.store_card("A1", files)
    damage_uploads(:lost)
    others_card = other.store_card("A1", files)
    expect crew.lead.get("{card}/files/0").status() == 503
    expect_to_upload(other, others_card, [])
  })
}

test "HEAD gives a stored file's length" {
  with_server(() => {
    crew = new_crew()
    card = crew.store_card("A1", [large_picture(1_000)])
    expect crew.lead.call("HEAD", "{card}/files/0", "").header("content-length") == "1000"
  })
}

type Slot = Int where 0 <= it <= 1

type Step =
  | fetch(card: Slot, file: Slot)
  | send(card: Slot, file: Slot)
  | send_wrong(file: Slot)
  | damage(file: Slot, kind: Damage)
  | deny_reading(file: Slot)
  | allow_reading
  | lose_power

type Steps = List<Step> where it.size <= 12

// Uploads a file, and returns the path of its new copy.
fn send_copy(crew: Crew, card: Str, number: Int, file: Picture) -> Text {
  earlier = upload_paths()
  expect crew.upload(card, number, file.contents).status() == 204
  upload_paths().first_where(path => not earlier.has(path)) else panic("an upload makes a file")
}

test "a card lacks just the files that have failed to come back since they were last sent" (
  steps: Steps,
) {
  with_server(() => {
    (crew, files) = (new_crew(), pictures(1, 2))
    cards = [crew.list_card("A1", files), crew.list_card("mirror", files)]
    var paths = List<Text>(), has_failed = [false, false]
    for number, file in files { paths.push(send_copy(crew, cards[0], number, file)) }

    for step in steps {
      match step {
        :fetch(card, number) => {
          reply = crew.photographer.get("{cards[card]}/files/{number}")
          if reply.body != files[number].contents { has_failed[number] = true }
        }
        :send(card, number) => {
          paths[number] = send_copy(crew, cards[card], number, files[number])
          has_failed[number] = false
        }
        :send_wrong(number) => expect crew.upload(cards[0], number, "wrong").status() == 422
        :damage(number, kind) => if upload_paths().has(paths[number]) {
          damage_file(paths[number], kind)
        }
        :deny_reading(number) => {
          scenarios.main_host().edit_disk(disk => disk.denied.push(paths[number]))
        }
        :allow_reading => scenarios.main_host().edit_disk(disk => disk.denied.clear())
        :lose_power => {
          power_loss()
          start([])
        }
      }

      for card in cards {
        expect_to_upload(crew, card, [0, 1].filter(number => has_failed[number]))
      }
    }
  })
}

test "in any order of two failing fetches and an upload, the new copy counts" {
  with_server(() => {
    (crew, file) = (new_crew(), picture(1, 0))
    card = crew.store_card("A1", [file])
    damage_uploads(:lost)
    _ = simulate(only: [], () => tasks.map_index(3, i => {
      if i == 1 { crew.upload(card, 0, file.contents) } else { crew.lead.get("{card}/files/0") }
    }))

    expect_to_upload(crew, card, [])
    expect crew.lead.get("{card}/files/0").body == file.contents
  })
}

// This runs many times, with a disk fault at each read and write in turn.
test "whatever the disk does, a card is safe just if its picture came back, and keeps its copy" {
  with_server(() => {
    (crew, file) = (new_crew(), large_picture(200_000))
    card = crew.store_card("A1", [file])
    reply = simulate(only: [:error], () => crew.lead.get("{card}/files/0"))

    expect_to_upload(crew, card, if reply.body == file.contents { [] } else { [0] })
    expect crew.lead.get("{card}/files/0").body == file.contents
  })
}

// This runs many times, with a crash, a power loss or a disk fault at each write in turn.
test "whatever fails, a card isn't safe after a failed fetch unless a new copy is stored" {
  with_server(() => {
    (crew, file) = (new_crew(), picture(1, 0))
    card = crew.store_card("A1", [file])
    damage_uploads(:lost)
    ((reply, took), _) = simulate(
      () => tasks.all(
        () => {
          began = Clock.monotonic()
          (crew.lead.get("{card}/files/0"), Clock.monotonic() - began)
        },
        () => crew.upload(card, 0, file.contents),
      )
    )

    power_loss()
    start([])

    // After 5 s the server replies anyway. A disk that took no write until a crash has no record.
    if reply.end is :status(503) and took < 5s and crew.is_safe(card) {
      expect crew.lead.get("{card}/files/0").body == file.contents
    }
  })
}

test "a fetch breaks off only once its failure is saved" {
  with_server(() => {
    crew = new_crew()
    card = crew.store_card("A1", [large_picture(1_000_000)])
    flip_bit()
    set_disk_fault(:slow(2s))
    expect crew.lead.get("{card}/files/0").end is :truncated
    power_loss()
    set_disk_fault(:ok)
    start([])
    expect_to_upload(crew, card, [0])
  })
}
