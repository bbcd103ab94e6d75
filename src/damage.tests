import server/scenarios { power_loss, start, TestClient, wait }
import ./helpers {
  Crew, Damage, damage_uploads, new_crew, picture, Picture, pictures, upload_paths, with_server,
}

with scenarios

// Expects every route to tell an assistant that the card lacks just the files with these numbers.
fn expect_to_upload(crew: Crew, card: Str, numbers: [Int]) {
  report = crew.assistant.get(card)
  expect report.int_at("files_to_upload") == numbers.size
  expect report.json_at("safe_to_erase") == "{numbers.is_empty()}"
  expect crew.assistant.get("{crew.path}/cards").body.contains(report.body)

  page = crew.assistant.get("{card}/files?stored=false")
  expect List.filled_by(page.int_at("files.size"), i => page.int_at("files.{i}.number")) == numbers
}

fn large_picture(size: Size) -> Picture { Picture { ..picture(1, 0), contents: "x".repeat(size) } }

// Changes one bit in the middle of the only upload.
fn flip_bit() {
  [path] = upload_paths() else panic("there's one upload")
  scenarios.main_host().edit_disk(disk => {
    middle = disk.files[path].size / 2
    disk.files[path][middle] ^= 1
  })
}

// Asks for a file on the connection "fetch", and doesn't read it. The server stalls after 64 KB.
fn begin_fetch(client: TestClient, path: Str) {
  headers = client.headers.map(((name, value)) => "{name}: {value}\r\n").join("")
  request = "GET {path} HTTP/1.1\r\nhost: 127.0.0.1\r\n{headers}\r\n"
  _ = scenarios.write_bytes_until("fetch", request, 0s, _ => true)
  wait(1s)
}

test "a picture that fails to come back isn't stored, on any card, until it's sent again" {
  with_server(() => {
    (crew, files) = (new_crew(), pictures(1, 2))
    cards = [crew.list_card("A1", files), crew.list_card("A2", files)]
    expect crew.upload(cards[0], 0, files[0].contents).status() == 204
    damage_uploads(each(Damage.all))
    expect crew.upload(cards[0], 1, files[1].contents).status() == 204

    expect crew.photographer.get("{cards[0]}/files/0").status() == 503
    for card in cards { expect_to_upload(crew, card, [0]) }
    power_loss()
    start([])
    for card in cards { expect_to_upload(crew, card, [0]) }
    expect crew.photographer.get("{cards[0]}/files/1").body == files[1].contents

    expect crew.upload(cards[1], 0, files[0].contents.upper_ascii()).status() == 422
    for card in cards { expect_to_upload(crew, card, [0]) }
    expect crew.upload(cards[1], 0, files[0].contents).status() == 204
    for card in cards { expect_to_upload(crew, card, []) }
    expect crew.photographer.get("{cards[0]}/files/0").body == files[0].contents
  })
}

test "a copy whose fetch broke off is kept, but doesn't count even once it comes back" {
  with_server(() => {
    (crew, file) = (new_crew(), large_picture(9_000_000))
    card = crew.store_card("A1", [file])
    flip_bit()
    expect crew.photographer.get("{card}/files/0").end is :truncated
    expect_to_upload(crew, card, [0])

    flip_bit()
    expect crew.photographer.get("{card}/files/0").body == file.contents
    expect_to_upload(crew, card, [0])
    expect crew.upload(card, 0, file.contents).status() == 204
    expect_to_upload(crew, card, [])
  })
}

test "a caller who hangs up or is refused changes nothing" {
  with_server(() => {
    crew = new_crew()
    card = crew.store_card("A1", [large_picture(50_000_000)])
    begin_fetch(crew.photographer, "{card}/files/0")
    scenarios.close("fetch")
    expect crew.assistant.get("{card}/files/0").status() == 403
    expect crew.lead.with_header("if-match", `"another"`).get("{card}/files/0").status() == 412

    wait(1m)
    expect_to_upload(crew, card, [])
  })
}
