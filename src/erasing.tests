import codec
import sha256
import tasks
import server/scenarios
import ./helpers { Picture, listing, new_crew, picture, pictures, with_server }

with scenarios

test "a card is safe to erase once its last file is stored" {
  with_server(() => {
    (crew, files) = (new_crew(), pictures(1, 3))
    card = crew.list_card("A1", files)
    for number, file in files {
      expect not crew.is_safe(card)
      expect crew.assistant.get(card).int_at("files_to_upload") == 3 - number
      expect crew.assistant.get("{card}/files?stored=false").int_at("files.0.number") == number
      expect crew.upload(card, number, file.contents).status() == 204
    }

    expect crew.is_safe(card)
    expect crew.assistant.get("{card}/files").int_at("files.size") == 3
    expect crew.assistant.get("{crew.path}/cards").json_at("cards.0.safe_to_erase") == "true"
  })
}

test "a mirrored card is safe once the other's files are stored, unless it has more" {
  with_server(() => {
    crew = new_crew()
    _ = crew.store_card("A1", pictures(1, 3))
    expect crew.is_safe(crew.list_card("B1", pictures(1, 3)))
    expect not crew.is_safe(crew.list_card("B2", pictures(1, 4)))
  })
}

test "a stored file doesn't count for one with only its name, or only its checksum" {
  with_server(() => {
    (crew, file) = (new_crew(), picture(1, 0))
    _ = crew.store_card("A1", [file])
    expect not crew.is_safe(crew.list_card("same name", [picture(1, 5)]))

    longer = listing("same checksum", [file]).replace(`"length":`, `"length":1`)
    id = crew.lead.post("{crew.path}/cards", longer).text_at("id")
    expect not crew.is_safe("{crew.path}/cards/{id}")
  })
}

test "a file stored for another wedding doesn't count" {
  with_server(() => {
    _ = new_crew("bo").store_card("A1", pictures(1, 1))
    crew = new_crew()
    expect not crew.is_safe(crew.list_card("A1", pictures(1, 1)))
  })
}

test "a checksum may be listed in capitals" {
  with_server(() => {
    (crew, file) = (new_crew(), picture(1, 0))
    checksum = codec.hex(sha256.sha256(file.contents))
    body = listing("A1", [file]).replace(checksum, checksum.upper_ascii())
    card = "{crew.path}/cards/{crew.lead.post("{crew.path}/cards", body).text_at("id")}"
    expect crew.upload(card, 0, file.contents).status() == 204 and crew.is_safe(card)
  })
}

test "the cards beside a suspected missing card wait until the lead settles the gap" {
  with_server(() => {
    crew = new_crew()
    elsewhere = crew.store_card("A0", pictures(1, 1))
    beside = [
      crew.store_card("A1", pictures(2, 3, 10)),
      crew.store_card("A1 mirror", pictures(2, 3, 10)),
      crew.store_card("A3", [picture(each(1, 500), 3_600)]),
    ]

    expect crew.is_safe(elsewhere) and not beside.any(card => crew.is_safe(card))
    expect crew.assistant.get("{crew.path}/cards").json_at("cards.1.waiting_for_lead") == "true"

    _ = crew.search()
    expect not beside.any(card => crew.is_safe(card))
    crew.review_first_gap(each("deleted", "lost", "false_alarm"))
    expect beside.all(card => crew.is_safe(card))
  })
}

test "finding the missing card frees the cards beside it" {
  with_server(() => {
    crew = new_crew()
    first = crew.store_card("A1", pictures(1, 1))
    _ = crew.list_card("A3", pictures(50, 50, 600))
    expect not crew.is_safe(first)
    _ = crew.list_card("A2", pictures(2, 49, 100))
    expect crew.is_safe(first)
  })
}

test "no review makes a card safe while one of its files isn't stored" {
  with_server(() => {
    crew = new_crew()
    card = crew.list_card("A1", [picture(1, 0), picture(500, 600)])
    crew.review_first_gap("lost")
    expect not crew.is_safe(card)
  })
}

// This runs many times, with a crash, a power loss or a disk fault at each write in turn.
test "whatever fails, a card that was called safe can be fetched in full" {
  with_server(() => {
    (crew, files) = (new_crew(), pictures(1, 2))
    card = crew.list_card("A1", files)
    (uploads, answer) = simulate(() => {
      replies = tasks.map_index(2, number => crew.upload(card, number, files[number].contents))
      (replies, crew.assistant.get(card))
    })

    scenarios.power_loss()
    scenarios.start([])
    was_safe = answer.end is :status(200) and answer.json_at("safe_to_erase") == "true"
    is_safe = crew.is_safe(card)
    for number, file in files {
      if was_safe or is_safe or uploads[number].end is :status(204) {
        expect crew.lead.get("{card}/files/{number}").body == file.contents
      }
    }

    // Sending the files again finishes the job.
    for number, file in files {
      expect crew.upload(card, number, file.contents).status() == 204
    }

    expect crew.is_safe(card)
  })
}
