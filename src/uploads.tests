import tasks
import server/scenarios { power_loss, start }
import ./helpers { Damage, damage_uploads, new_crew, picture, Picture, pictures, with_server }

with scenarios

test "an uploaded file outlasts a power failure, and only photographers can fetch it" {
  with_server(() => {
    (crew, file) = (new_crew(), picture(1, 0))
    card = crew.list_card("A1", [file])
    expect crew.lead.get("{card}/files/0").status() == 404
    expect crew.assistant.call_with_bytes("PUT", "{card}/files/0", file.contents).status() == 403
    expect crew.upload(card, 0, file.contents).status() == 204

    power_loss()
    start([])
    expect crew.lead.get("{card}/files/0").body == file.contents
    expect crew.assistant.get("{card}/files/0").status() == 403
  })
}

test "a file that isn't the listed one is refused, and replaces nothing" {
  with_server(() => {
    (crew, file) = (new_crew(), Picture { ..picture(1, 0), contents: "the kiss" })
    card = crew.list_card("A1", [file])
    is_stored = each(false, true)
    if is_stored { expect crew.upload(card, 0, "the kiss").status() == 204 }

    expect crew.upload(card, 0, "the miss").status() == 422
    expect crew.upload(card, 0, "the k").status() == 422
    expect crew.upload(card, 0, "the kiss!").status() == 413
    for number in [-1, 1] { expect crew.upload(card, number, "the kiss").status() == 404 }

    reply = crew.lead.get("{card}/files/0")
    expect if is_stored { reply.body == "the kiss" } else { reply.status() == 404 }
  })
}

test "sending a file again brings back a stored copy that the disk has lost" {
  with_server(() => {
    (crew, file) = (new_crew(), picture(1, 0))
    card = crew.store_card("A1", [file])
    damage_uploads(:lost)
    expect crew.lead.get("{card}/files/0").status() == 503

    expect crew.upload(card, 0, file.contents).status() == 204
    expect crew.lead.get("{card}/files/0").body == file.contents
  })
}

type Slot = Int where 0 <= it <= 1
type Step = send(card: Slot, file: Slot) | send_wrong(file: Slot) | damage(Damage) | lose_power
type Steps = List<Step> where it.size <= 10

test "a file that was accepted can be fetched, whatever happened before it was sent" (
  steps: Steps,
) {
  with_server(() => {
    (crew, files) = (new_crew(), pictures(1, 2))
    cards = [crew.store_card("A1", files), crew.list_card("mirror", files)]
    var is_whole = [true, true]
    for step in steps {
      match step {
        :send(card, number) => {
          expect crew.upload(cards[card], number, files[number].contents).status() == 204
          is_whole[number] = true
        }
        :send_wrong(number) => expect crew.upload(cards[0], number, "wrong").status() == 422
        :damage(damage) => {
          damage_uploads(damage)
          is_whole = [false, false]
        }
        :lose_power => {
          power_loss()
          start([])
        }
      }

      // A damaged file may be refused, but it's never passed off as the picture.
      for number, file in files {
        reply = crew.lead.get("{cards[1]}/files/{number}")
        if is_whole[number] or reply.status() != 503 { expect reply.body == file.contents }
      }
    }
  })
}

// This runs many times, with a crash, a power loss or a disk fault at each write in turn.
test "whatever fails while a file is sent again, one copy of it is left" {
  with_server(() => {
    (crew, file) = (new_crew(), picture(1, 0))
    card = crew.store_card("A1", [file])
    _ = simulate(() => crew.upload(card, 0, file.contents))

    power_loss()
    start([])
    expect crew.lead.get("{card}/files/0").body == file.contents
  })
}

test "different pictures with the same name are all kept" {
  with_server(() => {
    (crew, vows, cake, dance) = (new_crew(), picture(1, 0), picture(1, 600), picture(1, 900))
    expect vows.name == cake.name and cake.name == dance.name
    (first, second) = (crew.store_card("A1", [vows, cake]), crew.store_card("A2", [dance]))
    expect crew.lead.get("{first}/files/0").body == vows.contents
    expect crew.lead.get("{first}/files/1").body == cake.contents
    expect crew.lead.get("{second}/files/0").body == dance.contents
  })
}

test "an empty file, or one with an odd name, can be stored and fetched" {
  with_server(() => {
    crew = new_crew()
    for i, name in ["DCIM/", "../..", "a\"\r\nb: é"] {
      card = crew.store_card("{i}", [Picture { ..picture(1, 0), name, contents: "" }])
      expect crew.lead.get("{card}/files/0").status() == 200
    }
  })
}

test "mirrored cards that are uploaded at once share one stored file" {
  with_server(() => {
    (crew, files) = (new_crew(), pictures(1, 1))
    cards = [crew.list_card("A1", files), crew.list_card("B1", files)]
    statuses = simulate(only: [], () => tasks.map_index(2, i => {
      crew.upload(cards[i], 0, files[0].contents).status()
    }))

    expect statuses == [204, 204]
    expect scenarios.stored_rows("files").size == 1
    for card in cards {
      expect crew.lead.get("{card}/files/0").body == files[0].contents
    }
  })
}
