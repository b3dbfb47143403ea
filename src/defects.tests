import tasks
import server/scenarios
import ./helpers { defect_json, new_crew, with_server }

with scenarios

test "an inspector's list is logged whole, or not at all" {
  with_server(() => {
    crew = new_crew()
    room = crew.add_room("Kitchen")
    (wall, elsewhere) = (room.add_wall("north wall"), crew.add_room("Hall").add_wall("east wall"))
    leak = defect_json(wall, "Pipe", "leak")
    for (second, field) in [
      (defect_json(wall, "tiles", "chip"), "defects[1].layer"),
      (defect_json(elsewhere, "paint", "scuff"), "defects[1].surface"),
      (defect_json(wall, "paint", " "), "defects[1].description"),
    ] {
      refused = room.send_defects([leak, second])
      expect (refused.status(), refused.text_at("field")) == (400, field)
    }

    expect room.send_defects([leak, defect_json(wall, "paint", "scuff")]).status() == 201
    listed = crew.plumber.get("{room.path}/defects")
    expect listed.int_at("items.size") == 2
    expect listed.text_at("items.0.layer") == "pipe"
    expect listed.text_at("items.0.status") == "awaiting_repair"
  })
}

test "whatever fails, an acknowledged defect is kept and a retry doesn't log it twice" {
  with_server(() => {
    room = new_crew().add_room("Kitchen")
    body = `{"defects":[` + defect_json(room.add_wall("north wall"), "pipe", "leak") + "]}"
    senders = [0, 1, 2].map(i => room.crew.inspector.with_header("idempotency-key", "key-{i}"))
    path = "{room.path}/defects"
    replies = simulate(() => tasks.map_index(3, i => senders[i].post(path, body)))

    saved = room.crew.inspector.get(path)
    for reply in replies {
      if reply.end is :status(201) { expect saved.contains(reply.text_at("defects.0.id")) }
    }

    expect senders.all(sender => sender.post(path, body).status() == 201)
    expect room.crew.inspector.get(path).int_at("items.size") == 3
  })
}
