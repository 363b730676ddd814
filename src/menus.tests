import tasks
import server/scenarios { kill, start }
import ./helpers { add_device, add_menu, add_reader, device_json, sign_up, with_server }
import ./reading/samples { inky, tablet }

const sizes = `[{"label":"L","font_px":100},{"label":"S","font_px":60},{"label":"M","font_px":77}]`

const spacings = `[{"label":"Tight","spacing":"normal"},{"label":"Loose","spacing":"wide"}]`

const schemes =
  `[{"label":"Light","colors":"black_on_white"},{"label":"Dark","colors":"white_on_black"}]`

fn inky_json() -> Text {
  "\{\"name\":\"Inky\",\"sizes\":{sizes},\"spacings\":{spacings},\"schemes\":{schemes}}"
}

fn with_id(id: Str, menu_json: Str) -> Text { "\{\"id\":\"{id}\",{menu_json[1..]}" }

// A list of sizes from 1 pixel up, whose labels are all 100 characters long.
fn many_sizes(count: Int) -> Text {
  entries = List.filled_by(count, i => {
    label = "大".repeat(i) + "小".repeat(100 - i)
    json.object().put("label", label).put("font_px", i + 1).finish()
  })

  "[{entries.join(",")}]"
}

test "a menu comes back as it was sent, and is listed, replaced and removed" with scenarios {
  with_server(() => {
    elm = sign_up("elm")
    made = elm.post("/menus", inky_json())
    id = made.text_at("id")
    expect made.status() == 201 and made.body == with_id(id, inky_json())
    second = add_menu(elm, Menu { ..inky, name: "Aloe" })

    changed = inky_json().replace("Dark", " Night ").replace("100", "10000")
    expect elm.put("/menus/{id}", changed).body == with_id(id, changed)
    kill()
    start([])
    expect elm.get("/menus").json_at("menus.0") == with_id(id, changed)
    expect elm.get("/menus").text_at("menus.1.id") == second

    expect elm.delete("/menus/{id}").status() == 204
    expect elm.delete("/menus/{id}").status() == 404
    expect elm.put("/menus/{id}", changed).status() == 404
    expect elm.get("/menus").int_at("menus.size") == 1
  })
}

test "another library can't tell a menu from one that doesn't exist" with scenarios {
  with_server(() => {
    (elm, oak) = (sign_up("elm"), sign_up("oak"))
    id = add_menu(elm, inky)
    expect oak.get("/menus").body == `{"menus":[]}`
    for path in ["/menus/{id}", "/menus/nothing"] {
      expect oak.put(path, inky_json()).status() == 404 and oak.delete(path).status() == 404
    }

    expect elm.get("/menus").text_at("menus.0.id") == id
  })
}

test "a menu that can't be right is refused, and changes nothing" with scenarios {
  slips: List<(Text, Text)> = [
    (sizes, "[]"),
    (sizes, many_sizes(51)),
    ("60", "77"),
    ("60", "0"),
    ("60", "10001"),
    (`"S"`, `"M"`),
    (`"S"`, `" "`),
    (spacings, "[]"),
    ("normal", "wide"),
    ("Tight", "Loose"),
    ("Tight", "a".repeat(101)),
    (schemes, "[]"),
    ("black_on_white", "white_on_black"),
    ("black_on_white", "pink"),
    ("Light", "Dark"),
    ("Light", ""),
    ("Inky", ""),
  ]

  with_server(() => {
    elm = sign_up("elm")
    id = add_menu(elm, inky)
    before = elm.get("/menus").body
    for (right, wrong) in slips {
      body = inky_json().replace(right, wrong)
      expect elm.put("/menus/{id}", body).status() == 400
      expect elm.post("/menus", body).status() == 400
    }

    expect elm.get("/menus").body == before
  })
}

test "a label may come again in another list, or in another case" with scenarios {
  with_server(() => {
    body = inky_json().replace("Light", "Tight").replace(`"S"`, `"m"`)
    expect sign_up("elm").post("/menus", body).status() == 201
  })
}

test "a menu may have 50 sizes with long labels, however JSON spells them" with scenarios {
  (large, small) = each(("大", "小"), (`\u5927`, `\u5c0f`), (`\ud83d\udcd6`, `\ud83d\udcd5`))
  body = inky_json().replace(sizes, many_sizes(50)).replace("大", large).replace("小", small)
  with_server(() => {
    elm = sign_up("elm")
    keyed = elm.with_header("idempotency-key", "k")
    made = keyed.post("/menus", body)
    expect made.int_at("sizes.size") == 50 and keyed.post("/menus", body).body == made.body
    expect elm.put("/menus/{made.text_at("id")}", body).body == made.body
  })
}

test "a library has at most 200 menus" with scenarios {
  with_server(() => {
    (elm, oak) = (sign_up("elm"), sign_up("oak"))
    ids = List.filled_by(200, _ => add_menu(elm, inky))
    expect elm.post("/menus", inky_json()).status() == 409
    expect elm.put("/menus/{ids[0]}", inky_json()).status() == 200
    expect oak.post("/menus", inky_json()).status() == 201

    listed = elm.get("/menus")
    expect listed.int_at("menus.size") == 200 and listed.text_at("menus.199.id") == ids[199]
  })
}

type Release = take_menu_off | change_menu | delete_device | delete_reader

test "a menu can't be deleted until no device uses it" with scenarios {
  release = each(Release.all)
  with_server(() => {
    elm = sign_up("elm")
    (id, other) = (add_menu(elm, inky), add_menu(elm, inky))
    readers = [add_reader(elm), add_reader(elm, "Bea")]
    devices = readers.map(it => "{it}/devices/{add_device(elm, it, tablet, menu_id: id)}")
    kill()
    start([])

    for at, device in devices {
      refused = elm.delete("/menus/{id}")
      expect refused.status() == 409 and refused.text_at("error") == "menu_in_use"
      _ = match release {
        :take_menu_off => elm.put(device, device_json("tablet", tablet))
        :change_menu => elm.put(device, device_json("tablet", tablet, other))
        :delete_device => elm.delete(device)
        :delete_reader => elm.delete(readers[at])
      }
    }

    expect elm.delete("/menus/{id}").status() == 204
  })
}

test "whatever fails, a menu isn't both deleted and given to a device" with scenarios {
  with_server(() => {
    elm = sign_up("elm")
    (ada, id) = (add_reader(elm), add_menu(elm, inky))
    replies = simulate(() => tasks.map_index(2, i => {
      if i == 0 { return elm.delete("/menus/{id}") }
      elm.post("{ada}/devices", device_json("tablet", tablet, id))
    }))

    (menus, devices) = (elm.get("/menus"), elm.get("{ada}/devices"))
    expect devices.int_at("devices.size") <= menus.int_at("menus.size")
    if replies[0].end is :status(204) { expect menus.int_at("menus.size") == 0 }
    if replies[1].end is :status(201) { expect devices.text_at("devices.0.menu_id") == id }
  })
}
