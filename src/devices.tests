import server/scenarios
import ./helpers { add_device, add_menu, add_reader, device_json, sign_up, with_server }
import ./reading/samples { inky, phone, tablet }

test "a device is added, measured again and removed" with scenarios {
  with_server(() => {
    elm = sign_up("elm")
    (ada, bea) = (add_reader(elm), add_reader(elm, "Bea"))
    id = add_device(elm, ada, tablet)
    expect elm.get("{ada}/devices").json_at("devices.0.screen") == json.encode(tablet)
    expect elm.get("{bea}/devices").int_at("devices.size") == 0

    expect elm.put("{bea}/devices/{id}", device_json("phone", phone)).status() == 404
    expect elm.put("{ada}/devices/{id}", device_json("phone", phone)).status() == 200
    expect elm.get("{ada}/devices").json_at("devices.0.screen") == json.encode(phone)

    expect elm.delete("{ada}/devices/{id}").status() == 204
    expect elm.delete("{ada}/devices/{id}").status() == 404
    expect elm.get("{ada}/devices").int_at("devices.size") == 0
  })
}

test "a device shows its menu if it has one, and a PUT without it takes it off" with scenarios {
  with_server(() => {
    elm = sign_up("elm")
    (ada, menu_id) = (add_reader(elm), add_menu(elm, inky))
    made = elm.post("{ada}/devices", device_json("tablet", tablet, menu_id))
    expect made.text_at("menu_id") == menu_id
    expect elm.get("{ada}/devices").json_at("devices.0") == made.body

    path = "{ada}/devices/{made.text_at("id")}"
    plain = elm.put(path, device_json("tablet", tablet))
    expect plain.status() == 200 and not plain.contains("menu_id")
    expect elm.get("{ada}/devices").json_at("devices.0") == plain.body
    expect elm.put(path, device_json("tablet", tablet, menu_id)).body == made.body
  })
}

test "another library's menu is refused just as one that doesn't exist is" with scenarios {
  with_server(() => {
    (elm, oak) = (sign_up("elm"), sign_up("oak"))
    bea = add_reader(oak)
    id = add_device(oak, bea, tablet)
    before = oak.get("{bea}/devices").body
    var messages = Set<Text>()
    for menu_id in [add_menu(elm, inky), "nothing", ""] {
      body = device_json("phone", phone, menu_id)
      for reply in [oak.post("{bea}/devices", body), oak.put("{bea}/devices/{id}", body)] {
        expect reply.status() == 404
        messages.add(reply.text_at("message"))
      }
    }

    expect messages.size == 1 and oak.get("{bea}/devices").body == before
  })
}

test "a measurement that's out of range is refused by name" with scenarios {
  with_server(() => {
    elm = sign_up("elm")
    body = device_json("tablet", tablet).replace("400", "0")
    reply = elm.post("{add_reader(elm)}/devices", body)
    expect reply.status() == 400 and reply.text_at("field") == "screen.distance_mm"
  })
}

test "a reader has at most 50 devices" with scenarios {
  with_server(() => {
    elm = sign_up("elm")
    ada = add_reader(elm)
    for _ in 0..50 { _ = add_device(elm, ada, tablet) }
    expect elm.post("{ada}/devices", device_json("phone", phone)).status() == 409
  })
}
