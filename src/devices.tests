import server/scenarios
import ./helpers { add_device, add_reader, device_json, sign_up, with_server }
import ./reading/samples { phone, tablet }

test "a device is added, measured again and removed" with scenarios {
  with_server(() => {
    elm = sign_up("elm")
    (ada, bea) = (add_reader(elm), add_reader(elm, "Bea"))
    id = add_device(elm, ada, tablet)
    expect elm.get("{ada}/devices").json_at("devices.0.screen") == json.encode(tablet)
    expect elm.get("{bea}/devices").int_at("devices.size") == 0

    expect elm.put("{bea}/devices/{id}", device_json("phone", phone)).status() == 404
    expect elm.put("{ada}/devices/{id}", device_json("phone", phone)).status() == 200
    expect elm.get("{ada}/devices").json_at("devices.0.screen") == json.encode(phone)

    expect elm.delete("{ada}/devices/{id}").status() == 204
    expect elm.delete("{ada}/devices/{id}").status() == 404
    expect elm.get("{ada}/devices").int_at("devices.size") == 0
  })
}

test "a measurement that's out of range is refused by name" with scenarios {
  with_server(() => {
    elm = sign_up("elm")
    body = device_json("tablet", tablet).replace("400", "0")
    reply = elm.post("{add_reader(elm)}/devices", body)
    expect reply.status() == 400 and reply.text_at("field") == "screen.distance_mm"
  })
}

test "a reader has at most 50 devices" with scenarios {
  with_server(() => {
    elm = sign_up("elm")
    ada = add_reader(elm)
    for _ in 0..50 { _ = add_device(elm, ada, tablet) }
    expect elm.post("{ada}/devices", device_json("phone", phone)).status() == 409
  })
}
