import server/scenarios
import ./helpers {
  add_device, add_reader, begin_trial, device_json, sign_up, start_visit, visit_json, with_server,
}
import ./reading/samples { phone, tablet }

test "a visit keeps its screen as it was measured on the day" with scenarios {
  with_server(() => {
    elm = sign_up("elm")
    ada = add_reader(elm)
    device = add_device(elm, ada, tablet)
    visit = start_visit(elm, ada, device)
    expect elm.put("{ada}/devices/{device}", device_json("phone", phone)).status() == 200
    expect elm.delete("{ada}/devices/{device}").status() == 204

    shown = elm.get(visit)
    expect shown.json_at("screen") == json.encode(tablet)
      and shown.text_at("device_name") == "tablet"
    expect shown.text_at("stage") == "size_down" and shown.json_at("recommended") == "null"
  })
}

test "visits are listed newest first, and one can be removed" with scenarios {
  with_server(() => {
    elm = sign_up("elm")
    ada = add_reader(elm)
    device = add_device(elm, ada, tablet)
    (first, second) = (start_visit(elm, ada, device), start_visit(elm, ada, device))
    expect second.ends_with(elm.get("{ada}/visits").text_at("visits.0.id"))
    expect elm.delete(second).status() == 204 and elm.get(second).status() == 404
    expect first.ends_with(elm.get("{ada}/visits").text_at("visits.0.id"))
  })
}

test "a visit needs one of her own devices, with room for a sentence" with scenarios {
  with_server(() => {
    elm = sign_up("elm")
    (ada, bea) = (add_reader(elm), add_reader(elm, "Bea"))
    expect elm.post("{ada}/visits", visit_json(add_device(elm, bea, tablet))).status() == 404

    distant = add_device(elm, ada, Screen { ..phone, distance_mm: 10_000 })
    expect elm.post("{ada}/visits", visit_json(distant)).text_at("error") == "screen_too_small"
  })
}

test "a visit is dated, and looks for her size in the colors that she asked for" with scenarios {
  with_server(() => {
    elm = sign_up("elm")
    ada = add_reader(elm)
    body = json.object().put("device_id", add_device(elm, ada, tablet))
    made = elm.post("{ada}/visits", body.put("colors", "yellow_on_black").finish())
    expect made.is_time_near("started_at", 0s)

    (_, shown) = begin_trial(elm, "{ada}/visits/{made.text_at("id")}")
    expect shown.text_at("print.colors") == "yellow_on_black"
    expect shown.text_at("print.background_color") == "#000000"
  })
}
