import server/scenarios
import ./helpers { add_device, device_json, visit_json }
import ./reading/samples { needs, phone, tablet }
import ./test_reader { TestReader, TestVisit, with_reader }

test "a visit keeps its screen as it was measured on the day" with scenarios {
  with_reader(ada => {
    visit = ada.start_visit()
    device = "{ada.path}/devices/{ada.tablet_id}"
    expect ada.library.put(device, device_json("phone", phone)).status() == 200
    expect ada.library.delete(device).status() == 204

    shown = visit.show()
    expect shown.json_at("screen") == json.encode(tablet)
      and shown.text_at("device_name") == "tablet"
    expect shown.text_at("stage") == "size_down" and shown.json_at("recommended") == "null"
  })
}

test "visits are listed newest first, and one can be removed" with scenarios {
  with_reader(ada => {
    (first, second) = (ada.start_visit(), ada.start_visit())
    expect ada.get("visits").text_at("visits.0.id") == second.id()
    expect ada.library.delete(second.path).status() == 204 and second.show().status() == 404
    expect ada.get("visits").text_at("visits.0.id") == first.id()
  })
}

test "visits are listed in pages" with scenarios {
  with_reader(ada => {
    ids = List.filled_by(3, _ => copy ada.start_visit().id())
    first = ada.get("visits?limit=2")
    expect first.int_at("visits.size") == 2
    expect [0, 1].map(at => first.text_at("visits.{at}.id")) == [ids[2], ids[1]]

    last = ada.get("visits?limit=2&from={first.text_at("next")}")
    expect last.int_at("visits.size") == 1 and last.text_at("visits.0.id") == ids[0]
    expect last.json_at("next") == "null"
  })
}

test "a page of visits or of readers has a limit of 1 to 200" with scenarios {
  (limit, status) = each((0, 400), (1, 200), (200, 200), (201, 400))
  with_reader(ada => {
    expect ada.get("visits?limit={limit}").status() == status
    expect ada.library.get("/readers?limit={limit}").status() == status
  })
}

test "a visit needs one of her own devices, with room for a sentence" with scenarios {
  with_reader(ada => {
    (elm, bea) = (ada.library, TestReader(ada.library, "Bea"))
    expect elm.post("{ada.path}/visits", visit_json(bea.tablet_id)).status() == 404

    distant = add_device(elm, ada.path, Screen { ..phone, distance_mm: 10_000 })
    expect elm.post("{ada.path}/visits", visit_json(distant)).text_at("error") == "screen_too_small"
  })
}

test "a visit is dated, and looks for her size in the colors that she asked for" with scenarios {
  with_reader(ada => {
    body = json.object().put("device_id", ada.tablet_id).put("colors", "yellow_on_black")
    made = ada.library.post("{ada.path}/visits", body.finish())
    expect made.is_time_near("started_at", 0s)

    visit = TestVisit { library: ada.library, path: "{ada.path}/visits/{made.text_at("id")}" }
    shown = visit.begin_trial().shown
    expect shown.text_at("print.colors") == "yellow_on_black"
    expect shown.text_at("print.background_color") == "#000000"
  })
}

test "a reader who needs the top of the chart is warned that she may need larger" with scenarios {
  with_reader(dora => {
    monitor = Screen { width_mm: 530, width_px: 1920, height_px: 1080, distance_mm: 400 }
    visit = dora.start_visit(add_device(dora.library, dora.path, monitor, "monitor"))
    _ = visit.read_to_end(look => needs(168, look))
    shown = visit.show()
    expect shown.int_at("recommended.font_px") == 168
    expect shown.json_at("recommended.logmar") == "1.60"
    expect shown.json_at("may_need_larger") == "true"
  })
}
