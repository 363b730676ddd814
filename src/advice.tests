import server/scenarios
import ./helpers { add_device, device_json }
import ./reading/samples { needs, phone, slows_below, tablet, well }
import ./reading/screen { Screen }
import ./test_reader { with_reader }

test "she gets settings for each of her devices, as they are now" with scenarios {
  with_reader(ada => {
    _ = ada.start_visit().read_to_end(look => slows_below(37, look))
    _ = add_device(ada.library, ada.path, phone, "phone")

    settings = ada.get("settings")
    expect settings.int_at("devices.0.print.font_px") == 37
    expect settings.text_at("devices.1.name") == "phone"
    expect settings.int_at("devices.1.print.font_px") == 34  // 33.3, rounded up

    _ = ada.library.put("{ada.path}/devices/{ada.tablet_id}", device_json("tablet", Screen {
      ..tablet,
      distance_mm: 800,
    }))

    expect ada.get("settings").int_at("devices.0.print.font_px") == 74
  })
}

test "her settings outlast the device that she was tested on" with scenarios {
  with_reader(bea => {
    visit = bea.start_visit()
    _ = visit.read_to_end(look => needs(37, look))
    expect bea.library.delete("{bea.path}/devices/{bea.tablet_id}").status() == 204
    settings = bea.get("settings")
    expect settings.status() == 200 and settings.text_at("visit.id") == visit.id()
    expect settings.json_at("devices") == "[]"

    _ = add_device(bea.library, bea.path, Screen { ..phone, width_mm: 68 }, "phone")
    expect bea.get("settings").int_at("devices.0.print.font_px") == 32
  })
}

test "a reader who was fluent only once isn't told that she never was" with scenarios {
  with_reader(ada => {
    visit = ada.start_visit()
    _ = visit.read_one(_ => well)
    _ = visit.read_to_end(_ => (4_000, 2))
    expect ada.get("settings").text_at("message")
      == "She wasn't fluent twice at any one size on that visit."
  })
}

// Before each of her readings, `interruptions` says how many trials are begun and never finished.
test "interruptions change nothing about what she's shown or told" (interruptions: [u8; 23])
    with scenarios {
  with_reader(ada => {
    (calm, noisy) = (ada.start_visit(), ada.start_visit())
    for count in interruptions {
      for i in 0..count % 3 {
        trial = noisy.begin_trial()
        if i == 1 { _ = ada.library.post("{trial.path}/interruption", "") }
      }

      prints = [calm, noisy].map(
        visit => visit.read_one(look => slows_below(30, look)).shown.json_at("print")
      )
      expect prints[0] == prints[1]
    }

    expect noisy.show().json_at("is_complete") == "true"
    expect noisy.show().json_at("recommended") == calm.show().json_at("recommended")
  })
}
