import server/scenarios { Reply, TestClient }
import ./helpers {
  add_device, add_reader, badly, begin_trial, device_json, id_of, read_by_size, read_to_end,
  result_json, sign_up, slowly, start_visit, well, with_server,
}
import ./reading/samples { phone, tablet }
import ./reading/screen { convert, Screen }

test "she gets settings for each of her devices, as they are now" with scenarios {
  with_server(() => {
    elm = sign_up("elm")
    ada = add_reader(elm)
    device = add_device(elm, ada, tablet)
    _ = read_to_end(elm, start_visit(elm, ada, device), 37)
    _ = add_device(elm, ada, phone, "phone")

    settings = elm.get("{ada}/settings")
    expect settings.int_at("devices.0.print.font_px") == 37
    expect settings.text_at("devices.1.name") == "phone"
    expect settings.int_at("devices.1.print.font_px") == 34  // 33.3, rounded up

    _ = elm.put("{ada}/devices/{device}", device_json("tablet", Screen {
      ..tablet,
      distance_mm: 800,
    }))

    expect elm.get("{ada}/settings").int_at("devices.0.print.font_px") == 74
  })
}

test "settings come from her latest visit to find a size, even if she stopped there"
    with scenarios {
  with_server(() => {
    elm = sign_up("elm")
    ada = add_reader(elm)
    device = add_device(elm, ada, tablet)
    first = start_visit(elm, ada, device)
    expect elm.get("{ada}/settings").text_at("error") == "size_not_tested"
    _ = read_to_end(elm, first, 24)

    second = start_visit(elm, ada, device)
    expect elm.get("{ada}/settings?visit_id={id_of(second)}").text_at("error") == "size_not_tested"
    while elm.get(second).text_at("stage") != "spacing" {
      expect elm.get("{ada}/settings").int_at("devices.0.print.font_px") == 24
      (trial, shown) = begin_trial(elm, second)
      _ = elm.post(
        "{trial}/result",
        result_json(4_000, if shown.int_at("print.font_px") < 47 { 4 } else { 0 }),
      )
    }

    expect elm.get("{ada}/settings").int_at("devices.0.print.font_px") == 47
    expect elm.get("{ada}/settings?visit_id={id_of(first)}").int_at("devices.0.print.font_px") == 24
  })
}

test "once she can't read any size, an older visit's settings aren't offered" with scenarios {
  with_server(() => {
    elm = sign_up("elm")
    ada = add_reader(elm)
    device = add_device(elm, ada, tablet)
    _ = read_to_end(elm, start_visit(elm, ada, device), 24)
    later = start_visit(elm, ada, device)
    _ = read_by_size(elm, later, (_, _) => (30_000, 9))
    expect elm.get("{ada}/settings").text_at("error") == "no_fluent_size"

    compared = elm.get("{ada}/comparison")
    expect compared.json_at("size") == `{"trend":"unknown","percent":null}`
    expect compared.json_at("words_per_minute_change") == "null"

    // A good visit after that one has nothing to be compared with either.
    _ = read_to_end(elm, start_visit(elm, ada, device), 93)
    recovered = elm.get("{ada}/comparison")
    expect recovered.json_at("size") == `{"trend":"unknown","percent":null}`
    expect recovered.json_at("words_per_minute_change") == "null"
  })
}

test "a reader who was fluent only once isn't told that she never was" with scenarios {
  with_server(() => {
    elm = sign_up("elm")
    ada = add_reader(elm)
    visit = start_visit(elm, ada, add_device(elm, ada, tablet))
    _ = read_by_size(elm, visit, (_, done) => (4_000, if done == 0 { 0 } else { 2 }))
    expect elm.get("{ada}/settings").text_at("message")
      == "She wasn't fluent twice at any one size on that visit."
  })
}

test "her last two visits are compared, or any two that she names" with scenarios {
  with_server(() => {
    elm = sign_up("elm")
    ada = add_reader(elm)
    (on_tablet, on_phone) = (add_device(elm, ada, tablet), add_device(elm, ada, phone))
    first = start_visit(elm, ada, on_tablet)
    _ = read_to_end(elm, first, 19)
    expect elm.get("{ada}/comparison").text_at("error") == "size_not_tested"

    second = start_visit(elm, ada, on_tablet)
    _ = read_to_end(elm, second, 30)
    _ = start_visit(elm, ada, on_tablet)  // She leaves before reading anything.
    _ = read_to_end(elm, start_visit(elm, ada, on_phone), 27, best_ms: 5_000)

    latest = elm.get("{ada}/comparison")
    expect latest.text_at("earlier.id") == id_of(second)
    expect latest.json_at("size") == `{"trend":"about_the_same","percent":100}`
    expect latest.int_at("words_per_minute_change") == -30

    for query in ["earlier={id_of(first)}", "later={id_of(second)}"] {
      expect elm.get("{ada}/comparison?{query}").json_at("size")
        == `{"trend":"needs_larger","percent":157}`
    }

    expect elm.get("{ada}/comparison?earlier={id_of(second)}&later={id_of(first)}").status() == 400
    expect elm.get("{ada}/comparison?earlier={id_of(first)}&later={id_of(first)}").status() == 400
  })
}

// Completes a visit as a reader who slows down gradually in print under `needed_px`.
fn read_with_need(library: TestClient, visit: Str, needed_px: Int) {
  while library.get(visit).json_at("is_complete") == "false" {
    (trial, shown) = begin_trial(library, visit)
    font_px = min(shown.int_at("print.font_px"), needed_px)
    _ = library.post("{trial}/result", result_json(3_000 * needed_px.pow(2) / font_px.pow(2)))
  }
}

// Her sight doesn't change. The 93 pixels that she needs on the tablet are 112 on this phone, which
// has room for only 70.
test "a screen that's too small for her doesn't pass for better sight" with scenarios {
  with_server(() => {
    elm = sign_up("elm")
    ada = add_reader(elm)
    on_tablet = add_device(elm, ada, tablet)
    on_phone = add_device(elm, ada, Screen { ..phone, distance_mm: 400 })
    read_with_need(elm, start_visit(elm, ada, on_tablet), 93)
    later = start_visit(elm, ada, on_phone)
    read_with_need(elm, later, 112)

    expect elm.get("{ada}/comparison").json_at("size") == `{"trend":"unknown","percent":null}`
    expect elm.get("{ada}/settings").json_at("visit.may_need_larger") == "true"
    expect elm.get(later).json_at("may_need_larger") == "true"
  })
}

// A reader who has been told 93 pixels on `tablet_visit`. Her phone has room for only 64, which
// look like 75 on the tablet.
data Told93 { path: Text, tablet_id: Text, phone_id: Text, tablet_visit: Text }

fn with_reader_told_93(scene: fn(TestClient, Told93)) {
  with_server(() => {
    elm = sign_up("elm")
    path = add_reader(elm)
    tablet_id = add_device(elm, path, tablet)
    phone_id = add_device(elm, path, Screen { ..phone, width_mm: 68 }, "phone")
    tablet_visit = start_visit(elm, path, tablet_id)
    _ = read_to_end(elm, tablet_visit, 93)
    scene(elm, Told93 { path, tablet_id, phone_id, tablet_visit })
  })
}

fn expect_settings(settings: Reply, visit: Str, tablet_px: Int, phone_px: Int) {
  expect settings.text_at("visit.id") == id_of(visit)
  expect settings.int_at("devices.0.print.font_px") == tablet_px
  expect settings.int_at("devices.1.print.font_px") == phone_px
}

test "a screen that's too small for her neither shrinks her settings nor withdraws them"
    with scenarios {
  with_reader_told_93((elm, ada) => {
    second = start_visit(elm, ada.path, ada.phone_id)
    _ = read_by_size(elm, second, (font_px, _) => if font_px == 64 { slowly } else { badly })
    expect elm.get(second).int_at("recommended.font_px") == 64
    expect elm.get(second).json_at("may_need_larger") == "true"
    expect_settings(elm.get("{ada.path}/settings"), ada.tablet_visit, 93, 81)
    expect_settings(elm.get("{ada.path}/settings?visit_id={id_of(second)}"), second, 75, 64)
    expect elm.get("{ada.path}/comparison").text_at("size.trend") == "unknown"

    third = start_visit(elm, ada.path, ada.phone_id)
    expect read_by_size(elm, third, (_, _) => badly) == [64, 64, 40, 40, 26, 26]
    expect elm.get(third).json_at("recommended") == "null"
    expect_settings(elm.get("{ada.path}/settings"), ada.tablet_visit, 93, 81)
    expect elm.get("{ada.path}/comparison").text_at("later.id") == id_of(third)

    // The third visit had room for the second's size, so it takes over from that one.
    expect elm.delete(ada.tablet_visit).status() == 204
    expect elm.get("{ada.path}/settings").text_at("error") == "no_fluent_size"
  })
}

test "a small screen takes over if she's fluent below its largest print" with scenarios {
  with_reader_told_93((elm, bea) => {
    visit = start_visit(elm, bea.path, bea.phone_id)
    _ = read_by_size(elm, visit, (font_px, _) => if font_px >= 32 { well } else { slowly })
    expect_settings(elm.get("{bea.path}/settings"), visit, 38, 32)
  })
}

test "a visit that showed just her size takes over, even if it found none" with scenarios {
  with_reader_told_93((elm, cy) => {
    visit = start_visit(elm, cy.path, cy.tablet_id)
    expect read_by_size(elm, visit, (_, _) => badly) == [93, 93, 59, 59, 37, 37]
    expect elm.get("{cy.path}/settings").text_at("error") == "no_fluent_size"
  })
}

// The others have less room than the tablet, and the last has sizes that look just like some of
// its.
const screens = [
  tablet,
  Screen { ..phone, width_mm: 68 },
  Screen { ..phone, distance_mm: 600 },
  Screen { ..tablet, distance_mm: 800 },
]

type WhichScreen = Int where 0 <= it < 4

// She needs print that looks like `needed_px` on the tablet. In smaller print she's slow, or else
// misses words. She may leave before her size has been tested.
data Sitting { on: WhichScreen, needed_px: u8, misses_words: Bool, leaves: Bool }

test "a visit takes over her settings, unless it had no room for her size and found no smaller one" (
  sittings: [Sitting; 6],
) with scenarios {
  set_time_limit(2m)
  with_server(() => {
    elm = sign_up("elm")
    ada = add_reader(elm)
    devices = screens.map(screen => add_device(elm, ada, screen))
    for sitting in sittings {
      before = elm.get("{ada}/settings")
      visit = start_visit(elm, ada, devices[sitting.on])
      if sitting.leaves {
        _ = elm.post("{begin_trial(elm, visit).0}/result", result_json(4_000))
        expect elm.get("{ada}/settings").body == before.body
        continue
      }

      needed_px = convert(sitting.needed_px % 128, tablet, screens[sitting.on])
      shown = read_by_size(elm, visit, (font_px, _) => {
        if font_px >= needed_px { well } else if sitting.misses_words { badly } else { slowly }
      })

      found = elm.get(visit)
      has_size = found.json_at("recommended") != "null"
      has_no_room =
        before.status() == 200 and shown[0] < before.int_at("devices.{sitting.on}.print.font_px")
      after = elm.get("{ada}/settings")
      if has_no_room and not (has_size and found.int_at("recommended.font_px") < shown[0]) {
        expect after.body == before.body
      } else if has_size {
        expect after.text_at("visit.id") == id_of(visit)
      } else {
        expect after.text_at("error") == "no_fluent_size"
      }
    }
  })
}

// Before each of her readings, `interruptions` says how many trials are begun and never finished.
test "interruptions change nothing about what she's shown or told" (interruptions: [u8; 23])
    with scenarios {
  with_server(() => {
    elm = sign_up("elm")
    ada = add_reader(elm)
    device = add_device(elm, ada, tablet)
    (calm, noisy) = (start_visit(elm, ada, device), start_visit(elm, ada, device))
    for count in interruptions {
      for i in 0..count % 3 {
        (trial, _) = begin_trial(elm, noisy)
        if i == 1 { _ = elm.post("{trial}/interruption", "") }
      }

      prints = [calm, noisy].map(visit => {
        (trial, shown) = begin_trial(elm, visit)
        _ = elm.post(
          "{trial}/result",
          result_json(if shown.int_at("print.font_px") < 30 { 8_000 } else { 4_000 }),
        )
        shown.json_at("print")
      })

      expect prints[0] == prints[1]
    }

    expect elm.get(noisy).json_at("is_complete") == "true"
    expect elm.get(noisy).json_at("recommended") == elm.get(calm).json_at("recommended")
  })
}
