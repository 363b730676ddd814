import server/scenarios { Reply }
import ./helpers { add_device, refusal }
import ./reading/samples { badly, needs, phone, slowly, slows_below, tablet, well }
import ./reading/screen { convert, Screen }
import ./test_reader { font_sizes_of, TestReader, TestVisit, with_reader }

test "a visit that's named has to be hers, and has to have tested her size" with scenarios {
  with_reader(ada => {
    (hers, beas) = (ada.start_visit(), TestReader(ada.library, "Bea").start_visit())
    for visit in [hers, beas] { _ = visit.read_to_end(look => needs(37, look)) }
    for query in ["settings?visit_id", "comparison?earlier", "comparison?later"] {
      expect ada.get("{query}={beas.id()}").status() == 404
    }

    unread = ada.start_visit()
    expect refusal(ada.get("comparison?later={unread.id()}")) == "409 size_not_tested"
  })
}

// README.md gives this limit.
test "two times that are far too short leave her with no settings, until that visit is removed"
    with scenarios {
  with_reader(ada => {
    _ = ada.start_visit().read_to_end(look => needs(37, look))
    second = ada.start_visit()
    var count = 0
    _ = second.read_to_end(look => {
      count += 1
      if count is 1 | 4 { (1_000, 0) } else { needs(37, look) }
    })

    shown = second.show()
    expect shown.int_at("trials_completed") == 12 and shown.int_at("best_words_per_minute") == 600
    expect shown.json_at("recommended") == "null"
    expect refusal(ada.get("settings")) == "409 no_fluent_size"

    expect ada.library.delete(second.path).status() == 204
    expect ada.get("settings").int_at("devices.0.print.font_px") == 37
  })
}

test "settings come from her latest visit to find a size, even if she stopped there"
    with scenarios {
  with_reader(ada => {
    first = ada.start_visit()
    expect ada.get("settings").text_at("error") == "size_not_tested"
    _ = first.read_to_end(look => slows_below(24, look))

    second = ada.start_visit()
    expect ada.get("settings?visit_id={second.id()}").text_at("error") == "size_not_tested"
    while second.show().text_at("stage") != "spacing" {
      expect ada.get("settings").int_at("devices.0.print.font_px") == 24
      _ = second.read_one(look => (4_000, if look.font_px < 47 { 4 } else { 0 }))
    }

    expect ada.get("settings").int_at("devices.0.print.font_px") == 47
    expect ada.get("settings?visit_id={first.id()}").int_at("devices.0.print.font_px") == 24
  })
}

test "once she can't read any size, an older visit's settings aren't offered" with scenarios {
  with_reader(ada => {
    _ = ada.start_visit().read_to_end(look => slows_below(24, look))
    later = ada.start_visit()
    _ = later.read_to_end(_ => (30_000, 9))
    expect ada.get("settings").text_at("error") == "no_fluent_size"

    compared = ada.get("comparison")
    expect compared.json_at("size") == `{"trend":"unknown","percent":null}`
    expect compared.json_at("words_per_minute_change") == "null"

    // A good visit after that one has nothing to be compared with either.
    _ = ada.start_visit().read_to_end(look => slows_below(93, look))
    recovered = ada.get("comparison")
    expect recovered.json_at("size") == `{"trend":"unknown","percent":null}`
    expect recovered.json_at("words_per_minute_change") == "null"
  })
}

// The scene is given a reader who has been told 93 pixels on her tablet, that visit, and the id of
// her phone. The phone has room for only 64, which look like 75 on the tablet.
fn with_reader_told_93(scene: fn(TestReader, TestVisit, Str)) {
  with_reader(reader => {
    on_phone = add_device(reader.library, reader.path, Screen { ..phone, width_mm: 68 }, "phone")
    visit = reader.start_visit()
    _ = visit.read_to_end(look => slows_below(93, look))
    scene(reader, visit, on_phone)
  })
}

fn expect_settings(settings: Reply, visit: TestVisit, tablet_px: Int, phone_px: Int) {
  expect settings.text_at("visit.id") == visit.id()
  expect settings.int_at("devices.0.print.font_px") == tablet_px
  expect settings.int_at("devices.1.print.font_px") == phone_px
}

test "a screen that's too small for her neither shrinks her settings nor withdraws them"
    with scenarios {
  with_reader_told_93((ada, first, on_phone) => {
    second = ada.start_visit(on_phone)
    _ = second.read_to_end(look => if look.font_px == 64 { slowly } else { badly })
    expect second.show().int_at("recommended.font_px") == 64
    expect second.show().json_at("may_need_larger") == "true"
    expect_settings(ada.get("settings"), first, 93, 81)
    expect_settings(ada.get("settings?visit_id={second.id()}"), second, 75, 64)
    expect ada.get("comparison").text_at("size.trend") == "unknown"

    third = ada.start_visit(on_phone)
    expect font_sizes_of(third.read_to_end(_ => badly)) == [64, 64, 40, 40, 26, 26]
    expect third.show().json_at("recommended") == "null"
    expect_settings(ada.get("settings"), first, 93, 81)
    expect ada.get("comparison").text_at("later.id") == third.id()

    // The third visit had room for the second's size, so it takes over from that one.
    expect ada.library.delete(first.path).status() == 204
    expect ada.get("settings").text_at("error") == "no_fluent_size"
  })
}

test "a small screen takes over if she's fluent below its largest print" with scenarios {
  with_reader_told_93((bea, _, on_phone) => {
    visit = bea.start_visit(on_phone)
    _ = visit.read_to_end(look => slows_below(32, look))
    expect_settings(bea.get("settings"), visit, 38, 32)
  })
}

test "a visit that showed just her size takes over, even if it found none" with scenarios {
  with_reader_told_93((cy, _, _) => {
    visit = cy.start_visit()
    expect font_sizes_of(visit.read_to_end(_ => badly)) == [93, 93, 59, 59, 37, 37]
    expect cy.get("settings").text_at("error") == "no_fluent_size"
  })
}

// The others have less room than the tablet, and the last has sizes that look just like some of
// its.
const screens = [
  tablet,
  Screen { ..phone, width_mm: 68 },
  Screen { ..phone, distance_mm: 600 },
  Screen { ..tablet, distance_mm: 800 },
]

type WhichScreen = Int where 0 <= it < 4

// She needs print that looks like `needed_px` on the tablet. In smaller print she's slow, or else
// misses words. She may leave before her size has been tested.
data VisitOnScreen { on: WhichScreen, needed_px: u8, misses_words: Bool, leaves: Bool }

test "a visit takes over her settings, unless it had no room for her size and found no smaller one" (
  plans: [VisitOnScreen; 6],
) with scenarios {
  set_time_limit(2m)
  with_reader(ada => {
    devices =
      [ada.tablet_id] + screens[1..].map(screen => add_device(ada.library, ada.path, screen))
    for plan in plans {
      before = ada.get("settings")
      visit = ada.start_visit(devices[plan.on])
      if plan.leaves {
        _ = visit.read_one(_ => well)
        expect ada.get("settings").body == before.body
        continue
      }

      needed_px = convert(plan.needed_px % 128, tablet, screens[plan.on])
      shown = font_sizes_of(visit.read_to_end(look => {
        if plan.misses_words { needs(needed_px, look) } else { slows_below(needed_px, look) }
      }))

      found = visit.show()
      has_size = found.json_at("recommended") != "null"
      has_no_room =
        before.status() == 200 and shown[0] < before.int_at("devices.{plan.on}.print.font_px")
      after = ada.get("settings")
      if has_no_room and not (has_size and found.int_at("recommended.font_px") < shown[0]) {
        expect after.body == before.body
      } else if has_size {
        expect after.text_at("visit.id") == visit.id()
      } else {
        expect after.text_at("error") == "no_fluent_size"
      }
    }
  })
}
