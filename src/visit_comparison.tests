import server/scenarios
import ./helpers { add_device }
import ./reading/look { Look }
import ./reading/samples { Outcome, phone, slows_below }
import ./reading/screen { Screen }
import ./test_reader { with_reader }

test "her last two visits are compared, or any two that she names" with scenarios {
  with_reader(ada => {
    on_phone = add_device(ada.library, ada.path, phone)
    first = ada.start_visit()
    _ = first.read_to_end(look => slows_below(19, look))
    expect ada.get("comparison").text_at("error") == "size_not_tested"

    second = ada.start_visit()
    _ = second.read_to_end(look => slows_below(30, look))
    _ = ada.start_visit()  // She leaves before reading anything.
    _ = ada.start_visit(on_phone)
      .read_to_end(look => (if look.font_px >= 27 { 5_000 } else { 10_000 }, 0))

    latest = ada.get("comparison")
    expect latest.text_at("earlier.id") == second.id()
    expect latest.json_at("size") == `{"trend":"about_the_same","percent":100}`
    expect latest.int_at("words_per_minute_change") == -30

    for query in ["earlier={first.id()}", "later={second.id()}"] {
      expect ada.get("comparison?{query}").json_at("size")
        == `{"trend":"needs_larger","percent":157}`
    }

    expect ada.get("comparison?earlier={second.id()}&later={first.id()}").status() == 400
    expect ada.get("comparison?earlier={first.id()}&later={first.id()}").status() == 400
  })
}

// A reader who slows down gradually in print under a size.
fn fades_below(size: Int, look: Look) -> Outcome {
  (3_000 * size.pow(2) / min(look.font_px, size).pow(2), 0)
}

// Her sight doesn't change. The 93 pixels that she needs on the tablet are 112 on this phone, which
// has room for only 70.
test "a screen that's too small for her doesn't pass for better sight" with scenarios {
  with_reader(ada => {
    on_phone = add_device(ada.library, ada.path, Screen { ..phone, distance_mm: 400 })
    _ = ada.start_visit().read_to_end(look => fades_below(93, look))
    later = ada.start_visit(on_phone)
    _ = later.read_to_end(look => fades_below(112, look))

    expect ada.get("comparison").json_at("size") == `{"trend":"unknown","percent":null}`
    expect ada.get("settings").json_at("visit.may_need_larger") == "true"
    expect later.show().json_at("may_need_larger") == "true"
  })
}
