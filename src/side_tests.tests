// Scenes in which a reader is tested in other colors, for the sake of one device.
import json
import server/scenarios { Reply, kill, start }
import ./helpers { add_device, add_menu, picked }
import ./reading/look { Colors }
import ./reading/menu { Menu, SchemeEntry, SizeEntry }
import ./reading/samples { badly, e_reader, needs, tight }
import ./test_reader { TestReader, with_reader }

const cream_only = Menu {
  name: "Cream only",
  sizes: [SizeEntry { label: "M", font_px: 77 }, SizeEntry { label: "XL", font_px: 160 }],
  spacings: [tight],
  schemes: [SchemeEntry { label: "Cream", colors: :brown_on_cream }],
}

const no_trend = `{"trend":"unknown","percent":null}`

// The reader's second device is an e-reader with that menu.
fn with_cream_e_reader(scene: fn(TestReader)) {
  with_reader(reader => {
    menu_id = add_menu(reader.library, cream_only)
    _ = add_device(reader.library, reader.path, e_reader, "e-reader", menu_id)
    scene(reader)
  })
}

// Completes a visit, and returns its id. She needs `needed_px`, and at least 74 in brown on cream.
fn TestReader.visit_in(self, colors: Colors, needed_px: Int, is_side_test: Bool = false) -> Text {
  visit = @start_visit(colors: colors, is_side_test: is_side_test)
  _ = visit.read_to_end(look => {
    needs(if look.colors is :brown_on_cream { max(needed_px, 74) } else { needed_px }, look)
  })

  visit.id()
}

fn font_sizes(settings: Reply) -> List<Int> {
  [0, 1].map(at => settings.int_at("devices.{at}.print.font_px"))
}

test "a side test gives one device a choice, and leaves her settings as they were" with scenarios {
  with_cream_e_reader(ada => {
    first = ada.visit_in(:black_on_white, 37)
    side = ada.visit_in(:brown_on_cream, 74, is_side_test: true)
    for _ in 0..2 {
      shown = ada.get("visits/{side}")
      expect shown.int_at("trials_completed") == 21 and shown.int_at("recommended.font_px") == 74
      expect shown.text_at("recommended.spacing") == "normal"
      expect shown.text_at("recommended.colors") == "brown_on_cream"

      usual = ada.get("settings")
      expect usual.text_at("visit.id") == first and font_sizes(usual) == [37, 77]
      expect usual.text_at("devices.1.problem") == "no_fluent_look"

      named = ada.get("settings?visit_id={side}")
      expect font_sizes(named) == [74, 153]
      expect picked(named) == "XL Tight Cream 12"

      listed = ada.get("visits")
      expect [0, 1].map(at => listed.json_at("visits.{at}.side_test")) == ["true", "false"]
      kill()
      start([])
    }
  })
}

test "a comparison passes over a side test, unless it's named" with scenarios {
  with_cream_e_reader(ada => {
    first = ada.visit_in(:black_on_white, 37)
    side = ada.visit_in(:brown_on_cream, 74, is_side_test: true)
    refused = ada.get("comparison")
    expect refused.status() == 409 and refused.text_at("error") == "size_not_tested"
    expect ada.get("comparison?earlier={first}&later={side}").json_at("size") == no_trend

    third = ada.visit_in(:black_on_white, 59)
    expect font_sizes(ada.get("settings"))[0] == 59
    for query in ["", "?later={third}"] {
      compared = ada.get("comparison{query}")
      expect compared.text_at("earlier.id") == first and compared.text_at("later.id") == third
      expect compared.json_at("size") == `{"trend":"needs_larger","percent":159}`
    }

    again = ada.visit_in(:brown_on_cream, 74, is_side_test: true)
    expect ada.get("comparison?earlier={side}&later={again}").json_at("size")
      == `{"trend":"about_the_same","percent":100}`
  })
}

test "a side test that's named is compared with her ordinary visit, but only in speed"
    with scenarios {
  with_reader(ada => {
    first = ada.visit_in(:black_on_white, 37)
    side = ada.start_visit(colors: :brown_on_cream, is_side_test: true)
    _ = side.read_to_end(look => if look.font_px >= 74 { (5_000, 0) } else { badly })

    compared = ada.get("comparison?later={side.id()}")
    expect compared.text_at("earlier.id") == first and compared.text_at("later.id") == side.id()
    expect compared.json_at("size") == no_trend
    expect compared.int_at("words_per_minute_change") == -30
  })
}

test "a side test that finds no size doesn't withdraw her settings" with scenarios {
  with_cream_e_reader(bea => {
    side = bea.visit_in(:brown_on_cream, 94, is_side_test: true)
    shown = bea.get("visits/{side}")
    expect shown.int_at("trials_completed") == 6 and shown.json_at("recommended") == "null"
    for (query, code) in [("", "size_not_tested"), ("?visit_id={side}", "no_fluent_size")] {
      refused = bea.get("settings{query}")
      expect refused.status() == 409 and refused.text_at("error") == code
    }

    _ = bea.visit_in(:black_on_white, 37)
    _ = bea.visit_in(:brown_on_cream, 94, is_side_test: true)
    expect font_sizes(bea.get("settings"))[0] == 37
  })
}

test "side_test is true or false" with scenarios {
  with_cream_e_reader(bea => {
    for (value, status) in [("true", 201), ("false", 201), (`"yes"`, 400), ("1", 400)] {
      body = `{"device_id":` + json.quote(bea.tablet_id) + `,"side_test":` + value + "}"
      reply = bea.library.post("{bea.path}/visits", body)
      expect reply.status() == status
      if status == 201 { expect reply.json_at("side_test") == value }
    }
  })
}

test "needing larger print in other colors doesn't pass for worse sight" with scenarios {
  with_cream_e_reader(cy => {
    _ = cy.visit_in(:black_on_white, 37)
    _ = cy.visit_in(:brown_on_cream, 74)
    expect cy.get("comparison").json_at("size") == no_trend
  })
}

// She may need more than the tablet has room for.
type NeededPx = Int where 10 <= it <= 110
data VisitInColors { colors: Colors, needed_px: NeededPx, is_side_test: Bool }

test "among any visits, what she's told is the same without the side tests that she doesn't name" (
  plans: [VisitInColors; 5],
) with scenarios {
  set_time_limit(2m)
  with_cream_e_reader(ada => {
    var questions: List<Text> = ["settings", "comparison"], side_tests = List<Text>()
    for plan in plans {
      id = ada.visit_in(plan.colors, plan.needed_px, plan.is_side_test)
      if plan.is_side_test {
        side_tests.push(id)
      } else {
        questions += ["settings?visit_id={id}", "comparison?earlier={id}", "comparison?later={id}"]
      }
    }

    answers = questions.map(question => ada.get(question).body)
    for id in side_tests {
      expect ada.library.delete("{ada.path}/visits/{id}").status() == 204
      expect questions.map(question => ada.get(question).body) == answers
    }
  })
}
