// Scenes in which a reader's settings say what to pick from a menu.
import json
import server/scenarios { Reply, TestClient, kill, start }
import ./helpers {
  add_device, add_menu, add_reader, badly, begin_trial, device_json, look_of, read_by_size,
  result_json, sign_up, start_visit, well, with_server,
}
import ./reading/menu { Menu, SchemeEntry, SizeEntry, SpacingEntry }
import ./reading/samples { ada_reads, dark, e_reader, inky, light, loose, tablet, tight }
import ./reading/screen { Millimeters, Screen }

// Ada, after a visit on her tablet. Her second device is an e-reader, whose menu is Inky.
data Ada {
  library: TestClient,
  path: Text,
  menu_id: Text,
  tablet_id: Text,
  e_reader_id: Text,
  visit_id: Text,
}

// Returns the prints that she was shown.
fn read_as_ada(library: TestClient, visit: Str) -> List<Text> {
  var prints = List<Text>()
  loop {
    (trial, shown) = begin_trial(library, visit)
    prints.push(shown.json_at("print"))
    (ms, missed_words) = ada_reads(look_of(shown))
    reply = library.post("{trial}/result", result_json(ms, missed_words))
    if reply.json_at("is_complete") == "true" { return prints }
  }
}

fn with_ada(scene: fn(Ada)) {
  with_server(() => {
    library = sign_up("elm")
    (path, menu_id) = (add_reader(library), add_menu(library, inky))
    tablet_id = add_device(library, path, tablet)
    e_reader_id = add_device(library, path, e_reader, "e-reader", menu_id)
    visit = start_visit(library, path, tablet_id)
    _ = read_as_ada(library, visit)
    visit_id = library.get(visit).text_at("id")
    scene(Ada { library, path, menu_id, tablet_id, e_reader_id, visit_id })
  })
}

fn Ada.settings(self, query: Str = "") -> Reply { @library.get("{@path}/settings{query}") }

fn Ada.change_menu(self, menu: Menu) {
  expect @library.put("/menus/{@menu_id}", json.encode(menu)).status() == 200
}

fn Ada.hold_at(self, distance_mm: Millimeters) {
  body = device_json("e-reader", Screen { ..e_reader, distance_mm }, @menu_id)
  expect @library.put("{@path}/devices/{@e_reader_id}", body).status() == 200
}

// The JSON of whatever follows a device's `print`.
fn after_print(settings: Reply, device: Int = 1) -> Text {
  print = settings.json_at("devices.{device}.print")
  rest = settings.json_at("devices.{device}").cut_text(print).1 else panic("it has a print")
  rest.trim_prefix(",").trim_suffix("}")
}

fn picked(settings: Reply, device: Int = 1) -> Text {
  expect not after_print(settings, device).contains("problem")
  at = "devices.{device}.choice"
  labels = ["size", "spacing", "scheme"].map(list => settings.text_at("{at}.{list}.label"))
  "{labels.join(" ")} {settings.int_at("{at}.characters_per_line")}"
}

test "a device with a menu gets a choice beside its print, from the menu as it is now"
    with scenarios {
  with_ada(ada => {
    settings = ada.settings()
    print = json.parse(settings.json_at("devices.1.print"))
    expect print.at("font_px").int() == 77 and print.at("characters_per_line").int() == 21
    expect print.at("spacing").text() == "wide" and print.at("colors").text() == "yellow_on_black"
    expect after_print(settings, device: 0) == ""
    expect after_print(settings)
      == [
        `"choice":{"size":{"label":"M","font_px":77}`,
        `"spacing":{"label":"Loose","spacing":"wide"}`,
        `"scheme":{"label":"Dark","colors":"white_on_black"}`,
        `"characters_per_line":22}`,
      ].join(",")

    amber = SchemeEntry { label: "Amber", colors: :yellow_on_black }
    ada.change_menu(Menu { ..inky, schemes: [light, dark, amber] })
    expect picked(ada.settings()) == "M Loose Amber 22"
    kill()
    start([])
    expect picked(ada.settings()) == "M Loose Amber 22"

    _ = ada.library.put("{ada.path}/devices/{ada.e_reader_id}", device_json("e-reader", e_reader))
    expect after_print(ada.settings()) == ""
    expect ada.settings().json_at("devices.1.print") == settings.json_at("devices.1.print")
  })
}

test "the size follows the device's distance, until the menu has none that's large enough"
    with scenarios {
  with_ada(ada => {
    _ = add_device(ada.library, ada.path, e_reader, "spare", ada.menu_id)
    for (mm, choice) in [
      (353, "M Loose Dark 22"),
      (354, "L Loose Dark 17"),
      (458, "L Loose Dark 17"),
    ] {
      ada.hold_at(mm)
      expect picked(ada.settings()) == choice
    }

    for (mm, font_px) in [(459, 101), (500, 109)] {
      ada.hold_at(mm)
      settings = ada.settings()
      expect settings.status() == 200
      expect after_print(settings) == `"problem":"sizes_too_small","hold_within_mm":458`
      expect [0, 1].map(at => settings.int_at("devices.{at}.print.font_px")) == [37, font_px]
      expect picked(settings, device: 2) == "M Loose Dark 22"
    }

    ada.change_menu(Menu { ..inky, sizes: [SizeEntry { label: "Tiny", font_px: 2 }] })
    expect after_print(ada.settings()) == `"problem":"sizes_too_small"`
  })
}

test "the spacing and scheme are a pair that she read fluently, or else that's the problem"
    with scenarios {
  with_ada(ada => {
    ada.change_menu(Menu { ..inky, spacings: [tight] })
    expect picked(ada.settings()) == "M Tight Light 25"

    airy = SpacingEntry { label: "Airy", spacing: :extra_wide }
    ada.change_menu(Menu { ..inky, spacings: [airy, tight], schemes: [light] })
    expect picked(ada.settings()) == "M Tight Light 25"

    sepia = SchemeEntry { label: "Sepia", colors: :brown_on_cream }
    for (spacing, scheme) in [(tight, dark), (loose, sepia)] {
      ada.change_menu(Menu { ..inky, spacings: [spacing], schemes: [scheme] })
      for mm in [350, 500] {
        ada.hold_at(mm)
        expect after_print(ada.settings()) == `"problem":"no_fluent_look"`
      }
    }
  })
}

test "a choice comes from the same visit as the print" with scenarios {
  with_ada(ada => {
    second = start_visit(ada.library, ada.path, ada.tablet_id)
    _ = read_by_size(ada.library, second, (font_px, _) => if font_px >= 47 { well } else { badly })
    expect picked(ada.settings()) == "L Tight Light 19"
    expect picked(ada.settings("?visit_id={ada.visit_id}")) == "M Loose Dark 22"
  })
}

test "a menu has no effect on a visit's trials or its comparison" with scenarios {
  with_ada(ada => {
    plain = add_device(ada.library, ada.path, e_reader)
    outcomes = [plain, ada.e_reader_id].map(device => {
      visit = start_visit(ada.library, ada.path, device)
      prints = read_as_ada(ada.library, visit)
      compared = ada.library.get("{ada.path}/comparison?earlier={ada.visit_id}")
      (prints, compared.json_at("later.recommended"), compared.json_at("size"))
    })

    expect outcomes[0] == outcomes[1]
  })
}
