// Scenes in which a reader's settings say what to pick from a menu.
import json
import server/scenarios { kill, start }
import ./helpers { add_device, add_menu, after_print, device_json, picked }
import ./reading/menu { Menu, SchemeEntry, SizeEntry, SpacingEntry }
import ./reading/samples { ada_reads, dark, e_reader, inky, light, loose, needs, tight }
import ./reading/screen { Millimeters, Screen }
import ./test_reader { TestReader, TestVisit, with_reader }

// Ada's second device, whose menu is Inky.
data EReader { id: Text, menu_id: Text }

// The scene is given Ada, her e-reader, and the visit that she has completed on her tablet.
fn with_e_reader(scene: fn(TestReader, EReader, TestVisit)) {
  with_reader(ada => {
    menu_id = add_menu(ada.library, inky)
    id = add_device(ada.library, ada.path, e_reader, "e-reader", menu_id)
    visit = ada.start_visit()
    _ = visit.read_to_end(ada_reads)
    scene(ada, EReader { id, menu_id }, visit)
  })
}

fn change_menu(ada: TestReader, device: EReader, menu: Menu) {
  expect ada.library.put("/menus/{device.menu_id}", json.encode(menu)).status() == 200
}

fn hold_at(ada: TestReader, device: EReader, distance_mm: Millimeters) {
  body = device_json("e-reader", Screen { ..e_reader, distance_mm }, device.menu_id)
  expect ada.library.put("{ada.path}/devices/{device.id}", body).status() == 200
}

test "a device with a menu gets a choice beside its print, from the menu as it is now"
    with scenarios {
  with_e_reader((ada, device, _) => {
    settings = ada.get("settings")
    print = json.parse(settings.json_at("devices.1.print"))
    expect print.at("font_px").int() == 77 and print.at("characters_per_line").int() == 21
    expect print.at("spacing").text() == "wide" and print.at("colors").text() == "yellow_on_black"
    expect after_print(settings, device: 0) == ""
    expect after_print(settings)
      == [
        `"choice":{"size":{"label":"M","font_px":77}`,
        `"spacing":{"label":"Loose","spacing":"wide"}`,
        `"scheme":{"label":"Dark","colors":"white_on_black"}`,
        `"characters_per_line":22}`,
      ].join(",")

    amber = SchemeEntry { label: "Amber", colors: :yellow_on_black }
    change_menu(ada, device, Menu { ..inky, schemes: [light, dark, amber] })
    expect picked(ada.get("settings")) == "M Loose Amber 22"
    kill()
    start([])
    expect picked(ada.get("settings")) == "M Loose Amber 22"

    _ = ada.library.put("{ada.path}/devices/{device.id}", device_json("e-reader", e_reader))
    expect after_print(ada.get("settings")) == ""
    expect ada.get("settings").json_at("devices.1.print") == settings.json_at("devices.1.print")
  })
}

test "the size follows the device's distance, until the menu has none that's large enough"
    with scenarios {
  with_e_reader((ada, device, _) => {
    _ = add_device(ada.library, ada.path, e_reader, "spare", device.menu_id)
    for (mm, choice) in [
      (353, "M Loose Dark 22"),
      (354, "L Loose Dark 17"),
      (458, "L Loose Dark 17"),
    ] {
      hold_at(ada, device, mm)
      expect picked(ada.get("settings")) == choice
    }

    for (mm, font_px) in [(459, 101), (500, 109)] {
      hold_at(ada, device, mm)
      settings = ada.get("settings")
      expect settings.status() == 200
      expect after_print(settings) == `"problem":"sizes_too_small","hold_within_mm":458`
      expect [0, 1].map(at => settings.int_at("devices.{at}.print.font_px")) == [37, font_px]
      expect picked(settings, device: 2) == "M Loose Dark 22"
    }

    change_menu(ada, device, Menu { ..inky, sizes: [SizeEntry { label: "Tiny", font_px: 2 }] })
    expect after_print(ada.get("settings")) == `"problem":"sizes_too_small"`
  })
}

test "the spacing and scheme are a pair that she read fluently, or else that's the problem"
    with scenarios {
  with_e_reader((ada, device, _) => {
    change_menu(ada, device, Menu { ..inky, spacings: [tight] })
    expect picked(ada.get("settings")) == "M Tight Light 25"

    airy = SpacingEntry { label: "Airy", spacing: :extra_wide }
    change_menu(ada, device, Menu { ..inky, spacings: [airy, tight], schemes: [light] })
    expect picked(ada.get("settings")) == "M Tight Light 25"

    sepia = SchemeEntry { label: "Sepia", colors: :brown_on_cream }
    for (spacing, scheme) in [(tight, dark), (loose, sepia)] {
      change_menu(ada, device, Menu { ..inky, spacings: [spacing], schemes: [scheme] })
      for mm in [350, 500] {
        hold_at(ada, device, mm)
        expect after_print(ada.get("settings")) == `"problem":"no_fluent_look"`
      }
    }
  })
}

test "a choice comes from the same visit as the print" with scenarios {
  with_e_reader((ada, _, first) => {
    _ = ada.start_visit().read_to_end(look => needs(47, look))
    expect picked(ada.get("settings")) == "L Tight Light 19"
    expect picked(ada.get("settings?visit_id={first.id()}")) == "M Loose Dark 22"
  })
}

test "a menu has no effect on a visit's trials or its comparison" with scenarios {
  with_e_reader((ada, device, first) => {
    plain = add_device(ada.library, ada.path, e_reader)
    outcomes = [plain, device.id].map(id => {
      prints = ada.start_visit(id).read_to_end(ada_reads).map(it => it.shown.json_at("print"))
      compared = ada.get("comparison?earlier={first.id()}")
      (prints, compared.json_at("later.recommended"), compared.json_at("size"))
    })

    expect outcomes[0] == outcomes[1]
  })
}
