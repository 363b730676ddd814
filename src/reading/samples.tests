// Sample values for tests.
import ./menu { Menu, SchemeEntry, SizeEntry, SpacingEntry }
import ./screen { Screen }

pub const tablet = Screen { width_mm: 200, width_px: 1000, height_px: 750, distance_mm: 400 }
pub const phone = Screen { width_mm: 65, width_px: 390, height_px: 844, distance_mm: 300 }

pub const tight = SpacingEntry { label: "Tight", spacing: :normal }
pub const loose = SpacingEntry { label: "Loose", spacing: :wide }
pub const light = SchemeEntry { label: "Light", colors: :black_on_white }
pub const dark = SchemeEntry { label: "Dark", colors: :white_on_black }

pub const inky = Menu {
  name: "Inky",
  sizes: [
    SizeEntry { label: "L", font_px: 100 },
    SizeEntry { label: "S", font_px: 60 },
    SizeEntry { label: "M", font_px: 77 },
  ],
  spacings: [tight, loose],
  schemes: [light, dark],
}
