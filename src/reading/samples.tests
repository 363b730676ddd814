// Sample values for tests.
import ./screen { Screen }

pub const tablet = Screen { width_mm: 200, width_px: 1000, height_px: 750, distance_mm: 400 }
pub const phone = Screen { width_mm: 65, width_px: 390, height_px: 844, distance_mm: 300 }
