import ./samples { tablet }

test convert {
  20, tablet, tablet                                => 20
  20, tablet, Screen { ..tablet, distance_mm: 800 } => 40
  20, tablet, Screen { ..tablet, width_px: 2000 }   => 40
  20, tablet, Screen { ..tablet, width_mm: 400 }    => 10
  20, tablet, Screen { ..tablet, distance_mm: 401 } => 21
  20, tablet, Screen { ..tablet, distance_mm: 399 } => 20
  1, tablet, Screen { ..tablet, distance_mm: 10 }   => 1
  0, tablet, Screen { ..tablet, distance_mm: 800 }  => 0
}

fn degrees(pixels: Int, screen: Screen) -> F64 {
  length_mm = F64(pixels) * F64(screen.width_mm) / F64(screen.width_px)
  length_mm.atan2(F64(screen.distance_mm)).to_degrees()
}

test "a converted length fills the same angle, to within a pixel" (
  pixels: Pixels,
  from: Screen,
  to: Screen,
) {
  converted = convert(pixels, from, to)
  expect degrees(converted, to) >= degrees(pixels, from) - 1e-12
  expect degrees(converted - 1, to) < degrees(pixels, from) + 1e-12
}
