import random
import ./look { Spacing }
import ./model { Model }
import ./samples { erratic_reading, Outcome, phone, run_search, slows_below, tablet }

fn Search.sizes_tried(self) -> List<Int> { @readings.map(reading => reading.look.font_px) }

// The chart has 15 sizes, and each takes at most three readings. Then each of the three spacings
// and the four schemes takes two.
const most_readings = 15 * 3 + (3 + 4) * 2

test "the size goes down in twos, and back up in ones" {
  search = run_search((look, _) => slows_below(30, look))
  expect search.sizes_tried() == [93, 93, 93, 59, 37, 24, 24, 30, 30] + List.filled(14, 30)
  expect search.best_speed == 150
}

test "it finds the size at which speed falls away, wherever that is" {
  size = each(font_sizes(tablet))
  expect run_search((look, _) => slows_below(size, look)).recommended?.font_px == size
}

test "missing words counts as falling away, however fast she is" {
  search = run_search((look, _) => (3_000, if look.font_px >= 37 { 1 } else { 2 }))
  expect search.recommended?.font_px == 37
}

test "one stumble or one slip of the timer doesn't change the size" {
  (size, odd_one) = (each(font_sizes(tablet)), each(0..12))
  odd_ms: ReadingMs = each(1_000, 30_000)
  search =
    run_search((look, at) => if at == odd_one { (odd_ms, 0) } else { slows_below(size, look) })
  expect search.recommended?.font_px == size
}

test "a reader who is slow in very large print still gets her size" {
  search =
    run_search((look, _) => if look.font_px > 50 { (20_000, 0) } else { slows_below(24, look) })
  expect search.recommended?.font_px == 24
}

// She's fluent once at 37 and once at 30, and then stumbles twice at each.
test "a reader who starts slowly and stumbles on the way up is tried in larger print" {
  search = run_search((look, at) => {
    if at < 4 {
      (5_500, 0)
    } else {
      (slows_below(30, look).0, if 8 <= at < 12 { 2 } else { 0 })
    }
  })

  expect search.sizes_tried()[..12] == [93, 93, 93, 59, 37, 24, 24, 30, 30, 30, 37, 37]
  expect search.recommended?.font_px == 47
}

test "a reader who misses words in large print is tried in smaller" {
  search = run_search((look, _) => match look.font_px {
    59..=93 => (4_000, 2)
    30..=47 => (4_000, 0)
    else => (14_000, 3)
  })

  expect search.sizes_tried() == [93, 93, 59, 59, 37, 37, 24, 24, 30, 30] + List.filled(14, 30)
  expect search.recommended?.font_px == 30
}

test "after a bad start, her best speed doesn't come from print that's too small" {
  search =
    run_search((look, _) => if look.font_px == 93 { (4_000, 2) } else { slows_below(59, look) })
  expect search.sizes_tried() == [93, 93, 59, 59, 37, 37, 47, 47] + List.filled(14, 59)
  expect search.recommended?.font_px == 59
}

test "after a bad start, a size that she reads once well and once badly takes a third reading" {
  is_third_good = each(true, false)
  search = run_search((look, at) => {
    if at is 0 | 1 | 3 or (at == 4 and not is_third_good) {
      (4_000, 2)
    } else {
      slows_below(24, look)
    }
  })

  expect search.sizes_tried()[..7] == [93, 93, 59, 59, 59, 37, if is_third_good { 24 } else { 37 }]
}

// Each reader has one fast sentence early on. Her next makes the slow ones look like falling away.
test "a size that she got through doesn't become a bad start when she speeds up" {
  fast = (3_000, 0)
  slow = (6_000, 0)
  missed = (4_000, 2)
  (start, sizes): (List<Outcome>, List<Int>) = each(
    ([fast, slow, slow], [93, 93, 93, 59, 37]),
    ([fast, missed, missed, slow, slow], [93, 93, 93, 59, 59, 37, 24]),
  )

  search = run_search((_, at) => start.get(at) else fast)
  expect search.sizes_tried()[..sizes.size] == sizes
}

// README.md gives this limit.
test "a reader who stumbles at the only size that suits her can get too small a size" {
  search = run_search((look, at) => if at < 2 { (4_000, 2) } else { slows_below(93, look) })
  expect search.recommended?.font_px == 10
}

test "a reader who fails her first three sizes, but was fluent once, is tried on the way up" {
  search = run_search((look, at) => {
    if at is 1 | 2 { (4_000, 2) } else if look.font_px >= 74 { (4_000, 0) } else { (14_000, 3) }
  })

  expect search.sizes_tried().first_items(11) == [93, 93, 93, 59, 59, 37, 37, 47, 47, 74, 74]
  expect search.recommended?.font_px == 74
}

type Stumble = Int where 2 <= it <= 10

// `start` has the words that she misses in each of her first sentences, if she stumbles on it.
test "however her first four sentences go, a steady reader gets a size" (
  start: [Stumble?; 4],
  stumble_ms: ReadingMs,
) {
  for size in font_sizes(tablet) {
    search = run_search((look, at) => {
      if at < 4 and start[at] is some(missed) {
        (stumble_ms, missed)
      } else {
        slows_below(size, look)
      }
    })

    expect search.recommended is not none

    // Whatever the start, she then has two readings in print that she's at ease in.
    if size <= 37 { expect search.recommended?.font_px == size }
  }
}

test "a reader who can't read any print is asked twice at three sizes, and gets no size" {
  search = run_search((_, _) => (20_000, 8))
  expect search.sizes_tried() == [93, 93, 59, 59, 37, 37] and search.recommended is none
}

test "a bad start is over once she has got through a size" {
  search = run_search((look, _) => (4_000, if look.font_px == 59 { 0 } else { 2 }))
  expect search.sizes_tried()[..8] == [93, 93, 59, 59, 37, 37, 47, 47]
  expect search.recommended?.font_px == 59
}

test "a reader who is always very slow gets no size" {
  search = run_search((_, _) => (20_000, 0))
  expect search.sizes_tried() == [93, 93, 93, 59, 37, 24, 15, 10] and search.recommended is none
}

test "spacings are compared there and back, and then colors in the winning spacing" {
  search =
    run_search((look, _) => if look.spacing is :wide { (3_000, 0) } else { slows_below(30, look) })
  spacings = search.readings[9..15].map(reading => reading.look.spacing)
  expect spacings == [:normal, :wide, :extra_wide, :extra_wide, :wide, :normal]
  expect search.readings[15..].all(reading => reading.look.spacing is :wide)
  expect Colors.all.all(colors => search.readings[15..].count(it => it.look.colors == colors) == 2)
}

test "it finds the spacing and the colors that she reads fastest" {
  (spacing, colors) = (each(Spacing.all), each(Colors.all))
  search = run_search((look, _) => {
    help = [look.spacing == spacing, look.colors == colors].count(is_liked => is_liked)
    (slows_below(30, look).0 - 400 * help, 0)
  })

  expect search.recommended == Look { font_px: 30, spacing, colors }
}

test "a rival doesn't win by a hair, or by being fast with missed words" {
  rival: Outcome = each((4_000, 0), (3_850, 0), (1_500, 2))
  plain = Look { font_px: 30, spacing: :normal, colors: :black_on_white }
  search =
    run_search((look, at) => if at < 9 or look == plain { slows_below(30, look) } else { rival })
  expect search.recommended == plain
}

// She reads 200 words a minute in other print. 2,857 ms is 210 a minute, and 2,858 ms is 209.
test "a spacing or a scheme wins at just 5% faster over both readings" {
  plain = Look { font_px: 30, spacing: :normal, colors: :black_on_white }
  rival = each(Look { ..plain, spacing: :wide }, Look { ..plain, colors: :white_on_black })
  second_ms: ReadingMs = each(2_857, 2_858)
  var times_read = 0
  search = run_search((look, _) => {
    if look != rival {
      return (if look.font_px >= 30 { 3_000 } else { 8_000 }, 0)
    }

    times_read += 1
    (if times_read == 1 { 2_857 } else { second_ms }, 0)
  })

  expect search.recommended == if second_ms == 2_857 { rival } else { plain }
}

test "of two rivals that tie, the one that's tried first wins" {
  search = run_search((look, _) => if look.spacing is :normal {
    slows_below(30, look)
  } else {
    (3_000, 0)
  })

  expect search.recommended?.spacing == :wide
}

test "tiring during the comparisons doesn't lose her size" {
  search = run_search((look, at) => if at < 9 { slows_below(30, look) } else { (30_000, 5) })
  expect search.recommended == Look { font_px: 30, spacing: :normal, colors: :black_on_white }
}

test "a spacing that the screen has no room for isn't tried" {
  var search =
    Search.start(Screen { ..tablet, height_px: 450 }, :white_on_black) else panic("there's room")
  while search.next is some(step) {
    expect step.look.spacing is :normal
    search.record(slows_below(93, step.look).0, 0)
  }

  expect search.recommended == Look { font_px: 93, spacing: :normal, colors: :white_on_black }
}

test "whatever she does, the search ends, and recommends only print that she read well" (
  screen: Screen,
  colors: Colors,
  seed: u32,
) {
  var search = Search.start(screen, colors) else return
  var rng = random.new(seed)
  while search.next is some(step) {
    expect step.look.fits(screen) and search.readings.size < most_readings
    search.record(3_000 + rng.below(1_500), if rng.below(8) == 0 { 3 } else { 0 })
  }

  if search.recommended is some(look) {
    expect search.readings.count(it => it.look == look and it.missed_words == 0) >= 2
  }
}

// Real readers slow down gradually, and vary from one sentence to the next. This one is steady from
// 30 pixels up, has 70% of her speed at 24 and 49% at 19, and is up to 15% off on each sentence.
test "an uneven reader is nearly always given her size, in a short visit" {
  var rng = random.new(1), found = List<Int>()
  for _ in 0..200 {
    search = run_search((look, _) => {
      steps_too_small = [30, 24, 19, 15, 12].count(size => look.font_px < size)
      ms = 4_000.0 / 0.7.powi(steps_too_small) / (0.85 + 0.3 * rng.float())
      (ms.to_int(1_000, 600_000) else panic("that's a reading time"), 0)
    })

    expect search.readings.size <= 35
    found.push(search.recommended?.font_px else panic("she was fluent"))
  }

  expect found.count(size => size == 30) >= 160
  expect found.count(size => 24 <= size <= 37) >= 195
  expect found.all(size => size >= 24)
}

test "she leaves with no size only once there's nothing left to try" (seed: u32) {
  for reader in Int(seed) * 20..Int(seed) * 20 + 20 {
    search = run_search((look, at) => erratic_reading(reader, look, at))
    fluent = search.readings.filter(it => it.is_fluent(search.best_speed))
    if search.recommended is not none or fluent.is_empty() { continue }

    smallest = search.sizes_tried().min() else panic("she has read")
    for size in font_sizes(tablet).filter(size => size >= smallest) {
      times_fluent = fluent.count(it => it.look.font_px == size)
      times_tried = search.sizes_tried().count(tried => tried == size)
      expect times_fluent < 2 and times_tried - times_fluent >= 2
    }
  }
}

// The short tablet has no room for some spacings, and the distant phone has only two sizes.
test "the search shows and recommends just what a plain model does" (seed: u32, colors: Colors) {
  screens = [
    tablet,
    phone,
    Screen { ..tablet, height_px: 450 },
    Screen { ..phone, distance_mm: 2_000 },
  ]
  for i, screen in screens {
    reader = Int(seed) * 4 + i
    var search = Search.start(screen, colors) else panic("there's room"), model = Model {}
    while search.next is some(step) {
      expect search.readings.size < most_readings
      (ms, missed_words) = erratic_reading(reader, step.look, search.readings.size)
      search.record(ms, missed_words)
    }

    recommended = model.run(screen, colors, (look, at) => erratic_reading(reader, look, at))
    expect search.readings == model.readings
    expect search.recommended == recommended and search.best_speed == model.best
  }
}
