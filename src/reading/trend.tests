import ./fluency { ReadingMs }
import ./samples { phone, tablet }

test "one step of the chart is about the same, and two are a change" {
  expect change_between(30, tablet, 37, tablet)
    == SizeChange { trend: :about_the_same, percent: 123 }
  expect change_between(30, tablet, 24, tablet)
    == SizeChange { trend: :about_the_same, percent: 80 }
  expect change_between(30, tablet, 47, tablet) == SizeChange { trend: :needs_larger, percent: 156 }
  expect change_between(30, tablet, 19, tablet)
    == SizeChange { trend: :manages_smaller, percent: 63 }
}

test "sizes are compared by how large they look, and not by their pixels" {
  expect change_between(30, tablet, 27, phone)
    == SizeChange { trend: :about_the_same, percent: 100 }
  closer = Screen { ..tablet, distance_mm: 200 }
  expect change_between(30, tablet, 30, closer) == SizeChange { trend: :needs_larger, percent: 200 }
}

test "a trend begins at just 40%, in either direction" {
  expect change_between(1000, tablet, 1399, tablet).trend == :about_the_same
  expect change_between(1000, tablet, 1400, tablet).trend == :needs_larger
  expect change_between(1399, tablet, 1000, tablet).trend == :about_the_same
  expect change_between(1400, tablet, 1000, tablet).trend == :manages_smaller
}

// `need` is the font size under which she slows down, in millionths of its distance. It runs from
// about 0.2 logMAR to beyond the top of the chart.
type Need = Int where 5_000 <= it <= 160_000
type Distance = Int where 250 <= it <= 1_000
data ReaderAtScreen { need: Need, is_on_phone: Bool, distance_mm: Distance }

fn ReaderAtScreen.screen(self) -> Screen {
  Screen { ..if @is_on_phone { phone } else { tablet }, distance_mm: @distance_mm }
}

fn ReaderAtScreen.size_of(self, font_px: Int) -> Int {
  screen = @screen()
  1_000_000 * font_px * screen.width_mm / (screen.width_px * screen.distance_mm)
}

// Whether the screen has room for print that's at least half as large again as she needs.
fn ReaderAtScreen.has_room_to_spare(self) -> Bool {
  look.font_sizes(@screen()).any(font_px => @size_of(font_px) * 2 >= @need * 3)
}

fn ReaderAtScreen.search(self) -> Search {
  var search = Search.start(@screen(), :black_on_white) else panic("there's room")
  while search.next is some(step) {
    size = min(@size_of(step.look.font_px), @need)
    search.record(ReadingMs(min(2_000 * @need.pow(2) / size.pow(2), 600_000)), 0)
  }

  search
}

test "a size that's too small for her always comes with a warning" (reader: ReaderAtScreen) {
  search = reader.search()
  told = search.recommended else return
  if reader.size_of(told.font_px) * 100 < reader.need * 85 { expect search.may_need_larger() }
  if reader.has_room_to_spare() { expect not search.may_need_larger() }
}

// From 400 mm the tablet has room for a size of 46,500.
test "a reader who outgrows her screen needs larger print, and after that it's unknown" {
  searches = [20_000, 50_000, 90_000].map(
    need => ReaderAtScreen { need, is_on_phone: false, distance_mm: 400 }.search()
  )
  expect size_change(searches[0], searches[1]).trend == :needs_larger
  expect size_change(searches[1], searches[0]).trend == :manages_smaller
  expect size_change(searches[1], searches[2]) == SizeChange { trend: :unknown, percent: none }
}

test "on any two screens, a trend is true of her sight" (
  earlier: ReaderAtScreen,
  later: ReaderAtScreen,
) {
  match size_change(earlier.search(), later.search()).trend {
    :needs_larger => expect later.need > earlier.need
    :manages_smaller => expect later.need < earlier.need
    :about_the_same => expect later.need < 2 * earlier.need and earlier.need < 2 * later.need
    :unknown => expect not (earlier.has_room_to_spare() and later.has_room_to_spare())
  }
}
