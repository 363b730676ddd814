import ./look { Colors }
import ./model { Model }
import ./samples { ada_reads, erratic_reading, phone, tablet }
import ./screen { Screen }

fn new_visit(screen: Screen = tablet, colors: Colors = :black_on_white) -> Visit {
  Visit(Moment.epoch(), "tablet", Search.start(screen, colors) else panic("there's room"))
}

// Ada's visit after that many readings. Her trials are numbered from 1.
fn ada_after(readings: Int) -> Visit {
  var visit = new_visit()
  for trial in 1..=readings {
    (ms, missed_words) = ada_reads(visit.search.next?.look else panic("she has more to read"))
    visit.begin_trial(trial)
    visit.finish_trial(trial, ms, missed_words)
  }

  visit
}

test "only the latest result can be corrected" {
  var visit = ada_after(4)
  visit.begin_trial(5)
  before = copy visit
  expect visit.correct_result(each(-1, 0, 3, 5), 5_000, 0) fails NotLatestResult {}
  expect visit == before

  var unread = new_visit()
  expect unread.correct_result(0, 5_000, 0) fails NotLatestResult {}
}

// Her fifth trial is at 37 pixels, and would have been at 59 after a slow fourth.
test "a correction discards the open trial just if she should now be shown other print" {
  ms: ReadingMs = each(4_100, 40_000)
  var visit = ada_after(4)
  visit.begin_trial(5)
  visit.correct_result(4, ms, 0)
  expect visit.open_trial == if ms == 4_100 { some(5) } else { none }
}

test "a correction that completes the visit discards its open trial" {
  var visit = new_visit()
  for trial in 1..=6 {
    visit.begin_trial(trial)
    visit.finish_trial(trial, 14_000, if trial == 6 { 0 } else { 3 })
  }

  visit.begin_trial(7)
  visit.correct_result(6, 14_000, 3)
  expect visit.search.next is none and visit.open_trial is none
}

// The model knows nothing of corrections, and is only given the right numbers.
test "a visit whose every result was corrected goes as it would have with no slip" (
  seed: u32,
  colors: Colors,
) {
  for i, screen in [tablet, phone, Screen { ..tablet, height_px: 450 }] {
    reader = Int(seed) * 3 + i
    var slipped = new_visit(screen, colors), clean = new_visit(screen, colors), model = Model {}
    while clean.search.next is some(step) {
      trial = clean.search.readings.size
      (ms, missed_words) = erratic_reading(reader, step.look, trial)
      clean.begin_trial(trial)
      clean.finish_trial(trial, ms, missed_words)

      slipped.begin_trial(trial)
      slipped.finish_trial(trial, 1_000, 0)
      slipped.correct_result(trial, 40_000, 3)
      slipped.correct_result(trial, ms, missed_words)
      expect slipped == clean
    }

    recommended = model.run(screen, colors, (look, at) => erratic_reading(reader, look, at))
    expect slipped.search.readings == model.readings
    expect slipped.search.recommended == recommended and slipped.search.best_speed == model.best
  }
}
