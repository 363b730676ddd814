// A visit as README.md describes it, written as one plain procedure. It's kept apart from the real
// search on purpose, and shares only the list of sizes and the estimate of what fits.
import ./fluency { MissedWords, Reading, ReadingMs }
import ./look { Colors, font_sizes, Look, Spacing }
import ./screen { Screen }

pub type Model { pub readings: List<Reading> = [], pub best: Int = 0 }

fn speed(reading: Reading) -> Int { (10 - reading.missed_words) * 60_000 / reading.ms }

fn Model.keeps_pace(self, reading: Reading) -> Bool {
  reading.missed_words <= 1 and speed(reading) * 5 >= @best * 4
}

fn Model.is_fluent(self, reading: Reading) -> Bool { @keeps_pace(reading) and speed(reading) >= 40 }

fn Model.show(edit self, look: Look, read: fn(Look, Int) -> (ReadingMs, MissedWords)) -> Reading {
  (ms, missed_words) = read(look, @readings.size)
  reading = Reading { look, ms, missed_words }
  @readings.push(reading)
  reading
}

fn Model.show_size(edit self, look: Look, read: fn(Look, Int) -> (ReadingMs, MissedWords)) {
  _ = @show(look, read)
  speeds = @readings.filter(it => it.missed_words <= 1).map(speed).sorted().reversed()
  @best = speeds.get(1) else 0
}

fn Model.find_size(
  edit self,
  looks: [Look],
  read: fn(Look, Int) -> (ReadingMs, MissedWords),
) -> Look? {
  var at = looks.size - 1, sizes_failed = 0, has_got_through = false
  loop {
    @show_size(looks[at], read)
    here = @readings.filter(it => it.look == looks[at])
    if here.count(it => not @keeps_pace(it)) >= 2 {
      sizes_failed += 1
      if has_got_through or sizes_failed == 3 { break }
    } else {
      needed = if sizes_failed > 0 and not has_got_through { 2 } else { 1 }
      if @readings.size < 3 or here.count(it => @keeps_pace(it)) < needed { continue }
      has_got_through = true
    }

    if at == 0 { break }
    at = max(at - 2, 0)
  }

  while at < looks.size and @readings.any(it => @is_fluent(it)) {
    here = @readings.filter(it => it.look == looks[at])
    if here.count(it => @is_fluent(it)) >= 2 { return looks[at] }
    if here.count(it => not @is_fluent(it)) >= 2 { at += 1 } else { @show_size(looks[at], read) }
  }

  none
}

fn Model.compare(
  edit self,
  current: Look,
  others: [Look],
  read: fn(Look, Int) -> (ReadingMs, MissedWords),
) -> Look {
  looks = [current] + others.filter(look => look != current)
  if looks.size == 1 { return current }
  there = looks.map(look => @show(look, read))
  back = looks.reversed().map(look => @show(look, read)).reversed()

  var winner = current, to_beat = 0
  for i, look in looks {
    total = speed(there[i]) + speed(back[i])
    is_faster = total * 20 >= (speed(there[0]) + speed(back[0])) * 21 and total > to_beat
    if is_faster and @is_fluent(there[i]) and @is_fluent(back[i]) {
      winner = look
      to_beat = total
    }
  }

  winner
}

// Returns the look to recommend. `read` is given a look and the number of readings so far.
pub fn Model.run(
  edit self,
  screen: Screen,
  colors: Colors,
  read: fn(Look, Int) -> (ReadingMs, MissedWords),
) -> Look? {
  sizes = font_sizes(screen).map(font_px => Look { font_px, spacing: :normal, colors })
  sized = try @find_size(sizes, read)
  spacings = Spacing.all.map(spacing => Look { ..sized, spacing })
  spaced = @compare(sized, spacings.filter(look => look.fits(screen)), read)
  @compare(spaced, Colors.all.map(scheme => Look { ..spaced, colors: scheme }), read)
}
