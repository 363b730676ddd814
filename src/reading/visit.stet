// One sitting at one screen, and the trial that's under way in it.
import server/store
import ./fluency { MissedWords, Reading, ReadingMs }
import ./search { Checkpoint, Search }
import ./sentences { SentenceNumber }

// The trial whose result can still be corrected, and where the search stood before that result.
pub data LatestResult { trial: SentenceNumber, before: Checkpoint }

// The search keeps the screen as it was measured on the day, whatever becomes of the device.
//
// A trial is known by the number of its sentence. The search hears of a trial only once it has a
// result, which is why an interrupted one can't count against her.
pub type Visit {
  pub readonly started_at: Moment,
  pub readonly device_name: Text,
  pub readonly search: Search,
  pub readonly open_trial: SentenceNumber? = none,
  pub readonly latest: LatestResult? = none,  // none if it was saved before there were corrections
  pub readonly is_side_test: Bool = false,
}
  claim @open_trial is none or @search.next is not none
  claim if @latest is some(latest) { @search.can_rewind_to(latest.before) }

pub Visit is store.Row

pub data TrialNotOpen {}
pub data NotLatestResult {}

pub fn Visit.new(
  started_at: Moment,
  device_name: Str,
  take search: Search,
  is_side_test: Bool = false,
) -> Visit {
  Visit { started_at, device_name, search, is_side_test }
}

// Whether her settings or her comparison may use this visit without being given its id.
pub fn Visit.counts_by_default(self) -> Bool { not @is_side_test and @search.has_tested_size() }

// A trial that was still open is taken to have been interrupted.
pub fn Visit.begin_trial(edit self, trial: SentenceNumber) {
  proved require @search.next is not none
  claim @open_trial == trial and @search == old @search and @latest == old @latest

  @open_trial = trial
}

pub fn Visit.interrupt_trial(edit self, trial: Int) {
  claim succeeds == (old @open_trial == trial)
  claim @search == old @search and @latest == old @latest
  claim @open_trial != trial

  if @open_trial != trial { fail TrialNotOpen {} }
  @open_trial = none
}

pub fn Visit.finish_trial(edit self, trial: Int, ms: ReadingMs, missed_words: MissedWords) {
  claim succeeds == (old @open_trial == trial)
  claim if fails { self == old self }
  claim @search.screen == old @search.screen and @started_at == old @started_at
  claim @is_side_test == old @is_side_test
  claim if succeeds {
    @open_trial is none
      and @latest?.trial == trial
      and old @search.next is some(step)
      and @search.readings == old @search.readings + [Reading { look: step.look, ms, missed_words }]
  }

  if @open_trial != trial { fail TrialNotOpen {} }
  @open_trial = none
  @latest = LatestResult { trial, before: @search.checkpoint() }
  @search.record(ms, missed_words)
}

// Takes the latest result again, with the right numbers.
pub fn Visit.correct_result(edit self, trial: Int, ms: ReadingMs, missed_words: MissedWords) {
  claim succeeds == (old @latest?.trial == trial)
  claim if fails { self == old self }
  claim @search.screen == old @search.screen and @started_at == old @started_at
  claim @latest == old @latest and @is_side_test == old @is_side_test
  claim if succeeds { @has_corrected(old self, ms, missed_words) }

  latest = @latest else fail NotLatestResult {}
  if latest.trial != trial { fail NotLatestResult {} }
  var search = @search.rewound_to(latest.before)
  search.record(ms, missed_words)

  // An open trial's reading is saved with the next step's look, so she has to have been shown that.
  if search.next?.look != @search.next?.look { @open_trial = none }
  @search = search
}

// Whether these are the readings of `earlier`, with only the last one's numbers replaced, and its
// open trial is still open just if the visit still calls for that print.
pub spec fn Visit.has_corrected(self, earlier: Visit, ms: Int, missed_words: Int) -> Bool {
  (was, now) = (earlier.search, @search)
  keeps_print = now.next?.look == was.next?.look
  now.readings.size == was.readings.size
    and (every at in 0..was.readings.size - 1 { now.readings[at] == was.readings[at] })
    and now.readings.last() is some(corrected)
    and corrected.look == was.readings.last()?.look
    and corrected.ms == ms
    and corrected.missed_words == missed_words
    and @open_trial == if keeps_print { earlier.open_trial } else { none }
}
