// One sitting at one screen, and the trial that's under way in it.
import server/store
import ./fluency { MissedWords, Reading, ReadingMs }
import ./search { Search }
import ./sentences { SentenceNumber }

// The search keeps the screen as it was measured on the day, whatever becomes of the device.
//
// A trial is known by the number of its sentence. The search hears of a trial only once it has a
// result, which is why an interrupted one can't count against her.
pub type Visit {
  pub readonly started_at: Moment,
  pub readonly device_name: Text,
  pub readonly search: Search,
  pub readonly open_trial: SentenceNumber? = none,
}
  claim @open_trial is none or @search.next is not none

pub Visit is store.Row

pub data TrialNotOpen {}

pub fn Visit.new(started_at: Moment, device_name: Str, take search: Search) -> Visit {
  Visit { started_at, device_name, search }
}

// A trial that was still open is taken to have been interrupted.
pub fn Visit.begin_trial(edit self, trial: SentenceNumber) {
  proved require @search.next is not none
  claim @open_trial == trial and @search == old @search

  @open_trial = trial
}

pub fn Visit.interrupt_trial(edit self, trial: Int) {
  claim succeeds == (old @open_trial == trial)
  claim @search == old @search
  claim @open_trial != trial

  if @open_trial != trial { fail TrialNotOpen {} }
  @open_trial = none
}

pub fn Visit.finish_trial(edit self, trial: Int, ms: ReadingMs, missed_words: MissedWords) {
  claim succeeds == (old @open_trial == trial)
  claim if fails { self == old self }
  claim @search.screen == old @search.screen and @started_at == old @started_at
  claim if succeeds {
    @open_trial is none
      and old @search.next is some(step)
      and @search.readings == old @search.readings + [Reading { look: step.look, ms, missed_words }]
  }

  if @open_trial != trial { fail TrialNotOpen {} }
  @open_trial = none
  @search.record(ms, missed_words)
}
