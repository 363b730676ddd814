// Proves that a slip leaves no trace in a visit once it's corrected. Nothing calls this code.
import ./fluency { MissedWords, ReadingMs }
import ./sentences { SentenceNumber }
import ./visit { Visit }

pub data Numbers { ms: ReadingMs, missed_words: MissedWords }

// All that can happen to a visit before it accepts another result.
pub type Event = begin(SentenceNumber) | interrupt(Int) | correct(Int, Numbers)

fn apply(edit visit: Visit, event: Event) {
  match event {
    :begin(trial) => if visit.search.next is not none { visit.begin_trial(trial) }
    :interrupt(trial) => visit.interrupt_trial(trial) catch _ {}
    :correct(trial, sent) => visit.correct_result(trial, sent.ms, sent.missed_words) catch _ {}
  }
}

pub fn corrected_slip_leaves_no_trace(
  visit: Visit,
  slip: Numbers,
  meanwhile: [Event],
  right: Numbers,
) -> Bool {
  claim succeeds and result

  trial = visit.open_trial else return true
  var clean = copy visit, slipped = copy visit
  clean.finish_trial(trial, right.ms, right.missed_words)
  slipped.finish_trial(trial, slip.ms, slip.missed_words)
  for event in meanwhile {
    invariant slipped.latest == clean.latest
      and slipped.started_at == visit.started_at
      and slipped.device_name == visit.device_name
      and slipped.is_side_test == visit.is_side_test
      and slipped.search.screen == visit.search.screen
      and slipped.search.readings.size == visit.search.readings.size + 1
      and slipped.search.readings[..visit.search.readings.size] == visit.search.readings

    apply(edit slipped, event)
  }

  slipped.correct_result(trial, right.ms, right.missed_words)

  // A new field won't compile until it's listed here.
  Visit { started_at, device_name, search, latest, is_side_test, open_trial: _ } = slipped
  started_at == clean.started_at
    and device_name == clean.device_name
    and search == clean.search
    and latest == clean.latest
    and is_side_test == clean.is_side_test
}
