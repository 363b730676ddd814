// The routes for a visit's trials. This is the only module that sends a sentence.
import error
import json { Json }
import server/http { Created, Reply, Request, Response, SignedIn }
import server/private_rows { Private }
import server/rules
import server/saved_state { Tx }
import server/verbs { Verbs }
import ./access
import ./reading/fluency { MissedWords, ReadingMs }
import ./reading/print { Print, print_for }
import ./reading/search { Stage }
import ./reading/sentences { Deck, SentenceNumber }
import ./reading/visit { NotLatestResult, TrialNotOpen, Visit }
import ./state { database, State }
import ./visits

pub fn add_routes(edit router: http.Router<Text>) {
  router.write("POST /readers/:reader_id/visits/:visit_id/trials", begin)
  router.write("POST /readers/:reader_id/visits/:visit_id/trials/:id/result", finish)
  router.write("PUT /readers/:reader_id/visits/:visit_id/trials/:id/result", correct)
  router.write("POST /readers/:reader_id/visits/:visit_id/trials/:id/interruption", interrupt)
}

data TrialResponse is Json { id: SentenceNumber, stage: Stage, sentence: Text, print: Print }
data TrialResult is Json { reading_ms: ReadingMs, missed_words: MissedWords }

fn next_trial(edit deck: Deck, edit visit: Visit) -> TrialResponse {
  // The sentence is new to her, and is shown in the very print that its reading will be saved with.
  claim if succeeds {
    result.sentence == sentences.text_of(result.id)
      and not (old deck).has_dealt(result.id)
      and deck.has_dealt(result.id)
      and visit.open_trial == result.id
      and visit.search.next is some(step)
      and result.print.is_exactly(step.look)
      and result.stage == step.stage
  }

  claim succeeds == (old visit.search.next is not none and old deck.dealt < sentences.supply)
  claim visit.search == old visit.search and visit.latest == old visit.latest

  step =
    visit.search.next else fail error.conflict("This visit is complete.", code: "visit_complete")
  id = deck.deal()
    else fail error.conflict("She has seen every sentence.", code: "no_sentences_left")
  visit.begin_trial(id)
  print = print_for(step.look, visit.search.screen, visit.search.screen)
  TrialResponse { id, stage: step.stage, sentence: sentences.text_of(id), print }
}

// A repeated idempotency key would get the same sentence again, which she may have seen. So this
// route ignores the key, and a retry begins a fresh trial in place of the one that was lost.
fn begin(caller: SignedIn<Text>, request: Request, reader_id: Str, visit_id: Str) -> Response {
  database.write(request, rules.caller(caller).ignore_idempotency_key(), (state, tx) => {
    // The trial that's sent is the one that's saved as open, and her deck remembers its sentence.
    claim if succeeds {
      last next_trial(_, _) returned trial
        and identical(result, Created(trial).respond())
        and saved_visit(state, tx, reader_id, visit_id) is some(later)
        and later.open_trial == trial.id
        and later.latest == saved_visit(old state, tx, reader_id, visit_id)?.latest
        and later.search.next is some(step)
        and trial.print.is_exactly(step.look)
        and saved_deck(old state, tx, reader_id)?.has_dealt(trial.id) == false
        and saved_deck(state, tx, reader_id)?.has_dealt(trial.id) == true
    }

    viewer = access.writer_for(tx)
    var reader = access.reader(state, viewer, reader_id)
    var visit = access.visit(state, viewer, reader_id, visit_id)
    reader.deck = state.deck_of(reader)
    trial = next_trial(edit reader.deck, edit visit)
    state.readers.put((tx.user_id, reader_id), Private(tx.user_id, reader))
    state.visits.put((tx.user_id, reader_id, visit_id), Private(tx.user_id, visit))
    Created(trial).respond()
  })
}

fn finish(
  caller: SignedIn<Text>,
  request: Request,
  reader_id: Str,
  visit_id: Str,
  id: Int,
  sent: TrialResult,
) -> Response {
  database.write(request, caller, (state, tx) => {
    // A result is accepted just if its trial is open, and is then saved as it was sent.
    claim succeeds == (saved_visit(old state, tx, reader_id, visit_id)?.open_trial == id)
    claim if succeeds {
      saved_visit(old state, tx, reader_id, visit_id) is some(earlier)
        and saved_visit(state, tx, reader_id, visit_id) is some(later)
        and later.search.readings.size == earlier.search.readings.size + 1
        and later.search.readings.last()?.ms == sent.reading_ms
        and later.search.readings.last()?.missed_words == sent.missed_words
        and later.latest?.trial == id
    }

    claim state.visits.differs_only_at(old state.visits, (tx.user_id, reader_id, visit_id))

    var visit = access.visit(state, access.writer_for(tx), reader_id, visit_id)
    visit.finish_trial(id, sent.reading_ms, sent.missed_words) catch TrialNotOpen(_) {
      fail not_open()
    }

    state.visits.put((tx.user_id, reader_id, visit_id), Private(tx.user_id, visit))
    http.json_of(200, visits.describe(visit_id, visit))
  })
}

fn correct(
  caller: SignedIn<Text>,
  request: Request,
  reader_id: Str,
  visit_id: Str,
  id: Int,
  sent: TrialResult,
) -> Response {
  database.write(request, caller, (state, tx) => {
    // A correction is accepted just if it names the latest result, which can then be corrected
    // again.
    claim succeeds == (saved_visit(old state, tx, reader_id, visit_id)?.latest?.trial == id)
    claim if succeeds {
      saved_visit(old state, tx, reader_id, visit_id) is some(earlier)
        and saved_visit(state, tx, reader_id, visit_id) is some(later)
        and later.has_corrected(earlier, sent.reading_ms, sent.missed_words)
        and later.latest == earlier.latest
    }

    claim state.visits.differs_only_at(old state.visits, (tx.user_id, reader_id, visit_id))

    var visit = access.visit(state, access.writer_for(tx), reader_id, visit_id)
    visit.correct_result(id, sent.reading_ms, sent.missed_words) catch NotLatestResult(_) {
      fail error.conflict(
        "Only a visit's latest result can be corrected.",
        code: "not_latest_result",
      )
    }

    state.visits.put((tx.user_id, reader_id, visit_id), Private(tx.user_id, visit))
    http.json_of(200, visits.describe(visit_id, visit))
  })
}

fn interrupt(
  caller: SignedIn<Text>,
  request: Request,
  reader_id: Str,
  visit_id: Str,
  id: Int,
) -> Response {
  database.write(request, caller, (state, tx) => {
    // The open trial can always be interrupted. That closes it, and leaves her search as it was.
    claim succeeds == (saved_visit(old state, tx, reader_id, visit_id)?.open_trial == id)
    claim if succeeds {
      saved_visit(old state, tx, reader_id, visit_id) is some(earlier)
        and saved_visit(state, tx, reader_id, visit_id) is some(later)
        and later.open_trial is none
        and later.search == earlier.search
        and later.latest == earlier.latest
    }

    claim state.visits.differs_only_at(old state.visits, (tx.user_id, reader_id, visit_id))

    var visit = access.visit(state, access.writer_for(tx), reader_id, visit_id)
    visit.interrupt_trial(id) catch TrialNotOpen(_) { fail not_open() }
    state.visits.put((tx.user_id, reader_id, visit_id), Private(tx.user_id, visit))
    http.empty(204)
  })
}

fn not_open() -> error.Error {
  error.conflict("That trial isn't the one that's under way.", code: "trial_not_open")
}

spec fn saved_visit(state: State, tx: Tx, reader_id: Str, visit_id: Str) -> Visit? {
  access.saved_visit(state, access.writer_for(tx), reader_id, visit_id)
}

spec fn saved_deck(state: State, tx: Tx, reader_id: Str) -> Deck? {
  state.deck_of(try access.saved_reader(state, access.writer_for(tx), reader_id))
}
