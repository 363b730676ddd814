// Comfortable Print Finder: an HTTP service that runs timed reading trials, to find the print at
// which a reader stays fluent. reading/ has the method, which does no input or output, state.stet
// has the data, and access.stet says who may see it. Most other modules have routes.
//
// Below is what must never happen, and what stops it. `State.rules` covers every route.
//
// What would break SPEC.md's three promises:
// 1. A reader sees a sentence twice. `Deck.deal` never repeats, `State.rules` keeps her deck from
//    going back, and the claims below let only a new trial turn a number into a sentence. A
//    restore moves every deck on, and the same rules let no trial have a sentence that it skipped.
// 2. She's told a size that's smaller than one she read fluently. The claim on `Search` refuses
//    that, and those in print.stet and advice.stet carry it to each device, rounded up.
// 3. An interrupted trial counts against her. The claims below let only a result add a reading.
//
// Her sentences:
// - She can guess print from phrases that she has just read. The order of the sentences and the
//   size of a restore's skip keep them apart, which sentences.tests tries.
// - Failed starts use up her sentences. `main` takes its port before it counts a restore, though
//   it can't if STET_TAKE_OVER is set.
//
// Her readings:
// - A reading is lost from its visit, or counted twice. `State.rules` refuses that.
// - A correction touches another reading, or leaves a trial open whose reading would count for
//   print that she wasn't shown. `State.rules` refuses those too.
// - A slip still counts once it's corrected. no_trace.stet proves that the visit is then what the
//   right numbers would have made it, and settings and comparisons are worked out from visits.
// - A bad start sends her home with nothing. A claim in staircase.stet keeps the search going.
//
// What she's told:
// - She's told to set print that she never saw. The claims in trials.stet tie the print that's sent
//   to the look that's saved, and a test in look.tests pins what each look's names mean.
// - A screen that's too small for her shrinks or withdraws her settings. The claims in advice.stet
//   take them from the earliest visit that no later one says anything against.
// - Testing her in one device's colors spoils her other settings. The claims in advice.stet and
//   visit_picking.stet pass over a side test.
// - A screen that's too small for her, or a change of colors, passes for a change in her sight. The
//   claims in trend.stet refuse such a trend, and one in visits.stet warns her of the screen.
// - She's told to pick what her device doesn't have, what's too small, or a pair that she didn't
//   read fluently. The claims in choice.stet refuse that, and give her a choice whenever there is
//   one. Those in advice.stet tie it to the visit that's named and the menu that's saved.
// - A device is left with a menu that's gone. `State.rules` refuses that.
//
// A library's records:
// - A library reads another's records. access.stet's claims refuse that, whichever route tries.
//   privacy.stet and the two-worlds tests see that a refusal or a list doesn't give them away.
// - A library changes another's records. `State.rules` refuses that.
// - A stranger fills the memory that libraries need. The operator closes joining, and
//   accounts.tests sees that no route then saves anything for a stranger.
// - A helper who has left still gets in. A new password ends every login in the same change, which
//   accounts.tests tries with races, retries and crashes. A restore undoes that, as README.md says.
//   `sign_in` refuses a request that was held back meanwhile, which late_requests.tests tries on
//   every route.
// - A library's records are kept after it leaves. `State.remove_member` won't compile until it
//   lists every table.

import cores
import net
import settings
import system
import server/auth
import server/config
import server/http
import server/members
import server/private_rows
import server/rules
import server/saved_state
import ./access
import ./accounts { Joining }
import ./advice
import ./devices
import ./menus
import ./privacy
import ./readers
import ./reading/no_trace
import ./reading/search { Search }
import ./reading/sentences
import ./reading/visit { Visit }
import ./state { database }
import ./trials
import ./visit_comparison
import ./visits

// A saved row can only be read for the library that owns it. This trusts sign-in, and doesn't hide
// keys or counts.
claim never uses private_rows.read_as except [
  access.viewer_for,
  access.writer_for,
  state.State.rules,
]

// `State.rules` can't tell which route made a change. So these say that a reading comes only from a
// result, that only a correction changes one, and that a sentence is sent only as its trial begins.
claim never uses Search.record except [Visit.finish_trial, Visit.correct_result]
claim never uses Search.rewound_to except [Visit.correct_result]
claim never uses Visit.finish_trial except [trials.finish]
claim never uses Visit.correct_result except [trials.correct]
claim never uses sentences.text_of except [trials.next_trial]
claim never uses trials.next_trial except [trials.begin]

fn add_routes(edit router: http.Router<Text>) {
  accounts.add_routes(edit router)
  readers.add_routes(edit router)
  menus.add_routes(edit router)
  devices.add_routes(edit router)
  visits.add_routes(edit router)
  trials.add_routes(edit router)
  advice.add_routes(edit router)
  visit_comparison.add_routes(edit router)
  router.health("/healthz", () => true)
}

// A token can be ended while a body is on its way, so `:down` has the server read the body and ask
// again. It doesn't wait for a body over the usual limit, so only a route that writes may allow
// one: the store checks the token again as it saves.
fn sign_in(request: http.SignInRequest) -> auth.SignIn<Text> {
  caller = members.identify_caller(request, database.members())
  if caller is :known(_) and request.with_body() is none { :down } else { caller }
}

// HOSTS lists the names that the server answers to, and DATA is the folder for its data.
// AFTER_RESTORE=1 says that the folder has just been put back from a copy, and JOINING_CLOSED=1
// that no library may join.
fn main() {
  system.private_file_modes()  // so that this machine's other users can't read what it saves
  host = settings.host("HOST") else "127.0.0.1"
  port = settings.port("PORT") else 8080
  is_after_restore = settings.bool("AFTER_RESTORE") else false
  joining: Joining = if settings.bool("JOINING_CLOSED") == true { :closed } else { :open }

  http_config = http.Config { max_body: accounts.max_body }

  // Check the settings first, since opening the data may upgrade it, and that can't be undone.
  http_config.validate(host)
  with saved_state.Store = database.open(), settings.Given = settings.give(joining) {
    if is_after_restore {
      // A start that can't listen has to skip nothing. Requests wait at the port until it's served.
      // Port 0 can't be reserved, so it's only tried.
      if port == 0 { _ = net.listen(host, port) }
      config.reserve_port(host, port)
      database.change(rules.no_caller(), (state, _) => state.count_restore())
    }

    // Up to four cores serve requests. They share what's provided above, and each has its own
    // copy of anything that's created inside this call.
    cores.each(config.core_count(port), _ => {
      http.serve(
        host,
        port,
        http_config,
        sign_in,
        http.coded_errors,
        add_routes,
        store: database.upkeep(),
      )
    })
  }
}
