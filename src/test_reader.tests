// The reader and the visit that every scene uses to run trials. How she reads is a function from a
// look to her numbers. reading/samples.tests has the usual ones, such as `needs` and `slows_below`.
import json
import server/scenarios { Reply, TestClient }
import ./helpers { add_device, add_reader, id_of, result_json, sign_up, with_server }
import ./reading/look { Colors, Look, Spacing }
import ./reading/samples { Outcome, tablet }

// A reader whose first device is the sample tablet.
pub data TestReader { library: TestClient, path: Text, tablet_id: Text }

pub fn TestReader.new(library: TestClient, name: Str = "Ada") -> TestReader {
  path = add_reader(library, name)
  TestReader { library, path, tablet_id: add_device(library, path, tablet) }
}

// Runs a scene on a new server, with one reader in the library "elm".
pub fn with_reader(scene: fn(TestReader)) { with_server(() => scene(TestReader(sign_up("elm")))) }

// Gets something under her path, such as "settings".
pub fn TestReader.get(self, rest: Str) -> Reply { @library.get("{@path}/{rest}") }

// It's on her tablet unless another device is given. Defaults are left for the server to fill in.
pub fn TestReader.start_visit(
  self,
  device_id: Str? = none,
  colors: Colors? = none,
  is_side_test: Bool = false,
) -> TestVisit {
  var body = json.object().put("device_id", device_id else @tablet_id)
  if colors is some(scheme) { body = body.put("colors", scheme) }
  if is_side_test { body = body.put("side_test", true) }
  id = @library.post("{@path}/visits", body.finish()).text_at("id")
  TestVisit { library: @library, path: "{@path}/visits/{id}" }
}

pub data TestVisit { library: TestClient, path: Text }

// The same as `with_reader`, for a scene that needs only her first visit.
pub fn with_visit(scene: fn(TestVisit)) { with_reader(reader => scene(reader.start_visit())) }

pub fn TestVisit.id(self) -> Str { id_of(@path) }
pub fn TestVisit.show(self) -> Reply { @library.get(@path) }

// `shown` is the reply that has its sentence and its print.
pub data TestTrial { path: Text, shown: Reply, completed_visit: Bool = false }

pub fn TestTrial.sentence(self) -> Text { @shown.text_at("sentence") }

pub fn TestTrial.look(self) -> Look {
  Look {
    font_px: @shown.int_at("print.font_px"),
    spacing: json.decode<Spacing>(@shown.json_at("print.spacing")),
    colors: json.decode<Colors>(@shown.json_at("print.colors")),
  }
}

pub fn font_sizes_of(trials: [TestTrial]) -> List<Int> {
  trials.map(trial => trial.shown.int_at("print.font_px"))
}

// Begins a trial, and leaves it open.
pub fn TestVisit.begin_trial(self) -> TestTrial {
  shown = @library.post("{@path}/trials", "")
  TestTrial { path: "{@path}/trials/{shown.int_at("id")}", shown }
}

// Begins a trial, and sends the numbers that `reads` gives for its look.
pub fn TestVisit.read_one(self, reads: fn(Look) -> Outcome) -> TestTrial {
  trial = @begin_trial()
  (ms, missed_words) = reads(trial.look())
  reply = @library.post("{trial.path}/result", result_json(ms, missed_words))
  expect reply.status() == 200
  TestTrial { ..trial, completed_visit: reply.json_at("is_complete") == "true" }
}

pub fn TestVisit.read_several(self, count: Size, reads: fn(Look) -> Outcome) -> List<TestTrial> {
  List.filled_by(count, _ => @read_one(reads))
}

pub fn TestVisit.read_to_end(self, reads: fn(Look) -> Outcome) -> List<TestTrial> {
  var trials = List<TestTrial>()
  while trials.last()?.completed_visit != true { trials.push(@read_one(reads)) }
  trials
}
