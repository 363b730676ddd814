// The reader and the visit that every scene uses to run trials. How she reads is a function from a
// look to her numbers. reading/samples.tests has the usual ones, such as `needs` and `slows_below`.
import json
import server/scenarios { Reply, TestClient, send_unlogged }
import ./helpers { add_device, add_reader, id_of, result_json, sign_up, with_server }
import ./reading/look { Colors, Look, Spacing }
import ./reading/samples { Outcome, tablet }

// A reader whose first device is the sample tablet.
pub data TestReader { library: TestClient, path: Text, tablet_id: Text }

pub fn TestReader.new(library: TestClient, name: Str = "Ada", menu_id: Str? = none) -> TestReader {
  path = add_reader(library, name)
  TestReader { library, path, tablet_id: add_device(library, path, tablet, menu_id: menu_id) }
}

// Runs a scene on a new server, with one reader in the library "elm".
pub fn with_reader(scene: fn(TestReader)) { with_server(() => scene(TestReader(sign_up("elm")))) }

// Gets something under her path, such as "settings".
pub fn TestReader.get(self, rest: Str) -> Reply { @library.get("{@path}/{rest}") }

// It's on her tablet unless another device is given. Defaults are left for the server to fill in.
pub fn TestReader.start_visit(
  self,
  device_id: Str? = none,
  colors: Colors? = none,
  is_side_test: Bool = false,
) -> TestVisit {
  var body = json.object().put("device_id", device_id else @tablet_id)
  if colors is some(scheme) { body = body.put("colors", scheme) }
  if is_side_test { body = body.put("side_test", true) }
  id = @library.post("{@path}/visits", body.finish()).text_at("id")
  TestVisit { library: @library, path: "{@path}/visits/{id}" }
}

// The scene doesn't record the trials of a visit that's off the record.
pub data TestVisit { library: TestClient, path: Text, is_off_the_record: Bool = false }

// The same as `with_reader`, for a scene that needs only her first visit.
pub fn with_visit(scene: fn(TestVisit)) { with_reader(reader => scene(reader.start_visit())) }

pub fn TestVisit.id(self) -> Str { id_of(@path) }
pub fn TestVisit.show(self) -> Reply { @library.get(@path) }

fn TestVisit.post(self, path: Str, body: Str) -> Reply {
  if not @is_off_the_record { return @library.post(path, body) }
  send_unlogged(@library.new_request("POST", path, body))
}

// `shown` is the reply that has its sentence and its print.
pub data TestTrial { path: Text, shown: Reply, completed_visit: Bool = false }

pub fn TestTrial.sentence(self) -> Text { @shown.text_at("sentence") }

pub fn TestTrial.look(self) -> Look {
  Look {
    font_px: @shown.int_at("print.font_px"),
    spacing: Spacing.from_name(@shown.text_at("print.spacing")) else panic("that's no spacing"),
    colors: Colors.from_name(@shown.text_at("print.colors")) else panic("that's no scheme"),
  }
}

pub fn font_sizes_of(trials: [TestTrial]) -> List<Int> { trials.map(it => it.look().font_px) }

// Begins a trial, and leaves it open.
pub fn TestVisit.begin_trial(self) -> TestTrial {
  shown = @post("{@path}/trials", "")
  TestTrial { path: "{@path}/trials/{shown.int_at("id")}", shown }
}

// Begins a trial, and sends the numbers that `reads` gives for its look.
pub fn TestVisit.read_one(self, reads: fn(Look) -> Outcome) -> TestTrial {
  trial = @begin_trial()
  (ms, missed_words) = reads(trial.look())
  reply = @post("{trial.path}/result", result_json(ms, missed_words))
  expect reply.status() == 200
  TestTrial { ..trial, completed_visit: reply.json_at("is_complete") == "true" }
}

pub fn TestVisit.read_several(self, count: Size, reads: fn(Look) -> Outcome) -> List<TestTrial> {
  List.filled_by(count, _ => @read_one(reads))
}

pub fn TestVisit.read_to_end(self, reads: fn(Look) -> Outcome) -> List<TestTrial> {
  var trials = List<TestTrial>()
  while trials.last()?.completed_visit != true { trials.push(@read_one(reads)) }
  trials
}
