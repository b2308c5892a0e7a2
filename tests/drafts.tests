// Saving a draft, and resuming it under a form that may have changed. Steps that move to other
// lists are in moved_steps.tests.
import bytes
import json
import wizard { Answers, Draft, Form, Part, Step, StepKey }
import ./support/helpers {
  fill, finished, list, place, plain, reloaded, repeat, route, set_aside, start, status,
}

fn employment() -> List<Part<Text>> {
  [
    plain("country"),
    plain("works"),
    plain("hobby"),
    :step(Step { id: "pay", when: :equals("works", "yes"), depends_on: ["country"] }),
  ]
}

test "a draft keeps what's set aside, and a change that's under way" {
  var session = start(employment())
  fill(edit session, ["UK", "yes", "chess", "900"])
  for (id, answer) in [("works", "no"), ("country", "Peru"), ("works", "yes")] {
    session.answer(StepKey(id), answer)
    session = reloaded(session, Form.new(employment()))
  }

  expect place(session) == "pay"
  expect status(session, "pay") == :needs_confirmation("900", [StepKey("country")])
  expect session.back() and place(session) == "works"
}

test "a draft and a result read back from JSON and from bytes" {
  var session = start(employment())
  fill(edit session, ["UK", "yes", "chess", "900"])
  expect json.decode<Draft<Text>>(json.encode(session.draft())) == session.draft()
  expect bytes.try_decode<Draft<Text>>(bytes.encode(session.draft())) == session.draft()
  expect json.decode<Answers<Text>>(json.encode(session.finish())) == session.finish()
  expect bytes.try_decode<Answers<Text>>(bytes.encode(session.finish())) == session.finish()
}

test "a draft can't get past a step that has been added to the form" {
  var session = start([plain("name"), plain("fax"), plain("town")])
  fill(edit session, ["Ann", "0113"])
  if each(true, false) { fill(edit session, ["Leeds"]) }
  session = reloaded(session, Form.new([plain("name"), plain("email"), plain("town")]))
  expect place(session) == "email" and set_aside(session) == "fax"
}

test "a skip doesn't count once its step is required" {
  var session = start([:step(Step { id: "phone", is_required: false })])
  session.skip(StepKey("phone"))
  expect reloaded(session, Form.new([plain("phone")])).finish() fails :unfinished(_)
}

fn full_name(name: Text, _: Answers<Text>) -> Text? {
  if name.has(' ') { none } else { "give a full name" }
}

test "an answer that the form no longer takes has to be given again" {
  var session = start([plain("name")])
  fill(edit session, ["Ann"])
  session = reloaded(session, Form.new([:step(Step { id: "name", validate: full_name })]))
  expect status(session, "name") == :invalid("Ann", "give a full name")
  expect session.finish() fails :unfinished(_)
  fill(edit session, ["Ann Lee"])
  expect finished(session) == "name=Ann Lee"
}

test "a draft that lists an id twice doesn't put a page on the route twice" {
  var session = start([plain("people")])
  fill(edit session, ["ann ann"])
  session = reloaded(session, Form.new([list("people"), repeat("people", [plain("age")])]))
  expect place(session) == "people" and route(session) == "people age[ann]"
}
