// Saving a draft, and resuming it under a form that may have changed. Steps that move to other
// lists are in moved_steps.tests.
import bytes
import codec
import json
import wizard { Answers, Draft, Form, Part, Step, StepKey, Wizard }
import ./ages { ages_of }
import ./helpers {
  fill, finished, list, place, plain, reloaded, repeat, route, set_aside, start, status,
}

fn employment() -> List<Part<Text>> {
  [
    plain("country"),
    plain("works"),
    plain("hobby"),
    :step(Step { id: "pay", when: :equals("works", "yes"), depends_on: ["country"] }),
  ]
}

test "a draft keeps what's set aside, and a change that's under way" {
  var session = start(employment())
  fill(edit session, ["UK", "yes", "chess", "900"])
  for (id, answer) in [("works", "no"), ("country", "Peru"), ("works", "yes")] {
    session.answer(StepKey(id), answer)
    session = reloaded(session, Form.new(employment()))
  }

  expect place(session) == "pay"
  expect status(session, "pay") == :needs_confirmation("900", [StepKey("country")])
  expect session.back() and place(session) == "works"
}

test "a draft and a result read back from JSON and from bytes" {
  var session = start(employment())
  fill(edit session, ["UK", "yes", "chess", "900"])
  expect json.decode<Draft<Text>>(json.encode(session.draft())) == session.draft()
  expect bytes.try_decode<Draft<Text>>(bytes.encode(session.draft())) == session.draft()
  expect json.decode<Answers<Text>>(json.encode(session.finish())) == session.finish()
  expect bytes.try_decode<Answers<Text>>(bytes.encode(session.finish())) == session.finish()
}

// Apps keep drafts, so a change to this format would lose people's work.
test "the saved format stays the same" {
  var session = start([list("a"), repeat("a", [plain("b")]), plain("c")])
  fill(edit session, ["1", "yes"])
  expect json.encode(session.draft())
    == `{"entries":[[{"step":"a","items":[],"lists":[]},`
      + `{"answer":"1","based_on":{"by_key":[]}}],`
      + `[{"step":"b","items":["1"],"lists":["a"]},`
      + `{"answer":"yes","based_on":{"by_key":[]}}]],`
      + `"current":{"step":"c","items":[]},"has_seen_review":false,"trail":[]}`
}

test "a draft can't get past a step that has been added to the form" {
  var session = start([plain("name"), plain("fax"), plain("town")])
  fill(edit session, ["Ann", "0113"])
  if each(true, false) { fill(edit session, ["Leeds"]) }
  session = reloaded(session, Form.new([plain("name"), plain("email"), plain("town")]))
  expect place(session) == "email" and set_aside(session) == "fax"
}

test "a skip doesn't count once its step is required" {
  var session = start([:step(Step { id: "phone", is_required: false })])
  session.skip(StepKey("phone"))
  expect reloaded(session, Form.new([plain("phone")])).finish() fails :unfinished(_)
}

fn full_name(name: Text, _: Answers<Text>) -> Text? {
  if name.has(' ') { none } else { "give a full name" }
}

test "an answer that the form no longer takes has to be given again" {
  var session = start([plain("name")])
  fill(edit session, ["Ann"])
  session = reloaded(session, Form.new([:step(Step { id: "name", validate: full_name })]))
  expect status(session, "name") == :invalid("Ann", "give a full name")
  expect session.finish() fails :unfinished(_)
  fill(edit session, ["Ann Lee"])
  expect finished(session) == "name=Ann Lee"
}

test "a draft that lists an id twice doesn't put a page on the route twice" {
  var session = start([plain("people")])
  fill(edit session, ["ann ann"])
  session = reloaded(session, Form.new([list("people"), repeat("people", [plain("age")])]))
  expect place(session) == "people" and route(session) == "people age[ann]"
}

// One draft, as the package wrote it before it recorded lists. Adult 1 is 40.
const first_json =
  `{"entries":[[{"step":"adults","items":[]},{"answer":"1","based_on":{"by_key":[]}}],`
    + `[{"step":"children","items":[]},{"answer":"1","based_on":{"by_key":[]}}],`
    + `[{"step":"age","items":["1"]},{"answer":"40","based_on":{"by_key":[]}}]],`
    + `"has_seen_review":true,"trail":[]}`

const first_hex = "84161fbf6289a8abed60e0016682f6094bdd60466164756c7473825f9dc9ea413181afd86082f609"
  + "4bdd60486368696c6472656e825f9dc9ea413181afd86082f6094bdd61413143616765825f9dc9ea42343081afd860"

test "a draft that has no lists takes those of the first form to repeat its step" {
  draft = json.decode<Draft<Text>>(first_json)
  expect codec.from_hex(first_hex) is some(saved) and bytes.try_decode<Draft<Text>>(saved) == draft

  // It may be resumed first under a form that has no such step, or doesn't repeat it.
  first = each(ages_of("adults"), Form<Text>.new([]), Form.new([plain("age")]))
  var session = Wizard.resume(first, draft)
  session = reloaded(session, ages_of("adults"))
  expect finished(session) == "adults=1 children=1 age[1]=40"
  expect status(reloaded(session, ages_of("children")), "age[1]") == :unanswered
}
