// Apps keep drafts, records and lists, so a change to these formats would lose people's work, or
// let a marked answer through.
import json
import wizard { Form, Step, StepKey, Wizard }
import ./support/ages { adult_of_17 }
import ./support/helpers { fill, list, plain, repeat, start }

test "the saved format of a draft stays the same" {
  var session = start([list("a"), repeat("a", [plain("b")]), plain("c")])
  fill(edit session, ["1", "yes"])
  expect json.encode(session.draft())
    == `{"entries":[[{"step":"a","items":[],"lists":[]},`
      + `{"answer":"1","based_on":{"by_key":[]}}],`
      + `[{"step":"b","items":["1"],"lists":["a"]},`
      + `{"answer":"yes","based_on":{"by_key":[]}}]],`
      + `"current":{"step":"c","items":[]},"has_seen_review":false,"trail":[]}`
}

test "the saved formats of a change and its list stay the same" {
  var session = start([plain("a")])
  fill(edit session, ["1"])
  session = Wizard.resume(Form.new([plain("a"), plain("b")]), session.draft())
  session.answer(StepKey("a"), "2")
  fill(edit session, ["3"])
  expect json.encode(session.draft()).ends_with(
    `"change":{"earlier":[[{"step":"a","items":[],"lists":[]},`
      + `{"answer":"1","based_on":{"by_key":[]}}],`
      + `[{"step":"b","items":[],"lists":[]},null]],"is_under_way":false}}`
  )
  expect json.encode(session.changes())
    == `[{"key":{"step":"a","items":[]},"kind":"changed","before":"1","after":"2"},`
      + `{"key":{"step":"b","items":[]},"kind":"changed","after":"3"}]`
}

test "the saved format of a mark whose earlier value is erased stays the same" {
  var session = start([plain("a"), :step(Step { id: "b", depends_on: ["a"] })])
  fill(edit session, ["1", "2"])
  session.answer(StepKey("a"), "3")
  session.erase_taken_back()
  expect json.encode(session.draft())
    .contains(`{"answer":"2","based_on":{"by_key":[]},"erased":[{"step":"a","items":[]}]}`)
}

test "the saved formats of a dependency's lists and of a record stay the same" {
  session = adult_of_17().kept
  based_on =
    `"based_on":{"by_key":[[{"step":"age","items":["1"]},"17"]],"lists":{"age":["adults"]}}`
  expect json.encode(session.draft()).contains(`{"answer":"yes",` + based_on + "}")
  expect json.encode(session.route()[3].record())
    == `{"slot":{"step":"eligible","items":[],"lists":[]},"answer":"yes",` + based_on + "}"
}
