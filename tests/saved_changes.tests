// What a draft holds of a change.
import bytes
import codec
import json
import wizard { Draft, Form, StepKey, Wizard }
import ./helpers { fill, place, plain, start, status }
import ./household { household, pay, rent, told }

// A draft as the package wrote it before it remembered changes, just after GBP became EUR.
const earlier_json = `{"entries":[[{"step":"currency","items":[],"lists":[]},{"answer":"EUR","based_on":{"by_key":[]}}],`
  + `[{"step":"rents","items":[],"lists":[]},{"answer":"yes","based_on":{"by_key":[]}}],`
  + `[{"step":"rent","items":[],"lists":[]},`
  + `{"answer":"800","based_on":{"by_key":[[{"step":"currency","items":[]},"GBP"]]}}],`
  + `[{"step":"note","items":[],"lists":[]},{"answer":"hi","based_on":{"by_key":[]}}],`
  + `[{"step":"people","items":[],"lists":[]},{"answer":"p1 p2","based_on":{"by_key":[]}}],`
  + `[{"step":"pay","items":["p1"],"lists":["people"]},`
  + `{"answer":"900","based_on":{"by_key":[[{"step":"currency","items":[]},"GBP"]]}}],`
  + `[{"step":"pay","items":["p2"],"lists":["people"]},`
  + `{"answer":"700","based_on":{"by_key":[[{"step":"currency","items":[]},"GBP"]]}}]],`
  + `"current":{"step":"rent","items":[]},"has_seen_review":true,`
  + `"trail":[{"step":"currency","items":[]}]}`

const earlier_hex =
  "84161fbf6289a8abeda102f6094bdd604863757272656e637982f6094bdd604472656e74016e83f6095b654b"
    + "dd60604863757272656e6379825f9dc9ea4345555281afd86083f6095b654bdd60604572656e7473825f9dc9"
    + "ea4379657381afd86083f6095b654bdd60604472656e74825f9dc9ea4338303081afd86282f6094bdd604863"
    + "757272656e63794347425083f6095b654bdd6060446e6f7465825f9dc9ea42686981afd86083f6095b654bdd"
    + "60604670656f706c65825f9dc9ea45703120703281afd86083f6095b654bdd61427031614670656f706c6543"
    + "706179825f9dc9ea4339303081afd86282f6094bdd604863757272656e63794347425083f6095b654bdd6142"
    + "7032614670656f706c6543706179825f9dc9ea4337303081afd86282f6094bdd604863757272656e63794347"
    + "4250"

test "a draft from before changes were remembered opens with nothing to cancel" {
  draft = json.decode<Draft<Text>>(earlier_json)
  expect codec.from_hex(earlier_hex) is some(saved)
    and bytes.try_decode<Draft<Text>>(saved) == draft
  var session = Wizard.resume(Form.new(household()), draft)
  expect place(session) == "rent" and session.changes().is_empty()
  expect session.cancel() fails :nothing_to_cancel

  // The next answer begins one.
  session.answer(rent, "950")
  session.cancel()
  expect place(session) == "rent"
    and status(session, "rent") == :needs_confirmation("800", [StepKey("currency")])
}

// Apps keep drafts and lists, so a change to these formats would lose people's work.
test "the saved formats of a change and its list stay the same" {
  var session = start([plain("a")])
  fill(edit session, ["1"])
  session = Wizard.resume(Form.new([plain("a"), plain("b")]), session.draft())
  session.answer(StepKey("a"), "2")
  fill(edit session, ["3"])
  expect json.encode(session.draft()).ends_with(
    `"change":{"earlier":[[{"step":"a","items":[],"lists":[]},`
      + `{"answer":"1","based_on":{"by_key":[]}}],`
      + `[{"step":"b","items":[],"lists":[]},null]],"is_under_way":false}}`
  )
  expect json.encode(session.changes())
    == `[{"key":{"step":"a","items":[]},"kind":"changed","before":"1","after":"2"},`
      + `{"key":{"step":"b","items":[]},"kind":"changed","after":"3"}]`
}

test "with 1,000 people, changing one pay adds under 1,000 bytes to the draft" {
  set_time_limit(120s)
  ids = List.filled_by(1000, at => "p{at}")
  var session = start(household())
  fill(edit session, ["GBP", "yes", "800", "hi", ids.join(" ")])
  for id in ids { session.answer(pay(id), "900") }
  expect place(session) == "review"

  before = json.encode(session.draft())
  session.answer(pay("p500"), "950")
  expect told(session.changes()) == "pay[p500] changed from 900 to 950"
  expect json.encode(session.draft()).size - before.size < 1000
  session.cancel()
  expect json.encode(session.draft()) == before
}
