// What a draft holds of a change.
import json
import ./helpers { fill, place, start }
import ./household { household, pay, told }

test "with 1,000 people, changing one pay adds under 1,000 bytes to the draft" {
  set_time_limit(120s)
  ids = List.filled_by(1000, at => "p{at}")
  var session = start(household())
  fill(edit session, ["GBP", "yes", "800", "hi", ids.join(" ")])
  for id in ids { session.answer(pay(id), "900") }
  expect place(session) == "review"

  before = json.encode(session.draft())
  session.answer(pay("p500"), "950")
  expect told(session.changes()) == "pay[p500] changed from 900 to 950"
  expect json.encode(session.draft()).size - before.size < 1000
  session.cancel()
  expect json.encode(session.draft()) == before
}
