import wizard { Form, Step, StepKey, Wizard }
import ./helpers { fill, finished, place, plain, set_aside, start, status }
import ./household { currency, household, note, on_review, pay, people, rent, rents }

test "cancelling leaves the very draft that the change began with" {
  var session = on_review()
  before = session.draft()
  session.answer(currency, "EUR")
  session.answer(rent, "950")
  session.answer(rent, "975")
  session.skip(note)
  session.answer(people, "p2 p3")
  if each(true, false) { fill(edit session, ["750", "500"]) }
  session.cancel()
  expect session.draft() == before and place(session) == "review"
  expect session.cancel() fails :nothing_to_cancel
}

test "there's nothing to cancel until an answer is altered after the review has been seen" {
  var session = start(household())
  fill(edit session, ["GBP", "yes", "800"])
  session.answer(rent, "850")
  expect session.cancel() fails :nothing_to_cancel
  fill(edit session, ["hi", "p1", "900"])
  expect place(session) == "review" and not session.can_cancel()

  before = session.draft()
  session.answer(rent, "850")
  session.confirm(note)
  expect session.draft() == before and not session.can_cancel()
}

test "what was entered during the change is dropped, even if it's now set aside" {
  var session = on_review()
  session.answer(currency, "EUR")
  session.answer(rent, "950")
  session.answer(people, "p3 p4")
  session.answer(pay("p3"), "500")
  session.answer(people, "p4")
  session.answer(rents, "no")
  expect set_aside(session) == "rent pay[p1] pay[p2] pay[p3]"
  session.cancel()
  expect set_aside(session) == "" and status(session, "rent") == :answered("800")
}

test "a change that's undone by hand still takes the place of the one before" {
  var session = on_review()
  session.answer(note, "bye")
  session.answer(currency, "EUR")
  session.answer(currency, "GBP")
  session.cancel()
  expect status(session, "note") == :answered("bye") and not session.can_cancel()
}

test "back follows the route after cancelling, and not the change" {
  var session = on_review()
  session.answer(currency, "EUR")
  session = Wizard.resume(Form.new(household() + [plain("phone")]), session.draft())
  session.cancel()
  expect place(session) == "phone"
  expect session.back() and place(session) == "pay[p2]"
}

fn with_fax(session: Wizard<Text>) -> Wizard<Text> {
  form = Form.new(household() + [:step(Step { id: "fax", is_required: false })])
  Wizard.resume(form, session.draft())
}

test "passing over a new step begins no change, but cancelling takes the skip back" {
  var session = on_review()
  session.answer(note, "bye")
  session = with_fax(session)
  expect place(session) == "fax" and not session.can_cancel()
  session.go_to_review()
  session.cancel()
  expect status(session, "note") == :answered("hi") and place(session) == "fax"
}

test "skipping a new step begins a change" {
  var session = on_review()
  session.answer(note, "bye")
  session = with_fax(session)
  session.skip(StepKey("fax"))
  session.cancel()
  expect status(session, "note") == :answered("bye") and place(session) == "fax"
}

test "a change ends if its draft resumes on the review" {
  var session = on_review()
  session.answer(currency, "EUR")
  session = Wizard.resume(Form.new([plain("currency"), plain("rents")]), session.draft())
  session.go_to(rents)
  expect not session.can_cancel()
  session.go_to_review()
  session.cancel()
  expect finished(session) == "currency=GBP rents=yes"
}

test "cancelling puts back an answer that was replaced by an equal one" {
  var session = Wizard.new(Form<Set<Text>>.new([
    :step(Step { id: "currency" }),
    :step(Step { id: "people" }),
    :step(Step { id: "rent", depends_on: ["currency"] }),
  ]))
  for key in [currency, people, rent] { session.answer(key, Set.of(["a", "b"])) }
  session.answer(currency, Set())
  session.answer(people, Set.of(["b", "a"]))
  session.cancel()
  expect session.finish().get("people")?.keys() == ["a", "b"]
}
