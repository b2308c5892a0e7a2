// Listing and cancelling a change from the review, and what a draft holds of one.
import bytes
import json
import wizard { Difference, Draft, Form, Step, StepKey, Wizard }
import ./support/apps { App }
import ./support/helpers { fill, finished, place, plain, set_aside, start, status }
import ./support/household { currency, household, note, on_review, pay, people, rent, rents, told }

fn app_on_review() -> App { App.resume(Form.new(household()), on_review().draft()) }

test "the list follows a change of currency, and cancelling takes it all back" {
  var app = app_on_review()
  app.session().answer(currency, "EUR")
  app.session().answer(rent, "950")
  both = "currency changed from GBP to EUR, rent changed from 800 to 950"
  expect told(app.list()) == "{both}, pay[p1] reopened, pay[p2] reopened"
  app.session().confirm(pay("p1"))
  expect told(app.list()) == "{both}, pay[p2] reopened"

  app.session().cancel()
  expect place(app.kept) == "review" and app.kept.route() == on_review().route()
  expect app.list().is_empty()
  expect app.session().cancel() fails :nothing_to_cancel
}

test "the list is what the preview said, and a new person's pay goes with the change" {
  var app = app_on_review()
  preview = app.session().preview_answer(people, "p2 p3")
  expect app.kept.draft() == on_review().draft()
  app.session().answer(people, "p2 p3")
  expect app.list() == preview
  app.session().answer(pay("p3"), "500")
  expect place(app.kept) == "review"

  app.session().cancel()
  expect status(app.kept, "pay[p1]") == :answered("900") and set_aside(app.kept) == ""
  app.session().answer(people, "p1 p2 p3")
  expect status(app.kept, "pay[p3]") == :unanswered
}

test "only the last change is cancelled, and what was set aside gets its mark back" {
  var app = app_on_review()
  app.session().answer(rents, "no")
  app.session().answer(currency, "EUR")
  for person in ["p1", "p2"] { app.session().confirm(pay(person)) }
  app.session().answer(rents, "yes")
  app.session().answer(rent, "950")
  app.session().cancel()
  expect finished(app.kept) == "currency=EUR rents=no note=hi people=p1 p2 pay[p1]=900 pay[p2]=700"
  app.session().answer(rents, "yes")
  expect status(app.kept, "rent") == :needs_confirmation("800", [currency])
}

test "the last change can only be cancelled on the review, and outlasts a repeated answer" {
  var app = app_on_review()
  app.session().skip(note)
  expect place(app.kept) == "review"
  app.session().go_to(currency)
  expect app.list().is_empty()
  expect app.session().cancel() fails :nothing_to_cancel

  before = app.kept.draft()
  app.session().answer(currency, "GBP")
  expect place(app.kept) == "review" and told(app.list()) == "note changed from hi to blank"
  app.session().go_to(currency)
  expect app.kept.draft() == before
  app.session().go_to_review()
  app.session().cancel()
  expect status(app.kept, "note") == :answered("hi")
}

test "cancelling from a list that's out of date is refused, and puts a page out of date" {
  var app = app_on_review()
  app.session().answer(currency, "EUR")
  shown = app.list()
  in_euros = app.kept.route()[2].record()
  app.session().answer(rent, "950")
  before = app.kept.draft()
  expect app.session().cancel(shown) fails :list_out_of_date
  expect app.session().cancel([]) fails :list_out_of_date
  expect app.kept.draft() == before

  fresh = app.list()
  app.session().cancel(fresh)
  expect app.session().cancel(fresh) fails :nothing_to_cancel
  expect app.session().answer(rent, "950", in_euros) fails :out_of_date(_, changed)
    and changed == [currency]
}

test "a step that a later form adds isn't part of the change, and still has to be done" {
  var app = app_on_review()
  app.session().answer(currency, "EUR")
  var session = Wizard.resume(Form.new(household() + [plain("phone")]), app.session().draft())
  expect told(session.changes())
    == "currency changed from GBP to EUR, rent reopened, pay[p1] reopened, pay[p2] reopened"
  session.cancel()
  expect status(session, "currency") == :answered("GBP") and place(session) == "phone"
  expect session.finish() fails :unfinished(StepKey { step: "phone", .. })
}

test "a list and a draft tell a blank from an answer that's itself none" {
  form = Form<F64?>.new([:step(Step { id: "note", is_required: false })])
  nothing: F64? = none
  var session = Wizard.new(form)
  session.answer(note, nothing)
  session.skip(note)
  list = session.changes()
  expect list == [Difference<F64?> { key: note, kind: :changed, before: some(nothing) }]
  expect json.decode<List<Difference<F64?>>>(json.encode(list)) == list
  expect bytes.try_decode<List<Difference<F64?>>>(bytes.encode(list)) == list
  expect json.decode<Draft<F64?>>(json.encode(session.draft())) == session.draft()
  expect bytes.try_decode<Draft<F64?>>(bytes.encode(session.draft())) == session.draft()
}

test "cancelling leaves the very draft that the change began with" {
  var session = on_review()
  before = session.draft()
  session.answer(currency, "EUR")
  session.answer(rent, "950")
  session.answer(rent, "975")
  session.skip(note)
  session.answer(people, "p2 p3")
  if each(true, false) { fill(edit session, ["750", "500"]) }
  session.cancel()
  expect session.draft() == before and place(session) == "review"
  expect session.cancel() fails :nothing_to_cancel
}

test "there's nothing to cancel until an answer is altered after the review has been seen" {
  var session = start(household())
  fill(edit session, ["GBP", "yes", "800"])
  session.answer(rent, "850")
  expect session.cancel() fails :nothing_to_cancel
  fill(edit session, ["hi", "p1", "900"])
  expect place(session) == "review" and not session.can_cancel()

  before = session.draft()
  session.answer(rent, "850")
  session.confirm(note)
  expect session.draft() == before and not session.can_cancel()
}

test "what was entered during the change is dropped, even if it's now set aside" {
  var session = on_review()
  session.answer(currency, "EUR")
  session.answer(rent, "950")
  session.answer(people, "p3 p4")
  session.answer(pay("p3"), "500")
  session.answer(people, "p4")
  session.answer(rents, "no")
  expect set_aside(session) == "rent pay[p1] pay[p2] pay[p3]"
  session.cancel()
  expect set_aside(session) == "" and status(session, "rent") == :answered("800")
}

test "a change that's undone by hand still takes the place of the one before" {
  var session = on_review()
  session.answer(note, "bye")
  session.answer(currency, "EUR")
  session.answer(currency, "GBP")
  session.cancel()
  expect status(session, "note") == :answered("bye") and not session.can_cancel()
}

test "back follows the route after cancelling, and not the change" {
  var session = on_review()
  session.answer(currency, "EUR")
  session = Wizard.resume(Form.new(household() + [plain("phone")]), session.draft())
  session.cancel()
  expect place(session) == "phone"
  expect session.back() and place(session) == "pay[p2]"
}

fn with_fax(session: Wizard<Text>) -> Wizard<Text> {
  form = Form.new(household() + [:step(Step { id: "fax", is_required: false })])
  Wizard.resume(form, session.draft())
}

test "passing over a new step begins no change, but cancelling takes the skip back" {
  var session = on_review()
  session.answer(note, "bye")
  session = with_fax(session)
  expect place(session) == "fax" and not session.can_cancel()
  session.go_to_review()
  session.cancel()
  expect status(session, "note") == :answered("hi") and place(session) == "fax"
}

test "skipping a new step begins a change" {
  var session = on_review()
  session.answer(note, "bye")
  session = with_fax(session)
  session.skip(StepKey("fax"))
  session.cancel()
  expect status(session, "note") == :answered("bye") and place(session) == "fax"
}

test "a change ends if its draft resumes on the review" {
  var session = on_review()
  session.answer(currency, "EUR")
  session = Wizard.resume(Form.new([plain("currency"), plain("rents")]), session.draft())
  session.go_to(rents)
  expect not session.can_cancel()
  session.go_to_review()
  session.cancel()
  expect finished(session) == "currency=GBP rents=yes"
}

test "cancelling puts back an answer that was replaced by an equal one" {
  var session = Wizard.new(Form<Set<Text>>.new([
    :step(Step { id: "currency" }),
    :step(Step { id: "people" }),
    :step(Step { id: "rent", depends_on: ["currency"] }),
  ]))
  for key in [currency, people, rent] { session.answer(key, Set.of(["a", "b"])) }
  session.answer(currency, Set())
  session.answer(people, Set.of(["b", "a"]))
  session.cancel()
  expect session.finish().get("people")?.keys() == ["a", "b"]
}

test "with 1,000 people, changing one pay adds under 1,000 bytes to the draft" {
  set_time_limit(120s)
  ids = List.filled_by(1000, at => "p{at}")
  var session = start(household())
  fill(edit session, ["GBP", "yes", "800", "hi", ids.join(" ")])
  for id in ids { session.answer(pay(id), "900") }
  expect place(session) == "review"

  before = json.encode(session.draft())
  session.answer(pay("p500"), "950")
  expect told(session.changes()) == "pay[p500] changed from 900 to 950"
  expect json.encode(session.draft()).size - before.size < 1000
  session.cancel()
  expect json.encode(session.draft()) == before
}
